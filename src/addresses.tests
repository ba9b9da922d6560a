import ./urls { Urls }

fn read(address: Str) -> Location { locate(address, Urls.split([address])[0], ["svcClass"]) }

test "the case of a host, its final dot and a default port make no difference" {
  expect read(each("root://se//a", "ROOT://SE.:1094//a", "root://se///a")) == Location {
    door: Door { protocol: :root, host: "se", port: 1094, is_relative: false },
    path: "/a",
    is_folder: false,
  }
}

test "another port is another door" { expect read("root://se:1095//a").door.port == 1095 }

// The claims take these facts from the table of protocols, so only this can catch a slip in it.
test "each protocol has its own default port, escapes and meaning of one slash" {
  (scheme, port, decodes, is_relative) = each(
    ("root", 1094, false, true),
    ("roots", 1094, false, true),
    ("xroot", 1094, false, true),
    ("xroots", 1094, false, true),
    ("srm", 8443, false, false),
    ("gsiftp", 2811, true, false),
    ("http", 80, true, false),
    ("https", 443, true, false),
    ("dav", 80, true, false),
    ("davs", 443, true, false),
    ("dcap", 22125, false, false),
    ("gsidcap", 22128, false, false),
  )

  expect read("{scheme}://se/a") == read("{scheme}://se:{port}/a")
  expect read("{scheme}://se/a").door.is_relative == is_relative
  if decodes {
    expect read("{scheme}://se/%61").path == "/a"
  } else {
    expect read("{scheme}://se/%61") fails :unclear_escape
  }

  if scheme != "srm" {
    expect read("{scheme}://se/a?SFN=/b") fails :unknown_parameter("SFN")
  }
}

test "a doubled slash after the host matters only in XRootD" {
  expect read("root://se/a").door.is_relative
  expect read("davs://se//a") == read("davs://se/a")
  expect read("gsiftp://se//a") == read("gsiftp://se/a")
}

test "a doubled slash inside a path means one" { expect read("root://se//a//b").path == "/a/b" }

test "SRM's long form names the file after its question mark" {
  expect read("srm://se:8443/srm/managerv2?SFN=/a/b+c=d") == read("srm://se/a/b+c=d")
  expect read("srm://se/srm/v2/server?svcClass=t0&SFN=//a").path == "/a"
}

test "a harmless parameter is dropped" {
  expect read("root://se//a?svcClass=t0") == read("root://se//a")
}

test "web protocols decode their escapes once" {
  expect read("https://se/a%20b%3Fc+%2541").path == "/a b?c+%41"
}

test "a name that only resembles an address is a name" {
  path = each("/run:/a", "/a.root:/b", "/root:a/b", "/mc23:root", "/2026-03-01T10:/a", "/a/root:")
  expect Text(read("root://se/{path}").path) == path
  expect read("https://se/root%253A%252F%252Fa").path == "/root%3A%2F%2Fa"
}

test "an address that could mean two things isn't interpreted" {
  expect read("root://se//a.zip?xrdcl.unzip=b") fails :unknown_parameter("xrdcl.unzip")
  expect read("davs://se/a?SFN=/b") fails :unknown_parameter("SFN")
  expect read("srm://se/v2?SFN=/a&b") fails :unknown_parameter("b")
  expect read("srm://se/v2?SFN=/a?b") fails :second_question_mark
  expect read("srm://se/v2?SFN=/a&SFN=/b") fails :malformed
  expect read("srm://se/v2?SFN") fails :malformed
  expect read("srm://se/v2?SFN=a") fails :bad_path(:not_absolute)
  expect read("root://se//a#1") fails :fragment
  expect read("root://se//a%20b") fails :unclear_escape
  expect read("srm://se/v2?SFN=/a%20b") fails :unclear_escape
  expect read("https://se/a%2Fb") fails :bad_escape
  expect read("https://se/100%") fails :bad_escape
  expect read("https://se/a%ff") fails :bad_escape
  expect read("https://se/a/%2e%2e/b") fails :bad_path(:dot_name)
  expect read("https://se/a%0Ab") fails :bad_path(:unprintable)
  expect read("root://proxy//root://se//a") fails :nested_address
  expect read("srm://proxy/srm://se/v2?SFN=/a") fails :nested_address
  expect read("s3://bucket/a") fails :unknown_protocol
}

test "an address that isn't plain isn't interpreted" {
  address = each("", "/a", "root:////a", "root://se//a?", "root://u@se//a", "root://se:x//a")
  expect read(address) fails :malformed
}

test "parts that don't match the address aren't believed" {
  expect locate("root://se//a", Urls.split(["root://se//b"])[0], []) fails :malformed
}
