// These tests call the real Python, in its sandbox.

fn parts_of(address: Str) -> Parts { Urls.split([address])[0] else panic("it was rejected") }

test "an address is split with its slashes, escapes and semicolons as they were" {
  expect parts_of("ROOT://EOS.Example:1094//a//B%20;c?x=1?y#z") == Parts {
    scheme: "root",
    host: "eos.example",
    port: 1094,
    path: "//a//B%20;c",
    query: "x=1?y",
    fragment: "z",
  }
}

test "an address that Python rejects doesn't spoil its batch" {
  bad = each("root://h:port//a", "root://h:65536//a", "root://[::1//a", "root://a℀b//a")
  expect Urls.split(["root://h//a", bad, "root://h//b"]).map(parts => parts?.path else "rejected")
    == ["//a", "rejected", "//b"]
}

test "the parts spell an ordinary address" {
  address = each("root://h//a", "DAVS://H:443/a?b#c", "root://[2001:DB8::1]:1094//a", "srm://h")
  expect parts_of(address).spell(address)
}

test "whatever the split drops is noticed" {
  address = each(
    " root://h//a",
    "root://h//a\tb",
    "root://h//a?",
    "root://h//a#",
    "root://h://a",
    "root://user@h//a",
    "root:/a",
    "/a",
  )

  expect not parts_of(address).spell(address)
}

test "any text gets an answer" (address: Text) { expect Urls.split([address]).size == 1 }

test "the parts spell no address that differs from theirs in one place" {
  address = "root://h:1//a?b#c"
  at = each(0..address.size)
  (start, end) = (address[..at], address[at + 1..])
  expect not parts_of(address)
    .spell(each("{start}x{end}", "{start}{end}", "{start}x{address[at..]}"))
}

test "the case of a path or a query matters" {
  expect not parts_of("root://h//a?b").spell(each("root://h//A?b", "root://h//a?B"))
}
