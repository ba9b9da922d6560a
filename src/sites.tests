import unicode
import ./grid

fn Sites.path_of(self, site: Str, address: Str) -> StoragePath {
  @resolve(site, address, Urls.split([address])[0])
}

fn rule_json(prefix: Str, folder: Str) -> Text { json.encode(WrittenRule { prefix, folder }) }
fn site_json(name: Str, rules: [Text]) -> Text { "\"{name}\": \{\"rules\": [{rules.join(",")}]}" }
fn sites_of(sites: [Text]) -> Sites { Sites.parse("\{{sites.join(",")}}") }

test "protocols, ports and prefixes lead to one path" {
  address = each(
    "root://eos.example//eos/run1/a",
    "root://eos.example:1094//eos//run1/a?svcClass=t0",
    "davs://eos.example:8444/dav/run%31/a",
    "srm://srm.example:8443/srm/managerv2?SFN=/eos/run1/a",
    "srm://srm.example/eos/run1/a",
  )

  expect Sites.parse(grid.rules_json).path_of("CERN", address) == "/eos/run1/a"
}

test "a rule covers only its own door, and whole names below its prefix" {
  address = each(
    "root://eos.example/eos/a",
    "root://eos.example:1095//eos/a",
    "davs://eos.example/dav/a",
    "root://eos.example//eos2/a",
    "root://eos.example//eos",
    "root://desy.example//store/a",
  )

  expect Sites.parse(grid.rules_json).path_of("CERN", address) fails :no_rule
}

test "an address needs a known site, a file's name and parameters that its own site ignores" {
  sites = Sites.parse(grid.rules_json)
  expect sites.path_of("cern", "root://eos.example//eos/a") fails :unknown_site
  expect sites.path_of("CERN", "root://eos.example//eos/a/") fails :folder
  expect sites.path_of("DESY", "root://desy.example//store/a?svcClass=t0") fails :unknown_parameter(
    "svcClass"
  )
}

test "the longest prefix wins, in either order, and a relative path has its own rule" {
  var rules: List<Text> = [
    rule_json("root://h//", "/disk"),
    rule_json("root://h//raw", "/tape"),
    rule_json("root://h/", "/home"),
  ]

  if each(false, true) { rules.reverse() }
  sites = sites_of([site_json("A", rules)])
  expect sites.path_of("A", "root://h//raw/a") == "/tape/a"
  expect sites.path_of("A", "root://h//rawer/a") == "/disk/rawer/a"
  expect sites.path_of("A", "root://h/raw/a") == "/home/raw/a"
}

test "rules that are wrong or ambiguous are refused" {
  expect Sites.parse(`{"A": {"rules": [], "ignored": []}}`) fails BadRules { .. }
  expect sites_of([site_json("A", []), site_json("A", [])]) fails BadRules { .. }
  expect sites_of([site_json("A", [rule_json("root://h//a", "a")])]) fails BadRules {
    message: "A: the folder a: the path doesn't begin with a slash",
  }

  expect sites_of([site_json("A", [rule_json("ftp://h/", "/a")])]) fails BadRules {
    message: "A: the prefix ftp://h/: its protocol is unknown",
  }

  twice = [rule_json("root://h:1094//a/", "/a"), rule_json("root://h//a", "/b")]
  expect sites_of([site_json("A", twice)]) fails BadRules {
    message: "A: the prefix root://h//a has two rules",
  }
}

test "sites may share a host or a folder's name, but not files" {
  first = site_json("A", [rule_json("root://h//data", "/data")])
  apart = each(rule_json("root://h//data2", "/data2"), rule_json("root://other//data", "/data"))
  expect sites_of([first, site_json("B", [apart])]).has("B")

  nested = each(rule_json("davs://h/b", "/data/b"), rule_json("root://h//", "/b"))
  expect sites_of([first, site_json("B", [nested])]) fails BadRules {
    message: "A and B have overlapping storage on one host",
  }
}

test "sites that share a host can't have one folder, even behind their other hosts" {
  first = site_json("A", [rule_json("root://h//a", "/a"), rule_json("davs://a/", "/data")])
  expect sites_of([first, site_json("B", [rule_json("root://h//b", "/data/b")])]) fails BadRules {
    message: "A and B have overlapping storage on one host",
  }
}

fn suspects_of(site: Str, address: Str) -> List<Text> {
  Sites.parse(grid.rules_json).suspects(site, address, Urls.split([address])[0]).sorted()
}

test "an uninterpreted address counts against each site that it may belong to" {
  expect suspects_of("CERN", "root://alias.example//a") == ["CERN"]
  expect suspects_of("CERN", "root://[") == ["CERN"]
  expect suspects_of("CERN", "ftp://DESY.example./a") == ["CERN", "DESY"]
  expect suspects_of("cern", "root://eos.example//eos/a") == ["CERN", "cern"]
  expect suspects_of("cern", "root://alias.example//a") == ["CERN", "DESY", "RAL", "cern"]
}

test "a damaged address still counts against the site whose host is in it" {
  address = each(
    "root://eos.example:x//eos/a",
    "root://EOS.example:99999//eos/a",
    "root:/eos.example//eos/a",
    "root://[eos.example//eos/a",
    "root://eos.example..//eos/a",
    "root://eos%2Eexample//eos/a",
    "root://eos.exa\rmple//eos/a",
    "root://spare.example,eos.example//eos/a",
    "root://proxy//root://eos.example//eos/a",
    "https://proxy/?url=davs%3A%2F%2Feos.example%2Fdav%2Fa",
    "eos.example:1094//eos/100%",
    "root://geos.example,eos.example",
  )

  expect suspects_of("RAL", address) == ["CERN", "RAL"]
}

test "a host is found under any escapes, whatever is around them" (
  patterns: [List<Bool>; 3],
  before: Text,
  after: Text,
) {
  var inner = "davs://eos.example/dav/a"
  for pattern in patterns[..each(0..=3)] { inner = grid.escaped(inner, pattern) }
  address = "https://proxy/?{before}{inner}{after}{each("", "%", "%zz", "%e9")}"
  expect suspects_of("RAL", address).has("CERN")
}

// Returns true if the address, in another site's row, counts against the site that has this host.
fn finds(host: Str, address: Str) -> Bool {
  sites = sites_of([site_json("A", [rule_json("root://{host}//", "/a")]), site_json("B", [])])
  sites.suspects("B", address, Urls.split([address])[0]).has("A")
}

const cased_letters = unicode.case_pairs()

// Some letters have a capital that's two letters, or that's another letter's too.
table OddLetter | small: Str | capital: Str {
  sharp_s       | "ß"        | "SS"
  large_sharp_s | "ß"        | "ẞ"
  sigma         | "σ"        | "Σ"
  final_sigma   | "ς"        | "Σ"
  dotless_i     | "ı"        | "I"
  turkish_i     | "i"        | "İ"
  dotted_i      | "i\u{307}" | "İ"
  caron_j       | "ǰ"        | "J\u{30c}"
}

type Letter = paired(u16) | odd(OddLetter)

// Returns the small letter and its capital.
fn Letter.forms(self) -> (Text, Text) {
  match self {
    :odd(letter) => (letter.small, letter.capital)
    :paired(index) => {
      code = u32(cased_letters[Int(index) % cased_letters.size])
      letter = "{Char.of(code) else panic("each code is a character")}"
      (unicode.lower(letter), unicode.upper(letter))
    }
  }
}

test "a host of any letters is found in any case, under any escapes" (
  letters: [(Letter, Bool); 3],
  patterns: [List<Bool>; 2],
) {
  host = letters.map(((letter, _)) => letter.forms().0).join("")
  written = letters
    .map(((letter, is_capital)) => if is_capital { letter.forms().1 } else { letter.forms().0 })
    .join("")

  var inner = "root://{written}.example//x"
  for pattern in patterns[..each(0..=2)] { inner = grid.escaped(inner, pattern) }
  expect finds("{host}.example", "root://proxy//{inner}{each("", "%", "%e9")}")
}

test "a letter outside ASCII ends a label, even if its other case is in ASCII" {
  host = each("eos.example", "straße.example")
  letter = each("ß", "\u{212a}", "İ")
  expect finds(host, "root://{letter}{host}{letter}:x//a")
}

test "a host outside ASCII is found only by whole labels, and with its accents" {
  host = each("XBÜCHER.example", "BÜCHER.EXAMPLES", "BUCHER.example", "BÖCHER.example")
  expect not finds("bücher.example", "root://{host}:x//a")
}

test "a % before a host doesn't hide it by making an escape of its first letters" {
  expect suspects_of("RAL", each("100%desy.example", "100%25desy%2Eexample")) == ["DESY", "RAL"]
}

test "a host that only looks similar isn't counted" {
  host = each("geos.example", "my-eos.example", "1eos.example", "eos.examples", "eos.example-2")
  expect suspects_of("RAL", "root://{host}:x//eos/a") == ["RAL"]
}
