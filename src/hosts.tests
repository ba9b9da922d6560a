import ./grid
import ./sites { Sites, rule_json, site_json, sites_of }
import ./urls { Urls }

fn suspects_of(site: Str, address: Str) -> List<Text> {
  Sites.parse(grid.rules_json).hosts.suspects(site, address, Urls.split([address])[0]).sorted()
}

test "an uninterpreted address counts against each site that it may belong to" {
  expect suspects_of("CERN", "root://alias.example//a") == ["CERN"]
  expect suspects_of("CERN", "root://[") == ["CERN"]
  expect suspects_of("CERN", "ftp://DESY.example./a") == ["CERN", "DESY"]
  expect suspects_of("cern", "root://eos.example//eos/a") == ["CERN", "cern"]
  expect suspects_of("cern", "root://alias.example//a") == ["CERN", "DESY", "RAL", "cern"]
}

test "a garbled address still counts against the site whose host is in it" {
  address = each(
    "root://eos.example:x//eos/a",
    "root://EOS.example:99999//eos/a",
    "root:/eos.example//eos/a",
    "root://[eos.example//eos/a",
    "root://eos.example..//eos/a",
    "root://eos%2Eexample//eos/a",
    "root://eos.exa\rmple//eos/a",
    "root://spare.example,eos.example//eos/a",
    "root://proxy//root://eos.example//eos/a",
    "https://proxy/?url=davs%3A%2F%2Feos.example%2Fdav%2Fa",
    "eos.example:1094//eos/100%",
    "root://geos.example,eos.example",
  )

  expect suspects_of("RAL", address) == ["CERN", "RAL"]
}

test "a host is found under any escapes, whatever is around them" (
  patterns: [List<Bool>; 3],
  before: Text,
  after: Text,
) {
  var inner = "davs://eos.example/dav/a"
  for pattern in patterns[..each(0..=3)] { inner = grid.escaped(inner, pattern) }
  address = "https://proxy/?{before}{inner}{after}{each("", "%", "%zz", "%e9")}"
  expect suspects_of("RAL", address).has("CERN")
}

// Returns true if the address, in another site's row, counts against the site that has this host.
fn finds(host: Str, address: Str) -> Bool {
  sites = sites_of([site_json("A", [rule_json("root://{host}//", "/a")]), site_json("B", [])])
  sites.hosts.suspects("B", address, Urls.split([address])[0]).has("A")
}

const cased_letters = unicode.case_pairs()

// Some letters have a capital that's two letters, or that's another letter's too.
table OddLetter | small: Str | capital: Str {
  sharp_s       | "ß"        | "SS"
  large_sharp_s | "ß"        | "ẞ"
  sigma         | "σ"        | "Σ"
  final_sigma   | "ς"        | "Σ"
  dotless_i     | "ı"        | "I"
  turkish_i     | "i"        | "İ"
  dotted_i      | "i\u{307}" | "İ"
  caron_j       | "ǰ"        | "J\u{30c}"
}

type Letter = paired(u16) | odd(OddLetter)

// Returns the small letter and its capital.
fn Letter.forms(self) -> (Text, Text) {
  match self {
    :odd(letter) => (letter.small, letter.capital)
    :paired(index) => {
      code = u32(cased_letters[Int(index) % cased_letters.size])
      letter = "{Char.of(code) else panic("each code is a character")}"
      (unicode.lower(letter), unicode.upper(letter))
    }
  }
}

test "a host of any letters is found in any case, under any escapes" (
  letters: [(Letter, Bool); 3],
  patterns: [List<Bool>; 2],
) {
  host = letters.map(((letter, _)) => letter.forms().0).join("")
  written = letters
    .map(((letter, is_capital)) => if is_capital { letter.forms().1 } else { letter.forms().0 })
    .join("")

  var inner = "root://{written}.example//x"
  for pattern in patterns[..each(0..=2)] { inner = grid.escaped(inner, pattern) }
  expect finds("{host}.example", "root://proxy//{inner}{each("", "%", "%e9")}")
}

test "a letter outside ASCII ends a label, even if its other case is in ASCII" {
  host = each("eos.example", "straße.example")
  letter = each("ß", "\u{212a}", "İ")
  expect finds(host, "root://{letter}{host}{letter}:x//a")
}

test "a host outside ASCII is found only by whole labels, and with its accents" {
  host = each("XBÜCHER.example", "BÜCHER.EXAMPLES", "BUCHER.example", "BÖCHER.example")
  expect not finds("bücher.example", "root://{host}:x//a")
}

test "a % before a host doesn't hide it by making an escape of its first letters" {
  expect suspects_of("RAL", each("100%desy.example", "100%25desy%2Eexample")) == ["DESY", "RAL"]
}

test "a host that only looks similar isn't counted" {
  host = each("geos.example", "my-eos.example", "1eos.example", "eos.examples", "eos.example-2")
  expect suspects_of("RAL", "root://{host}:x//eos/a") == ["RAL"]
}
