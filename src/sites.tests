import ./grid

fn Sites.path_of(self, site: Str, address: Str) -> StoragePath {
  @resolve(site, address, Urls.split([address])[0])
}

pub fn rule_json(prefix: Str, folder: Str) -> Text { json.encode(WrittenRule { prefix, folder }) }

pub fn site_json(name: Str, rules: [Text]) -> Text {
  "\"{name}\": \{\"rules\": [{rules.join(",")}]}"
}

pub fn sites_of(sites: [Text]) -> Sites { Sites.parse("\{{sites.join(",")}}") }

test "protocols, ports and prefixes lead to one path" {
  address = each(
    "root://eos.example//eos/run1/a",
    "root://eos.example:1094//eos//run1/a?svcClass=t0",
    "davs://eos.example:8444/dav/run%31/a",
    "srm://srm.example:8443/srm/managerv2?SFN=/eos/run1/a",
    "srm://srm.example/eos/run1/a",
  )

  expect Sites.parse(grid.rules_json).path_of("CERN", address) == "/eos/run1/a"
}

test "a rule covers only its own door, and whole names below its prefix" {
  address = each(
    "root://eos.example/eos/a",
    "root://eos.example:1095//eos/a",
    "davs://eos.example/dav/a",
    "root://eos.example//eos2/a",
    "root://eos.example//eos",
    "root://desy.example//store/a",
  )

  expect Sites.parse(grid.rules_json).path_of("CERN", address) fails :no_rule
}

test "an address needs a known site, a file's name and parameters that its own site ignores" {
  sites = Sites.parse(grid.rules_json)
  expect sites.path_of("cern", "root://eos.example//eos/a") fails :unknown_site
  expect sites.path_of("CERN", "root://eos.example//eos/a/") fails :folder
  expect sites.path_of("DESY", "root://desy.example//store/a?svcClass=t0") fails :unknown_parameter(
    "svcClass"
  )
}

test "the longest prefix wins, in either order, and a relative path has its own rule" {
  var rules: List<Text> = [
    rule_json("root://h//", "/disk"),
    rule_json("root://h//raw", "/tape"),
    rule_json("root://h/", "/home"),
  ]

  if each(false, true) { rules.reverse() }
  sites = sites_of([site_json("A", rules)])
  expect sites.path_of("A", "root://h//raw/a") == "/tape/a"
  expect sites.path_of("A", "root://h//rawer/a") == "/disk/rawer/a"
  expect sites.path_of("A", "root://h/raw/a") == "/home/raw/a"
}

test "rules that are wrong or ambiguous are refused" {
  expect Sites.parse(`{"A": {"rules": [], "ignored": []}}`) fails BadRules { .. }
  expect sites_of([site_json("A", []), site_json("A", [])]) fails BadRules { .. }
  expect sites_of([site_json("A", [rule_json("root://h//a", "a")])]) fails BadRules {
    message: "A: the folder a: the path doesn't begin with a slash",
  }

  expect sites_of([site_json("A", [rule_json("ftp://h/", "/a")])]) fails BadRules {
    message: "A: the prefix ftp://h/: its protocol is unknown",
  }

  twice = [rule_json("root://h:1094//a/", "/a"), rule_json("root://h//a", "/b")]
  expect sites_of([site_json("A", twice)]) fails BadRules {
    message: "A: the prefix root://h//a has two rules",
  }
}

test "sites may share a host or a folder's name, but not files" {
  first = site_json("A", [rule_json("root://h//data", "/data")])
  apart = each(rule_json("root://h//data2", "/data2"), rule_json("root://other//data", "/data"))
  expect sites_of([first, site_json("B", [apart])]).has("B")

  nested = each(rule_json("davs://h/b", "/data/b"), rule_json("root://h//", "/b"))
  expect sites_of([first, site_json("B", [nested])]) fails BadRules {
    message: "A and B have overlapping storage on one host",
  }
}

test "sites that share a host can't have one folder, even behind their other hosts" {
  first = site_json("A", [rule_json("root://h//a", "/a"), rule_json("davs://a/", "/data")])
  expect sites_of([first, site_json("B", [rule_json("root://h//b", "/data/b")])]) fails BadRules {
    message: "A and B have overlapping storage on one host",
  }
}
