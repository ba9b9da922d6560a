import ./grid { catalog_of, escaped }

test "a row has a name, a site and an address" {
  expect Row.parse(7, "my file\tA\troot://h//a")
    == Row { line_number: 7, name: "my file", site: "A", address: "root://h//a" }
  expect Row.parse(1, each("a A x", "a\tA", "a\tA\tx\t9", "\tA\tx", "a\t\tx")) fails BadRow {}
}

test "two addresses for one stored file are one copy" {
  catalog = catalog_of([
    "a CERN root://eos.example//eos/a",
    "a CERN davs://eos.example:8444/dav/a",
    "link CERN srm://srm.example/eos/a",
  ])

  expect catalog.names.size == 1
  expect catalog.names[Place { site: "CERN", path: "/eos/a" }] == Set.of(["a", "link"])
  expect catalog.doubted_sites.is_empty()
}

test "an uninterpreted address is kept, and puts its site in doubt" {
  catalog = catalog_of(["a RAL gsiftp://ral.example/a", "b CERN root://eos.example/eos/b"])
  expect catalog.names.size == 1
  expect catalog.uninterpreted.map(each => (each.row.line_number, each.problem)) == [(2, :no_rule)]
  expect catalog.doubted_sites.keys() == ["CERN"]
}

test "an address under the wrong site puts both in doubt" {
  expect catalog_of(["a RAL root://eos.example//eos/a"]).doubted_sites == Set.of(["CERN", "RAL"])
}

test "an address inside another is never a copy at the outer one's site" (pattern: List<Bool>) {
  origin = "{each("root", "DAVS", "srm")}:{each("//", "/")}desy.example/store/a"
  inner = each(origin, escaped(origin, pattern), escaped(origin, pattern).replace("%2f", "/"))
  catalog = catalog_of([
    each(
      "a CERN root://eos.example//eos/{inner}",
      "a CERN davs://eos.example:8444/dav/{inner}",
      "a CERN srm://srm.example/srm/v2?SFN=/eos/{inner}",
      "a CERN srm://srm.example/{inner}?SFN=/eos/a",
      "a RAL gsiftp://ral.example/{inner}",
    ),
  ])

  expect catalog.names.is_empty()
  expect catalog.doubted_sites.has("DESY")
}
