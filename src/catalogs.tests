import ./grid { catalog_of, escaped }

test "a row has a name, a site and an address" {
  expect Row.parse(7, "my file\tA\troot://h//a") == Row {
    line_number: 7,
    name: "my file",
    site: "A",
    address: "root://h//a",
    contents: Contents {},
  }

  expect Row.parse(1, each("a A x", "a\tA", "a\tA\tx\t9", "\tA\tx", "a\t\tx")) fails BadRow { .. }
}

test "a row may end with a size and a checksum" {
  expect Row.parse(1, "a\tA\tx\t10\t10") == Row {
    line_number: 1,
    name: "a",
    site: "A",
    address: "x",
    contents: Contents { size: 10, checksum: 16 },
  }

  expect Row.parse(1, "a\tA\tx\t" + each("", "\t", "1\t", "x\t1", "1\t1\t")) fails BadRow { .. }
  expect Row.parse(1, each("\tA\tx\t1\t1", "a\t\tx\t1\t1")) fails BadRow { .. }
}

test "rows pool their values only if they're for one logical file and one stored file" {
  catalog = catalog_of([
    "a\tCERN\troot://eos.example//eos/a\t20\t-",
    "a\tCERN\tdavs://eos.example:8444/dav/a\t-\tbeef",
    "a\tCERN\tsrm://srm.example/eos/a\t-\t-",
    "a\tCERN\troot://eos.example//eos/a?x=1\t21\t1",
    "a\tCERN\troot://eos.example//eos/b\t22\t2",
    "link\tCERN\troot://eos.example//eos/a\t23\t-",
  ])

  place = Place { site: "CERN", path: "/eos/a" }
  expect catalog.contents_of("a", place) == Contents { size: 20, checksum: 0xbeef }
  expect catalog.contents_of("link", place) == Contents { size: 23 }
}

test "two addresses for one stored file are one copy" {
  catalog = catalog_of([
    "a\tCERN\troot://eos.example//eos/a",
    "a\tCERN\tdavs://eos.example:8444/dav/a",
    "link\tCERN\tsrm://srm.example/eos/a",
  ])

  expect catalog.names.size == 1
  expect catalog.names[Place { site: "CERN", path: "/eos/a" }].keys() == ["a", "link"]
  expect catalog.doubted_sites.is_empty()
}

test "an uninterpreted address is kept, and puts its site in doubt" {
  catalog = catalog_of(["a\tRAL\tgsiftp://ral.example/a", "b\tCERN\troot://eos.example/eos/b"])
  expect catalog.names.size == 1
  expect catalog.uninterpreted.map(each => (each.row.line_number, each.problem)) == [(2, :no_rule)]
  expect catalog.doubted_sites.keys() == ["CERN"]
}

test "an address under the wrong site puts both in doubt" {
  expect catalog_of(["a\tRAL\troot://eos.example//eos/a"]).doubted_sites == Set.of(["CERN", "RAL"])
}

test "an address inside another is never a copy at the outer one's site" (pattern: List<Bool>) {
  origin = "{each("root", "DAVS", "srm")}:{each("//", "/")}desy.example/store/a"
  inner = each(origin, escaped(origin, pattern), escaped(origin, pattern).replace("%2f", "/"))
  catalog = catalog_of([
    each(
      "a\tCERN\troot://eos.example//eos/{inner}",
      "a\tCERN\tdavs://eos.example:8444/dav/{inner}",
      "a\tCERN\tsrm://srm.example/srm/v2?SFN=/eos/{inner}",
      "a\tCERN\tsrm://srm.example/{inner}?SFN=/eos/a",
      "a\tRAL\tgsiftp://ral.example/{inner}",
    ),
  ])

  expect catalog.names.is_empty()
  expect catalog.doubted_sites.has("DESY")
}
