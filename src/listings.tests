import ./grid { place }

fn parse_at_cern(line: Str) -> Entry { parse_line(line, "CERN", Sites.parse(grid.rules_json)) }

test "a listed path is taken literally, apart from doubled slashes" {
  expect parse_at_cern("/eos//a%20b?c#d")
    == Entry { place: place("CERN /eos/a%20b?c#d"), contents: Contents {} }
}

test "a path may be followed by a size and a checksum" {
  expect parse_at_cern("/eos//a b\t10\t10")
    == Entry { place: place("CERN /eos/a b"), contents: Contents { size: 10, checksum: 16 } }
  expect parse_at_cern(
    "/eos/a\t" + each("", "\t", "1\t", "x\t1", "1\t1\t", "1\t1\t1")
  ) fails BadLine { .. }
}

test "values don't excuse a bad path" {
  path = each("", "./a", "/eos/a/", "/eos/a ", "/eos/a\r", "/pnfs/a")
  expect parse_at_cern("{path}\t1\t1") fails BadLine { .. }
}

test "a line that isn't a file of this site is refused" {
  expect parse_at_cern(each("./a", "/eos/a/", "/eos", "/pnfs/a", "/eos/a\t10")) fails BadLine { .. }
}
