import ./grid { place, storage_of }

fn parse_at_cern(line: Str) -> Place { parse_line(line, "CERN", Sites.parse(grid.rules_json)) }

test "a listed path is taken literally, apart from doubled slashes" {
  expect parse_at_cern("/eos//a%20b?c#d") == place("CERN /eos/a%20b?c#d")
}

test "a line that isn't a file of this site is refused" {
  expect parse_at_cern(each("./a", "/eos/a/", "/eos", "/pnfs/a", "/eos/a\t10")) fails BadPath { .. }
}

test "a folder among the files is found, wherever it comes" {
  var files: List<Text> = ["CERN /eos/a/b/c", "CERN /eos/a/d", "CERN /eos/a"]
  if each(false, true) { files.reverse() }
  expect storage_of(["CERN"], files).listed_folder() == place("CERN /eos/a")
}

test "a similar name, or the same one at another site, isn't a folder" {
  expect storage_of(["A", "B"], ["A /a", "A /ab/c", "B /a/b"]).listed_folder() is none
}
