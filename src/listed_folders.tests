import ./grid { place, storage_of }

test "a folder among the files is found, wherever it comes" {
  var files: List<Text> = ["CERN /eos/a/b/c", "CERN /eos/a/d", "CERN /eos/a"]
  if each(false, true) { files.reverse() }
  expect above_stored_file(storage_of(["CERN"], files)) == place("CERN /eos/a")
}

test "a similar name, or the same one at another site, isn't a folder" {
  expect above_stored_file(storage_of(["A", "B"], ["A /a", "A /ab/c", "B /a/b"])) is none
}
