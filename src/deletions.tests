import ./grid { snapshots_of }

// Returns each suggestion's path, and for a folder, how many files it has.
fn groups(before: [Text], files: [Text], after: [Text]) -> List<Text> {
  snapshots = snapshots_of(before, files, after)
  suggested(strays.judge(snapshots), snapshots, true).map(deletion => match deletion {
    :file(place) => "{place.path}"
    :folder(place, below) => "{place.path}/ {below.size}"
  })
}

test "a folder needs two files, at any depth, and only the highest is grouped" {
  expect groups([], [], []) == []
  expect groups([], ["CERN /eos/d/e/a"], []) == ["/eos/d/e/a"]
  expect groups([], ["CERN /eos/d/e/a", "CERN /eos/d/e/b"], []) == ["/eos/d/ 2"]
  expect groups([], ["CERN /eos/d/e/a", "CERN /eos/d/f/a", "CERN /eos/d/a"], []) == ["/eos/d/ 3"]
}

test "whole names are compared, on both sides of a slash" {
  expect groups([], ["CERN /eos/d2/a", "CERN /eos/d/b", "CERN /eos/d.1/a", "CERN /eos/d/a"], [])
    == ["/eos/d.1/a", "/eos/d/ 2", "/eos/d2/a"]
}

test "a folder that the rules name isn't grouped" {
  expect groups([], ["CERN /eos/a", "CERN /eos/b"], []) == ["/eos/a", "/eos/b"]
}

test "a cataloged path holds back just the folders above it, even if the listing lacks it" {
  rows: List<Text> = ["k\tCERN\troot://eos.example//eos/d/e/k"]
  (before, after) = each<(List<Text>, List<Text>)>((rows, rows), (rows, []), ([], rows))
  orphans: List<Text> = ["CERN /eos/d/e/a", "CERN /eos/d/e/b", "CERN /eos/d/f/a", "CERN /eos/d/f/b"]
  stored = if each(false, true) { orphans + ["CERN /eos/d/e/k"] } else { orphans }
  expect groups(before, stored, after) == ["/eos/d/e/a", "/eos/d/e/b", "/eos/d/f/ 2"]
}

test "no folder is grouped in a dataset, or at a site with an uninterpreted address" {
  rows: List<Text> = [each("d\tCERN\troot://eos.example//eos/d", "a\tCERN\tnonsense")]
  files: List<Text> = ["CERN /eos/d/e/a", "CERN /eos/d/e/b", "RAL /ceph/d/a", "RAL /ceph/d/b"]
  expect groups(rows, files, []) == ["/ceph/d/ 2"]
}

test "a file that has a lost copy's name holds back just the folders above it" {
  rows: List<Text> = ["k\tCERN\troot://eos.example//eos/k"]
  files = ["e/a", "e/k", "e/z", "f/a", "f/b"].map(name => "CERN /eos/d/{name}")
  expect groups(rows, files, rows) == ["/eos/d/e/a", "/eos/d/e/z", "/eos/d/f/ 2"]
}
