import ./grid { snapshots_of }
import ./strays

// Returns everything that's found, given the two catalogs and the files that CERN and RAL list.
fn found_in(before: [Text], files: [Text], after: [Text]) -> List<Text> {
  snapshots = snapshots_of(before, files, after)
  judged = strays.judge(snapshots)
  snapshots.lost().map(replica => "lost {replica.name}")
    + judged.orphans.map(each => "orphan {each.path}")
    + judged.unmatched.map(each => "unmatched {each.place.path}")
    + snapshots.arriving().map(replica => "arriving {replica.name}")
    + snapshots.leaving().map(replica => "leaving {replica.name}")
}

test "each way that one file can appear, under a different address in each catalog" {
  before: List<Text> = ["a\tCERN\troot://eos.example//eos/a"]
  stored: List<Text> = ["CERN /eos/a"]
  after: List<Text> = ["a\tCERN\tdavs://eos.example:8444/dav/a"]

  expect found_in(before, stored, after) == []
  expect found_in(before, [], after) == ["lost a"]
  expect found_in([], stored, []) == ["orphan /eos/a"]
  expect found_in([], stored, after) == ["arriving a"]
  expect found_in([], [], after) == ["arriving a"]
  expect found_in(before, stored, []) == ["leaving a"]
  expect found_in(before, [], []) == ["leaving a"]
  expect found_in([], [], []) == []
}

test "a path that passed from one file to another isn't lost" {
  expect found_in(["a\tRAL\tgsiftp://ral.example/x"], [], ["b\tRAL\tgsiftp://ral.example/x"])
    == ["arriving b", "leaving a"]
}

test "nothing is said of a site that wasn't listed" {
  kept: Text = "a\tDESY\troot://desy.example//store/a"
  expect found_in([kept], [], [kept, "b\tDESY\troot://desy.example//store/b"]) == []
}

test "an uninterpreted address in either catalog stops deletions at its site alone" {
  unclear: List<Text> = ["a\tCERN\troot://eos.example/eos/a"]
  files: List<Text> = ["CERN /eos/a", "RAL /ceph/b"]
  expect found_in(unclear, files, []) == ["orphan /ceph/b", "unmatched /eos/a"]
  expect found_in([], files, unclear) == ["orphan /ceph/b", "unmatched /eos/a"]
}

test "an uninterpreted address doesn't hide another file's loss" {
  rows: List<Text> = ["a\tCERN\troot://eos.example//eos/a", "b\tCERN\tnonsense"]
  expect found_in(rows, [], rows) == ["lost a"]
}
