import ./grid { catalog_of, place, rule_folders, storage_of }
import ./strays

// Returns everything that's found, given the two catalogs and the files that CERN and RAL list.
fn verdicts(before: [Text], files: [Text], after: [Text]) -> List<Text> {
  snapshots = Snapshots {
    before: catalog_of(before),
    storage: storage_of(["CERN", "RAL"], files),
    after: catalog_of(after),
    rule_folders: rule_folders(),
  }

  judged = strays.judge(snapshots)
  snapshots.lost().map(replica => "lost {replica.name}")
    + judged.orphans.map(each => "orphan {each.path}")
    + judged.unmatched.map(each => "unmatched {each.place.path}")
    + snapshots.arriving().map(replica => "arriving {replica.name}")
    + snapshots.leaving().map(replica => "leaving {replica.name}")
}

test "each way that one file can appear, under a different address in each catalog" {
  before: List<Text> = ["a CERN root://eos.example//eos/a"]
  stored: List<Text> = ["CERN /eos/a"]
  after: List<Text> = ["a CERN davs://eos.example:8444/dav/a"]

  expect verdicts(before, stored, after) == []
  expect verdicts(before, [], after) == ["lost a"]
  expect verdicts([], stored, []) == ["orphan /eos/a"]
  expect verdicts([], stored, after) == ["arriving a"]
  expect verdicts([], [], after) == ["arriving a"]
  expect verdicts(before, stored, []) == ["leaving a"]
  expect verdicts(before, [], []) == ["leaving a"]
  expect verdicts([], [], []) == []
}

test "a path that passed from one file to another isn't lost" {
  expect verdicts(["a RAL gsiftp://ral.example/x"], [], ["b RAL gsiftp://ral.example/x"])
    == ["arriving b", "leaving a"]
}

test "nothing is said of a site that wasn't listed" {
  kept: Text = "a DESY root://desy.example//store/a"
  expect verdicts([kept], [], [kept, "b DESY root://desy.example//store/b"]) == []
}

test "an uninterpreted address in either catalog stops deletions at its site alone" {
  unclear: List<Text> = ["a CERN root://eos.example/eos/a"]
  files: List<Text> = ["CERN /eos/a", "RAL /ceph/b"]
  expect verdicts(unclear, files, []) == ["orphan /ceph/b", "unmatched /eos/a"]
  expect verdicts([], files, unclear) == ["orphan /ceph/b", "unmatched /eos/a"]
}

test "an uninterpreted address doesn't hide another file's loss" {
  rows: List<Text> = ["a CERN root://eos.example//eos/a", "b CERN nonsense"]
  expect verdicts(rows, [], rows) == ["lost a"]
}
