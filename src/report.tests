import ./grid { place, snapshots_of }

fn tally_of(snapshots: Snapshots) -> Tally {
  var tally = Tally.new()
  for finding in findings(snapshots, false) { tally.add(finding) }
  tally
}

fn detail_of_loss(other_rows: [Text], files: [Text]) -> Text {
  rows = ["a\tRAL\tgsiftp://ral.example/a"] + other_rows
  findings(snapshots_of(rows, files, rows), false)[0].detail
}

test "a loss says what's left, and says that nothing is only when that's known" {
  expect detail_of_loss([], []) == "no surviving copy"
  expect detail_of_loss(["a\tCERN\tx"], []) == "no copy seen; it also has an uninterpreted address"
  expect detail_of_loss(["a\tDESY\troot://desy.example//store/a"], [])
    == "no copy seen; 1 unchecked copy: DESY:/pnfs/a"

  others: List<Text> = ["a\tRAL\tgsiftp://ral.example/b", "a\tCERN\troot://eos.example//eos/a"]
  expect detail_of_loss(others, ["RAL /ceph/b", "CERN /eos/a"])
    == "2 surviving copies: CERN:/eos/a, RAL:/ceph/b"
}

test "a catalog can't put control characters in the report" {
  all = findings(snapshots_of(["a\x1b\tCERN\troot://eos.example//eos/a?\r"], [], []), false)
  expect all[0].line()
    == "uninterpreted\tCERN\troot://eos.example//eos/a?\u{fffd}\ta\u{fffd}\t"
      + "before, line 1: it isn't a plain protocol://host:port/path?query\n"
}

test "transfers alone need no attention" {
  snapshots = snapshots_of(
    ["a\tRAL\tgsiftp://ral.example/a"],
    ["RAL /ceph/b"],
    ["b\tRAL\tgsiftp://ral.example/b"],
  )
  expect findings(snapshots, false).map(finding => finding.line()) == [
    "in-transit\tRAL\t/ceph/b\tb\tarriving, in the listing\n",
    "in-transit\tRAL\t/ceph/a\ta\tleaving, not in the listing\n",
  ]

  expect not tally_of(snapshots).needs_attention()
}

test "the summary says where deletions are withheld" {
  snapshots = snapshots_of(["a\tCERN\tx"], ["CERN /eos/a", "RAL /ceph/a", "RAL /ceph/b"], [])
  expect tally_of(snapshots).needs_attention()
  expect tally_of(snapshots).summary(snapshots) == [
    "CERN: 0 lost, 0 damaged, 0 orphan, 1 unmatched, 1 uninterpreted, 0 in-transit; "
      + "no deletions are suggested, since an uninterpreted address may be here",
    "RAL: 0 lost, 0 damaged, 2 orphan, 0 unmatched, 0 uninterpreted, 0 in-transit",
  ]
}

fn summary_notes(rows: [Text], files: [Text]) -> List<Text> {
  snapshots = snapshots_of(rows, files, rows)
  tally_of(snapshots).summary(snapshots).map(line => Text(line.cut_text("; ").1 else ""))
}

test "each site's orphan bytes are exact, from zero to more than 64 bits hold" {
  huge = List.filled_by(20_000, i => "RAL /ceph/{i}\t999999999999999\t-")
  expect summary_notes([], huge + ["CERN /eos/a\t0\t-"])
    == ["known orphan bytes: 0", "known orphan bytes: 19999999999999980000"]
}

test "a folder's count and size have no commas, and are exact past 64 bits" {
  huge = List.filled_by(20_000, i => "RAL /ceph/d/{i}\t999999999999999\t-")
  expect findings(snapshots_of([], huge, []), true).map(finding => finding.detail)
    == ["deletion suggested; whole folder, 20000 files; size 19999999999999980000"]
}

test "files that are kept, or whose size is unknown, add no orphan bytes" {
  expect summary_notes(
    ["d\tRAL\tgsiftp://ral.example/d"],
    ["RAL /ceph/d/a\t5\t-", "CERN /eos/a\t-\t1"],
  ) == ["", ""]
}

test "a copy that isn't compared is counted once for each file that has it" {
  rows: List<Text> = [
    "a\tCERN\troot://eos.example//eos/a\t5\t-",
    "a\tCERN\tdavs://eos.example:8444/dav/a\t-\t-",
    "b\tCERN\troot://eos.example//eos/a\t-\t-",
    "compared\tCERN\troot://eos.example//eos/a\t-\t1",
    "lost\tRAL\tgsiftp://ral.example/a\t-\t-",
  ]

  expect summary_notes(rows, ["CERN /eos/a\t-\t1", "CERN /eos/x\t7\t-"])
    == ["2 not compared; known orphan bytes: 7", ""]
}

// One name begins the others, and they sort on both sides of a slash.
table Name | text: Str {
  short    | "d"
  dotted   | "d.1"
  long     | "dx"
}

data Node { is_at_ral: Bool, top: Name, below: List<Name> }

fn Node.site(self) -> Str {
  if @is_at_ral { "RAL" } else { "CERN" }
}

fn Node.path(self) -> Text { "/{@top.text}" + @below.map(name => "/{name.text}").join("") }

fn Node.stored_path(self) -> Text {
  (if @is_at_ral { "/ceph" } else { "/eos" }) + @path()
}

fn Node.row(self) -> Text {
  prefix = if @is_at_ral { "gsiftp://ral.example" } else { "root://eos.example//eos" }
  "a\t{@site()}\t{prefix}{@path()}"
}

fn Node.is_at_or_above(self, other: Node) -> Bool {
  other.is_at_ral == @is_at_ral
    and other.top == @top
    and other.below.first_items(@below.size) == @below
}

fn Node.is_above(self, other: Node) -> Bool { @is_at_or_above(other) and self != other }

fn Node.is_named_like(self, other: Node) -> Bool {
  other.is_at_ral == @is_at_ral and (other.below.last() else other.top) == (@below.last() else @top)
}

test "a stored file is an orphan only if nothing at or above it is cataloged, or lost by its name" (
  before: List<Node>,
  added: List<Node>,
  others: List<Node>,
  tail: List<Name>,
) {
  after = each(added, before + added)
  cataloged = before + after
  stored = others + cataloged.map(node => Node { ..node, below: node.below + tail })
  is_ral_doubted = each(false, true)
  snapshots = snapshots_of(
    before.map(node => node.row()),
    stored.map(node => "{node.site()} {node.stored_path()}"),
    after.map(node => node.row()) + if is_ral_doubted { ["b\tRAL\tn/a"] } else { [] },
  )

  missing = before.filter(node => after.has(node) and not stored.has(node))
  var expected = Set<Text>()
  for node in stored.filter(node => not cataloged.has(node)) {
    place = "{node.site()}\t{node.stored_path()}\t-"
    expected.add(
      if node.is_at_ral and is_ral_doubted {
        "unmatched\t{place}\tkeep: an uninterpreted address may name it\n"
      } else if cataloged.any(folder => folder.is_at_or_above(node)) {
        "unmatched\t{place}\tkeep: a catalog lists a folder above it\n"
      } else if missing.any(other => node.is_named_like(other)) {
        "unmatched\t{place}\tkeep: a lost copy has the same file name\n"
      } else {
        "orphan\t{place}\tdeletion suggested\n"
      }
    )
  }

  strays = findings(snapshots, false).filter(finding => finding.kind is :orphan | :unmatched)
  expect strays.map(finding => finding.line()) == expected.keys().sorted()
}

// The model's grids have few folders, so this tries whole trees.
test "a tree's orphans are each counted once, under the highest folder that can go" (
  before: List<Node>,
  after: List<Node>,
  others: List<Node>,
  ruled: List<Node>,
  tails: List<List<Name>>,
) {
  set_time_limit(120s)

  // Most folders are needed unless there are few rows and rules.
  limit = each(0, 1, 100)
  (earlier, later) = (before.first_items(limit), each(after, before).first_items(limit))
  roots = ruled.first_items(limit)
  leaves = (others + earlier).flat_map(node => tails.first_items(4)
    .map(tail => Node { ..node, below: node.below + tail }))
  stored = leaves.filter(node => not leaves.any(other => node.is_above(other)))
  var snapshots = snapshots_of(
    earlier.map(node => node.row()),
    stored.map(node => "{node.site()} {node.stored_path()}\t{node.below.size}\t-"),
    later.map(node => node.row()),
  )
  snapshots.rule_folders.extend(roots.map(node => place("{node.site()} {node.stored_path()}")))

  cataloged = earlier + later
  files = Set.of(stored).keys().sorted_by(node => (node.is_at_ral, node.stored_path()))
  missing = earlier.filter(node => later.has(node) and not files.has(node))
  orphans = files
    .filter(node => not cataloged.any(listed => listed.is_at_or_above(node)))
    .filter(node => not missing.any(other => node.is_named_like(other)))
  var expected = Set<Text>()
  for orphan in orphans {
    var subject = orphan.stored_path(), detail = "size {orphan.below.size}"
    for depth in reverse 0..orphan.below.size {
      folder = Node { ..orphan, below: copy orphan.below[..depth] }
      below = files.filter(node => folder.is_above(node))
      if below.size >= 2
          and below.all(node => orphans.has(node))
          and not cataloged.any(node => folder.is_above(node))
          and not roots.any(node => folder.is_at_or_above(node)) {
        subject = "{folder.stored_path()}/"
        detail = "whole folder, {below.size} files; size {below.sum(node => node.below.size)}"
      }
    }

    expected.add("orphan\t{orphan.site()}\t{subject}\t-\tdeletion suggested; {detail}\n")
  }

  found = findings(snapshots, true).filter(finding => finding.kind == :orphan)
  expect found.map(finding => finding.line()) == expected.keys()
  expect found.sum(finding => finding.count) == orphans.size
}
