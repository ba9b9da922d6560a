import ./grid { at_cern, at_desy, at_ral, place, snapshots_of }

fn losses_of(before: [Text], files: [Text], after: [Text]) -> List<Loss> {
  worst_first(snapshots_of(before, files, after))
}

test "a second address for the lost file isn't a surviving copy" {
  rows = [at_cern("a"), "a\tCERN\tdavs://eos.example:8444/dav/a"]
  expect losses_of(rows, [], rows) == [
    Loss {
      replica: Replica { place: place("CERN /eos/a"), name: "a" },
      damage: none,
      surviving: Set(),
      unchecked: Set(),
      has_uninterpreted_address: false,
    },
  ]
}

test "two addresses for a survivor count as one copy" {
  rows = [at_ral("a"), at_cern("a"), "a\tCERN\tsrm://srm.example/eos/a"]
  expect losses_of(rows, ["CERN /eos/a"], rows).map(loss => loss.surviving.keys())
    == [[place("CERN /eos/a")]]
}

test "two lost copies don't vouch for each other" {
  rows = [at_ral("a"), at_cern("a")]
  expect losses_of(rows, [], rows).map(loss => loss.surviving.size + loss.unchecked.size) == [0, 0]
}

test "a copy that's being deleted doesn't survive" {
  [loss] = losses_of([at_ral("a"), at_cern("a")], ["CERN /eos/a"], [at_ral("a")]) else panic("one")
  expect loss.surviving.is_empty() and loss.unchecked.is_empty()
}

test "a new copy survives if it was seen, and is unchecked otherwise" {
  after = [at_ral("a"), at_cern("a")]
  expect losses_of([at_ral("a")], ["CERN /eos/a"], after)[0].surviving.keys()
    == [place("CERN /eos/a")]
  expect losses_of([at_ral("a")], [], after)[0].unchecked.keys() == [place("CERN /eos/a")]
}

test "the less that's left of a file, the earlier it comes" {
  rows = [
    at_ral("a-safe"),
    at_cern("a-safe"),
    at_ral("b-unchecked"),
    at_desy("b-unchecked"),
    at_ral("c-unclear"),
    "c-unclear\tRAL\tftp://ral.example/c-unclear",
    at_cern("e-gone"),
    at_ral("d-gone"),
  ]

  expect losses_of(rows, ["CERN /eos/a-safe"], rows).map(loss => loss.replica.name)
    == ["d-gone", "e-gone", "c-unclear", "b-unchecked", "a-safe"]
}

// Gives the value as a size or as a checksum, and leaves the other unknown.
fn values(value: Str, is_size: Bool) -> [Str; 2] {
  if is_size { [value, "-"] } else { ["-", value] }
}

test "a stored copy survives unless it contradicts the later catalog" {
  (earlier, stored, later) = (each("-", "1", "2"), each("-", "1", "2"), each("-", "1", "2"))
  is_size = each(true, false)
  losses = losses_of(
    [at_ral("a"), at_cern("a", values(earlier, is_size))],
    ["CERN /eos/a\t{values(stored, is_size).join("\t")}"],
    [at_ral("a"), at_cern("a", values(later, is_size))],
  )

  // Each loss has a count of surviving copies, and of unchecked ones.
  counts = losses.map(loss => (loss.surviving.size, loss.unchecked.size))
  if stored == later or stored == "-" or later == "-" {
    expect counts == [(1, 0)]
  } else if earlier == later {
    expect counts == [(0, 0), (0, 0)]
  } else {
    expect counts == [(0, 1)]
  }
}
