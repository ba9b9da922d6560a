import ./grid { catalog_of, place, rule_folders, storage_of }

// CERN and RAL are listed, and DESY isn't.
fn losses_of(before: [Text], files: [Text], after: [Text]) -> List<Loss> {
  storage = storage_of(["CERN", "RAL"], files)
  worst_first(Snapshots {
    before: catalog_of(before),
    storage,
    after: catalog_of(after),
    rule_folders: rule_folders(),
  })
}

fn at_cern(name: Str) -> Text { "{name} CERN root://eos.example//eos/{name}" }
fn at_desy(name: Str) -> Text { "{name} DESY root://desy.example//store/{name}" }
fn at_ral(name: Str) -> Text { "{name} RAL gsiftp://ral.example/{name}" }

test "a second address for the lost file isn't a surviving copy" {
  rows = [at_cern("a"), "a CERN davs://eos.example:8444/dav/a"]
  expect losses_of(rows, [], rows) == [
    Loss {
      replica: Replica { place: place("CERN /eos/a"), name: "a" },
      damage: none,
      surviving: Set(),
      unchecked: Set(),
      has_uninterpreted_address: false,
    },
  ]
}

test "two addresses for a survivor count as one copy" {
  rows = [at_ral("a"), at_cern("a"), "a CERN srm://srm.example/eos/a"]
  expect losses_of(rows, ["CERN /eos/a"], rows).map(loss => loss.surviving.keys())
    == [[place("CERN /eos/a")]]
}

test "two lost copies don't vouch for each other" {
  rows = [at_ral("a"), at_cern("a")]
  expect losses_of(rows, [], rows).map(loss => loss.surviving.size + loss.unchecked.size) == [0, 0]
}

test "a copy that's being deleted doesn't survive" {
  [loss] = losses_of([at_ral("a"), at_cern("a")], ["CERN /eos/a"], [at_ral("a")]) else panic("one")
  expect loss.surviving.is_empty() and loss.unchecked.is_empty()
}

test "a new copy survives if it was seen, and is unchecked otherwise" {
  after = [at_ral("a"), at_cern("a")]
  expect losses_of([at_ral("a")], ["CERN /eos/a"], after)[0].surviving.keys()
    == [place("CERN /eos/a")]
  expect losses_of([at_ral("a")], [], after)[0].unchecked.keys() == [place("CERN /eos/a")]
}

test "the less that's left of a file, the earlier it comes" {
  rows = [
    at_ral("a-safe"),
    at_cern("a-safe"),
    at_ral("b-unchecked"),
    at_desy("b-unchecked"),
    at_ral("c-unclear"),
    "c-unclear RAL ftp://ral.example/c-unclear",
    at_cern("e-gone"),
    at_ral("d-gone"),
  ]

  expect losses_of(rows, ["CERN /eos/a-safe"], rows).map(loss => loss.replica.name)
    == ["d-gone", "e-gone", "c-unclear", "b-unchecked", "a-safe"]
}

test "a stored copy survives unless it contradicts the later catalog" {
  (earlier, stored, later) = (each("-", "1", "2"), each("-", "1", "2"), each("-", "1", "2"))
  form = each("? -", "- ?")
  losses = losses_of(
    [at_ral("a"), "{at_cern("a")} {form.replace("?", earlier)}"],
    ["CERN /eos/a {form.replace("?", stored)}"],
    [at_ral("a"), "{at_cern("a")} {form.replace("?", later)}"],
  )

  // Each loss has a count of surviving copies, and of unchecked ones.
  counts = losses.map(loss => (loss.surviving.size, loss.unchecked.size))
  if stored == later or stored == "-" or later == "-" {
    expect counts == [(1, 0)]
  } else if earlier == later {
    expect counts == [(0, 0), (0, 0)]
  } else {
    expect counts == [(0, 1)]
  }
}
