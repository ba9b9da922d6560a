// What sizes and checksums show.
import server/scenarios { CommandResult, run_command }
import ../grid { at_cern, at_desy }
import ../main { arguments, run_with, with_tool, write_catalogs, write_lines }

test "damaged copies are ranked among the lost, and don't survive" with scenarios {
  rows = [
    at_cern("a", ["20", "c0ffee"]),
    at_desy("a", ["20", "c0ffee"]),
    at_cern("m", ["5000", "1a"]),
    at_desy("m", ["5000", "1a"]),
    at_cern("k", ["7", "ff"]),
    at_cern("b", ["9", "2"]),
    at_desy("b", ["9", "2"]),
  ]

  with_tool(() => {
    write_catalogs(rows, rows)
    write_lines("cern", ["/eos/a\t10\tABCD", "/eos/k\t7\tfe"])
    write_lines("desy", ["/pnfs/a\t020\t00C0FFEE", "/pnfs/m\t0\t-", "/pnfs/b\t-\t-"])
    run = run_command("{arguments} --listing DESY=desy")
    expect run.stdout.lines() == [
      "damaged\tCERN\t/eos/k\tk\tno surviving copy; checksum 000000fe, expected 000000ff",
      "lost\tCERN\t/eos/m\tm\tno surviving copy",
      "damaged\tDESY\t/pnfs/m\tm\tno surviving copy; size 0, expected 5000",
      "damaged\tCERN\t/eos/a\ta\t1 surviving copy: DESY:/pnfs/a; size 10, expected 20; "
        + "checksum 0000abcd, expected 00c0ffee",
      "lost\tCERN\t/eos/b\tb\t1 surviving copy: DESY:/pnfs/b",
    ]

    expect run.stderr.lines() == [
      "CERN: 2 lost, 2 damaged, 0 orphan, 0 unmatched, 0 uninterpreted, 0 in-transit",
      "DESY: 0 lost, 1 damaged, 0 orphan, 0 unmatched, 0 uninterpreted, 0 in-transit; "
        + "1 not compared",
    ]

    expect run.exit_code == 1
  })
}

test "damage alone needs attention" with scenarios {
  with_tool(() => {
    write_catalogs([at_cern("a", ["20", "-"])], [at_cern("a", ["20", "1"])])
    expect run_with("cern", "/eos/a\t10\t2\n") == CommandResult {
      exit_code: 1,
      stdout: "damaged\tCERN\t/eos/a\ta\tno surviving copy; size 10, expected 20\n",
      stderr: "CERN: 0 lost, 1 damaged, 0 orphan, 0 unmatched, 0 uninterpreted, 0 in-transit\n",
    }
  })
}

test "an uninterpreted row's values don't hide damage" with scenarios {
  rows = [at_cern("a", ["20", "1"]), at_cern("b", ["-", "-"])]
  address = "root://eos.example//eos/a?x=1"
  with_tool(() => {
    write_catalogs(rows, rows + ["a\tCERN\t{address}\t10\t1"])
    write_lines("cern", ["/eos/a\t10\t-", "/eos/b\t3\t3", "/eos/x\t50\t-"])
    run = run_command(arguments)
    expect run.stdout.lines() == [
      "damaged\tCERN\t/eos/a\ta\tno copy seen; it also has an uninterpreted address; "
        + "size 10, expected 20",
      "unmatched\tCERN\t/eos/x\t-\tkeep: an uninterpreted address may name it",
      "uninterpreted\tCERN\t{address}\ta\t"
        + `after, line 3: its parameter "x" may change which file is meant`,
    ]

    expect run.stderr.contains(" 0 in-transit; 1 not compared; no deletions are suggested")
    expect run.exit_code == 1
  })
}

test "a disagreement that may be a rewrite is in transit, and comes last" with scenarios {
  with_tool(() => {
    write_catalogs(
      [
        at_cern("a", ["20", "1"]),
        at_cern("b", ["-", "-"]),
        at_cern("c", ["20", "1"]),
        at_cern("d", ["20", "-"]),
        at_cern("y", ["3", "3"]),
      ],
      [
        at_cern("c", ["20", "2"]),
        at_cern("b", ["20", "-"]),
        at_cern("a", ["30", "2"]),
        at_cern("d", ["20", "5"]),
        at_cern("z", ["99", "9"]),
      ],
    )

    write_lines("cern", [
      "/eos/c\t10\t-", "/eos/b\t10\t-", "/eos/a\t30\t2", "/eos/d\t20\t5", "/eos/z\t4\t-",
    ])
    run = run_command(arguments)
    expect run.stdout.lines() == [
      "in-transit\tCERN\t/eos/z\tz\tarriving, in the listing",
      "in-transit\tCERN\t/eos/y\ty\tleaving, not in the listing",
      "in-transit\tCERN\t/eos/a\ta\tchanging, in the listing",
      "in-transit\tCERN\t/eos/b\tb\tchanging, in the listing",
      "in-transit\tCERN\t/eos/c\tc\tchanging, in the listing",
    ]

    expect run.stderr.ends_with(" 5 in-transit; 1 not compared\n")
    expect run.exit_code == 0
  })
}

test "a changing or arriving copy survives only if it matches the later catalog" with scenarios {
  with_tool(() => {
    write_catalogs(
      ["a", "b"].flat_map(name => [at_cern(name, ["20", "-"]), at_desy(name, ["20", "-"])])
        + [at_cern("c", ["20", "-"])],
      ["a", "b"].flat_map(name => [at_cern(name, ["30", "-"]), at_desy(name, ["30", "-"])])
        + [at_cern("c", ["20", "-"]), at_desy("c", ["20", "-"])],
    )

    write_lines("cern", ["/eos/c\t19\t-"])
    write_lines("desy", ["/pnfs/a\t30\t-", "/pnfs/b\t20\t-", "/pnfs/c\t5\t-"])
    run = run_command("{arguments} --listing DESY=desy")
    expect run.stdout.lines() == [
      "lost\tCERN\t/eos/b\tb\tno copy seen; 1 unchecked copy: DESY:/pnfs/b",
      "damaged\tCERN\t/eos/c\tc\tno copy seen; 1 unchecked copy: DESY:/pnfs/c; size 19, expected 20",
      "lost\tCERN\t/eos/a\ta\t1 surviving copy: DESY:/pnfs/a",
      "in-transit\tDESY\t/pnfs/c\tc\tarriving, in the listing",
      "in-transit\tDESY\t/pnfs/a\ta\tchanging, in the listing",
      "in-transit\tDESY\t/pnfs/b\tb\tchanging, in the listing",
    ]

    expect run.stderr.starts_with("CERN: 2 lost, 1 damaged,")
    expect run.exit_code == 1
  })
}

test "values are pooled across rows and listings, and orphans give their sizes" with scenarios {
  rows: List<Text> = [
    at_cern("a", ["20", "-"]),
    "a\tCERN\tdavs://eos.example:8444/dav/a\t-\tbeef",
    "p\tCERN\troot://eos.example//eos/s\t1\t-",
    "q\tCERN\troot://eos.example//eos/s\t2\t-",
  ]

  with_tool(() => {
    write_catalogs(rows, rows)
    write_lines("cern", [
      "/eos/a\t21\t-",
      "/eos/s\t2\t-",
      "/eos/x\t999999999999999\t-",
      "/eos/w\t0\t1",
      "/eos/y\t04096\t-",
    ])
    write_lines("sums", ["/eos//a\t-\tdead", "/eos/y\t4096\t7"])
    write_lines("paths", ["/eos/x", "/eos/z"])
    run = run_command("{arguments} --listing CERN=sums --listing CERN=paths")
    expect run.stdout.lines() == [
      "damaged\tCERN\t/eos/a\ta\tno surviving copy; size 21, expected 20; "
        + "checksum 0000dead, expected 0000beef",
      "damaged\tCERN\t/eos/s\tp\tno surviving copy; size 2, expected 1",
      "orphan\tCERN\t/eos/w\t-\tdeletion suggested; size 0",
      "orphan\tCERN\t/eos/x\t-\tdeletion suggested; size 999999999999999",
      "orphan\tCERN\t/eos/y\t-\tdeletion suggested; size 4096",
      "orphan\tCERN\t/eos/z\t-\tdeletion suggested",
    ]

    expect run.stderr.ends_with(" 0 in-transit; known orphan bytes: 1000000000004095\n")
    expect run.exit_code == 1
  })
}
