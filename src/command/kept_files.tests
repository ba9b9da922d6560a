// Which stored files aren't suggested for deletion, though no catalog is known to list them.
import server/scenarios { run_command, write_file }
import ../grid { at_cern, at_desy }
import ../main {
  allowing_empty, arguments, run_grouped, run_listings, run_with, with_tool, write_catalogs,
  write_lines,
}

test "a garbled address under the wrong site doesn't get its file deleted" with scenarios {
  with_tool(() => {
    write_file("before", "")
    expect run_with("after", "a\tRAL\troot://eos.example:x//eos/a\n", allowing_empty).stdout
        .lines()[0]
      == "unmatched\tCERN\t/eos/a\t-\tkeep: an uninterpreted address may name it"
  })
}

test "a proxied address doesn't get its file deleted at the origin" with scenarios {
  address = each(
    "gsiftp://ral.example/root%3A//eos.example//eos/a",
    "gsiftp://ral.example/root:/eos.example/eos/a",
  )

  with_tool(() => {
    write_file("before", "")
    expect run_with("after", "a\tRAL\t{address}\n", allowing_empty).stdout.lines()[0]
      == "unmatched\tCERN\t/eos/a\t-\tkeep: an uninterpreted address may name it"
  })
}

test "a folder whose name ends in a colon doesn't stop its site's cleanup" with scenarios {
  rows = "a\tCERN\troot://eos.example//eos/2026-03-01T10:/a\n"
  with_tool(() => {
    write_file("before", rows)
    write_file("after", rows)
    run = run_with("cern", "/eos/2026-03-01T10:/a\n/eos/old\n")
    expect run.stdout == "orphan\tCERN\t/eos/old\t-\tdeletion suggested\n"
    expect run.exit_code == 1
  })
}

test "escapes don't hide whose an uninterpreted address is" with scenarios {
  address = each(
    "https://proxy/?url=davs%3A%2F%2Feos.example%2Fdav%2Fa&user=Andr%E9",
    "https://proxy/?url=davs%3A%2F%2Feos.example%2Fdav%2Fa&share=100%",
    "https://proxy/?url=davs%253A%252F%252Feos.example%252Fdav%252Fa",
  )

  with_tool(() => {
    write_file("before", "")
    expect run_with("after", "a\tRAL\t{address}\n", allowing_empty).stdout.lines()[0]
      == "unmatched\tCERN\t/eos/a\t-\tkeep: an uninterpreted address may name it"
  })
}

test "a capital outside ASCII doesn't hide whose an uninterpreted address is" with scenarios {
  (address, why) = each(
    ("root://b.example//root://BÜCHER.example//x", "its path holds another address"),
    ("root://BÜCHER.example:port//x", "it isn't a plain protocol://host:port/path?query"),
  )
  rules = `
    {"A": {"rules": [{"prefix": "root://bücher.example//", "folder": "/a"}]},
     "B": {"rules": [{"prefix": "root://b.example//", "folder": "/b"}]}}
    `
  rows: List<Text> = ["k\tA\troot://bücher.example//k", "x\tB\t{address}"]

  with_tool(() => {
    write_file("rules", rules)
    write_catalogs(rows, rows)
    write_lines("a", ["/a/k", "/a/x"])
    run = run_listings(["A=a"])
    expect run.stdout.lines() == [
      "unmatched\tA\t/a/x\t-\tkeep: an uninterpreted address may name it",
      "uninterpreted\tB\t{address}\tx\tbefore, line 2: {why}",
      "uninterpreted\tB\t{address}\tx\tafter, line 2: {why}",
    ]

    expect run.stderr.contains("no deletions are suggested") and run.exit_code == 1
  })
}

test "a cataloged folder's files aren't suggested for deletion" with scenarios {
  rows = "d\tCERN\troot://eos.example//eos/d\nk\tCERN\troot://eos.example//eos/d/k\n"
  with_tool(() => {
    write_file("before", "{rows}e\tCERN\troot://eos.example//eos/e\n")
    write_file("after", rows)
    run = run_with("cern", "/eos/e/c\n/eos/d/sub/b\n/eos/dx\n/eos/d/k\n/eos/d/a\n")
    expect run.stdout.lines() == [
      "lost\tCERN\t/eos/d\td\tno surviving copy",
      "orphan\tCERN\t/eos/dx\t-\tdeletion suggested",
      "unmatched\tCERN\t/eos/d/a\t-\tkeep: a catalog lists a folder above it",
      "unmatched\tCERN\t/eos/d/sub/b\t-\tkeep: a catalog lists a folder above it",
      "unmatched\tCERN\t/eos/e/c\t-\tkeep: a catalog lists a folder above it",
      "in-transit\tCERN\t/eos/e\te\tleaving, not in the listing",
    ]

    expect run.stderr
      == "CERN: 1 lost, 0 damaged, 1 orphan, 3 unmatched, 0 uninterpreted, 1 in-transit; "
        + "1 not compared\n"
    expect run.exit_code == 1
  })
}

test "a file that was moved in storage alone isn't suggested for deletion" with scenarios {
  rows: List<Text> = ["run7\tCERN\troot://eos.example//eos/x\t20\taa"]
  with_tool(() => {
    write_catalogs(rows, rows)
    write_lines("cern", [
      "/eos/new/x\t20\taa",
      "/eos/new/ax\t1\t-",
      "/eos/new/tmp/X\t2\t-",
      "/eos/new/tmp/run7\t4\t-",
      "/eos/other/x\t99\tbb",
    ])
    run = run_grouped(arguments)
    expect run.stdout.lines() == [
      "lost\tCERN\t/eos/x\trun7\tno surviving copy",
      "orphan\tCERN\t/eos/new/ax\t-\tdeletion suggested; size 1",
      "orphan\tCERN\t/eos/new/tmp/\t-\tdeletion suggested; whole folder, 2 files; size 6",
      "unmatched\tCERN\t/eos/new/x\t-\tkeep: a lost copy has the same file name",
      "unmatched\tCERN\t/eos/other/x\t-\tkeep: a lost copy has the same file name",
    ]

    expect run.stderr
      == "CERN: 1 lost, 0 damaged, 3 orphan, 2 unmatched, 0 uninterpreted, 0 in-transit; "
        + "known orphan bytes: 7\n"
    expect run.exit_code == 1
  })
}

test "only a lost copy holds its file name back, at its own site, even if another survives"
    with scenarios {
  rows: List<Text> = [at_cern("x", ["-", "-"]), at_desy("x", ["-", "-"]), at_cern("d", ["20", "-"])]
  with_tool(() => {
    write_catalogs(rows, rows + [at_cern("set", ["-", "-"]), at_cern("t", ["-", "-"])])
    write_lines("cern", [
      "/eos/d\t10\t-", "/eos/set/x\t-\t-", "/eos/m/x\t-\t-", "/eos/m/t\t-\t-", "/eos/m/d\t-\t-",
    ])
    write_lines("desy", ["/pnfs/x", "/pnfs/m/x"])
    run = run_command("{arguments} --listing DESY=desy")
    expect run.stdout.lines() == [
      "damaged\tCERN\t/eos/d\td\tno surviving copy; size 10, expected 20",
      "lost\tCERN\t/eos/x\tx\t1 surviving copy: DESY:/pnfs/x",
      "orphan\tCERN\t/eos/m/d\t-\tdeletion suggested",
      "orphan\tCERN\t/eos/m/t\t-\tdeletion suggested",
      "orphan\tDESY\t/pnfs/m/x\t-\tdeletion suggested",
      "unmatched\tCERN\t/eos/m/x\t-\tkeep: a lost copy has the same file name",
      "unmatched\tCERN\t/eos/set/x\t-\tkeep: a catalog lists a folder above it",
      "in-transit\tCERN\t/eos/set\tset\tarriving, not in the listing",
      "in-transit\tCERN\t/eos/t\tt\tarriving, not in the listing",
    ]

    expect run.stderr.starts_with(
      "CERN: 1 lost, 1 damaged, 2 orphan, 2 unmatched, 0 uninterpreted, 2 in-transit"
    )
    expect run.exit_code == 1
  })
}

test "a file that's kept gives the first of its reasons, and holds back its folder" with scenarios {
  address = "https://proxy.example/?u=root%253A%252F%252FEOS%252Eexample%252F%252Feos%252Fq"
  rows: List<Text> = [
    at_cern("x"),
    at_cern("set"),
    "y\tDESY\tsrm://dcache.example/pnfs/y",
    "set2\tDESY\tsrm://dcache.example/pnfs/set",
  ]

  with_tool(() => {
    write_catalogs(rows, rows + ["q\tRAL\t{address}"])
    write_lines("cern", ["/eos/set/x", "/eos/m/x", "/eos/old/a", "/eos/old/b"])
    write_lines("desy", ["/pnfs/set/y", "/pnfs/m/y", "/pnfs/m/z", "/pnfs/old/x", "/pnfs/old/b"])
    run = run_grouped("{arguments} --listing DESY=desy")
    expect run.stdout.lines() == [
      "lost\tCERN\t/eos/set\tset\tno surviving copy",
      "lost\tDESY\t/pnfs/set\tset2\tno surviving copy",
      "lost\tCERN\t/eos/x\tx\tno surviving copy",
      "lost\tDESY\t/pnfs/y\ty\tno surviving copy",
      "orphan\tDESY\t/pnfs/m/z\t-\tdeletion suggested",
      "orphan\tDESY\t/pnfs/old/\t-\tdeletion suggested; whole folder, 2 files",
      "unmatched\tCERN\t/eos/m/x\t-\tkeep: an uninterpreted address may name it",
      "unmatched\tCERN\t/eos/old/a\t-\tkeep: an uninterpreted address may name it",
      "unmatched\tCERN\t/eos/old/b\t-\tkeep: an uninterpreted address may name it",
      "unmatched\tCERN\t/eos/set/x\t-\tkeep: an uninterpreted address may name it",
      "unmatched\tDESY\t/pnfs/m/y\t-\tkeep: a lost copy has the same file name",
      "unmatched\tDESY\t/pnfs/set/y\t-\tkeep: a catalog lists a folder above it",
      "uninterpreted\tRAL\t{address}\tq\t"
        + `after, line 5: its parameter "u" may change which file is meant`,
    ]

    expect run.stderr.starts_with(
      "CERN: 2 lost, 0 damaged, 0 orphan, 4 unmatched, 0 uninterpreted, 0 in-transit; "
        + "no deletions are suggested"
    )
    expect run.exit_code == 1
  })
}
