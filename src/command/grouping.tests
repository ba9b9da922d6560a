// What --group-orphans prints.
import server/scenarios { CommandResult, run_command, write_file }
import ../grid { at_cern, at_desy }
import ../main {
  all_clear, allowing_empty, arguments, row, run_grouped, with_tool, write_catalogs, write_lines,
}

fn catalog_only(path: Str) {
  rows: List<Text> = ["k\tCERN\troot://eos.example/{path}"]
  write_catalogs(rows, rows)
}

test "a folder of orphans takes one line, but only with the option" with scenarios {
  with_tool(() => {
    catalog_only("/eos/keep/k")
    write_lines("cern", [
      "/eos/old/b/y\t96\t-",
      "/eos/keep/k\t5\t-",
      "/eos/old/a\t3000\t-",
      "/eos/stray\t7\t-",
      "/eos/old/b/x\t1000\t-",
    ])
    expect run_grouped(arguments) == CommandResult {
      exit_code: 1,
      stdout: "orphan\tCERN\t/eos/old/\t-\tdeletion suggested; whole folder, 3 files; size 4096\n"
        + "orphan\tCERN\t/eos/stray\t-\tdeletion suggested; size 7\n",
      stderr: "CERN: 0 lost, 0 damaged, 4 orphan, 0 unmatched, 0 uninterpreted, 0 in-transit; "
        + "1 not compared; known orphan bytes: 4103\n",
    }

    expect run_command(arguments).stdout.lines() == [
      "orphan\tCERN\t/eos/old/a\t-\tdeletion suggested; size 3000",
      "orphan\tCERN\t/eos/old/b/x\t-\tdeletion suggested; size 1000",
      "orphan\tCERN\t/eos/old/b/y\t-\tdeletion suggested; size 96",
      "orphan\tCERN\t/eos/stray\t-\tdeletion suggested; size 7",
    ]
  })
}

test "--group-orphans takes no value, and finds nothing where there's no orphan" with scenarios {
  with_tool(() => {
    catalog_only("/eos/keep/k")
    write_lines("cern", ["/eos/keep/k"])
    expect run_grouped(arguments) == all_clear
    expect run_command("{arguments} --group-orphans{each(" ", "=")}yes").exit_code == 2
  })
}

test "a folder's line stands where its first file's would" with scenarios {
  with_tool(() => {
    catalog_only("/eos/d/k")
    names = [
      "d/k", "d/z", "d/old2/a", "d/old/a", "d/old/b", "d/old.log", "d/a", "p/q/r/a", "p/q/r/b",
    ]
    write_lines("cern", names.map(name => "/eos/{name}"))
    run = run_grouped(arguments)
    expect run.stdout.lines() == [
      "orphan\tCERN\t/eos/d/a\t-\tdeletion suggested",
      "orphan\tCERN\t/eos/d/old.log\t-\tdeletion suggested",
      "orphan\tCERN\t/eos/d/old/\t-\tdeletion suggested; whole folder, 2 files",
      "orphan\tCERN\t/eos/d/old2/a\t-\tdeletion suggested",
      "orphan\tCERN\t/eos/d/z\t-\tdeletion suggested",
      "orphan\tCERN\t/eos/p/\t-\tdeletion suggested; whole folder, 2 files",
    ]

    expect run.stderr.starts_with("CERN: 0 lost, 0 damaged, 8 orphan,")
    expect run.exit_code == 1
  })
}

test "a folder has a size only if each file has, and a path listed twice is one file"
    with scenarios {
  with_tool(() => {
    catalog_only("/eos/keep/k")
    write_lines("cern", [
      "/eos/keep/k\t5\t-",
      "/eos/part/a\t10\t-",
      "/eos/part/b\t-\t1f",
      "/eos/twice/a\t4\t-",
      "/eos/zero/a\t0\t-",
      "/eos/big/a\t999999999999999\t-",
      "/eos/big/b\t-\t-",
    ])
    write_lines("more", [
      "/eos/twice//a\t4\tff", "/eos/zero/b\t0\t-", "/eos/big/b\t999999999999999\t-",
    ])
    run = run_grouped("{arguments} --listing CERN=more")
    expect run.stdout.lines() == [
      "orphan\tCERN\t/eos/big/\t-\tdeletion suggested; whole folder, 2 files; size 1999999999999998",
      "orphan\tCERN\t/eos/part/\t-\tdeletion suggested; whole folder, 2 files",
      "orphan\tCERN\t/eos/twice/a\t-\tdeletion suggested; size 4",
      "orphan\tCERN\t/eos/zero/\t-\tdeletion suggested; whole folder, 2 files; size 0",
    ]

    expect run.stderr
      == "CERN: 0 lost, 0 damaged, 7 orphan, 0 unmatched, 0 uninterpreted, "
        + "0 in-transit; 1 not compared; known orphan bytes: 2000000000000012\n"
    expect run.exit_code == 1
  })
}

test "no folder that the rules name is grouped, nor one above it" with scenarios {
  rules = `
    {"CERN": {"rules": [
      {"prefix": "root://eos.example//eos/", "folder": "/eos"},
      {"prefix": "root://eos.example//raw/", "folder": "/eos/tape/raw"}
    ]}}
    `

  with_tool(() => {
    write_file("rules", rules)
    write_catalogs([], [])
    on_tape = ["x", "raw/x", "raw/y", "raw/old/a", "raw/old/b", "rawer/a", "rawer/b"]
    write_lines("cern", ["/eos/a", "/eos/b"] + on_tape.map(name => "/eos/tape/{name}"))
    run = run_grouped(allowing_empty)
    expect run.stdout.lines() == [
      "orphan\tCERN\t/eos/a\t-\tdeletion suggested",
      "orphan\tCERN\t/eos/b\t-\tdeletion suggested",
      "orphan\tCERN\t/eos/tape/raw/old/\t-\tdeletion suggested; whole folder, 2 files",
      "orphan\tCERN\t/eos/tape/raw/x\t-\tdeletion suggested",
      "orphan\tCERN\t/eos/tape/raw/y\t-\tdeletion suggested",
      "orphan\tCERN\t/eos/tape/rawer/\t-\tdeletion suggested; whole folder, 2 files",
      "orphan\tCERN\t/eos/tape/x\t-\tdeletion suggested",
    ]

    expect run.stderr.starts_with("CERN: 0 lost, 0 damaged, 9 orphan,")
    expect run.exit_code == 1
  })
}

test "a damaged copy's folder isn't grouped, and losses still come first" with scenarios {
  rows: List<Text> = [
    at_cern("m", ["9", "-"]),
    at_desy("m", ["9", "-"]),
    "k\tCERN\troot://eos.example//eos/run/k\t20\t-",
  ]
  with_tool(() => {
    write_catalogs(rows, rows)
    write_lines("cern", [
      "/eos/run/k\t10\t-", "/eos/run/a\t1\t-", "/eos/run/b\t2\t-", "/eos/old/a\t3\t-",
      "/eos/old/b\t4\t-",
    ])
    write_lines("desy", ["/pnfs/m", "/pnfs/old/a", "/pnfs/old/b", "/pnfs/old/c"])
    run = run_grouped("{arguments} --listing DESY=desy")
    expect run.stdout.lines() == [
      "damaged\tCERN\t/eos/run/k\tk\tno surviving copy; size 10, expected 20",
      "lost\tCERN\t/eos/m\tm\t1 surviving copy: DESY:/pnfs/m",
      "orphan\tCERN\t/eos/old/\t-\tdeletion suggested; whole folder, 2 files; size 7",
      "orphan\tCERN\t/eos/run/a\t-\tdeletion suggested; size 1",
      "orphan\tCERN\t/eos/run/b\t-\tdeletion suggested; size 2",
      "orphan\tDESY\t/pnfs/old/\t-\tdeletion suggested; whole folder, 3 files",
    ]

    expect run.stderr.contains("DESY: 0 lost, 0 damaged, 3 orphan,")
    expect run.exit_code == 1
  })
}

test "a file that arrived after the listing isn't deleted with its folder" with scenarios {
  with_tool(() => {
    write_file("after", "{row}new\tCERN\troot://eos.example//eos/run/new\n")
    write_lines("cern", ["/eos/a", "/eos/run/a", "/eos/run/b"])
    expect run_grouped(arguments).stdout.lines() == [
      "orphan\tCERN\t/eos/run/a\t-\tdeletion suggested",
      "orphan\tCERN\t/eos/run/b\t-\tdeletion suggested",
      "in-transit\tCERN\t/eos/run/new\tnew\tarriving, not in the listing",
    ]
  })
}

test "a transfer in either direction holds back only the folders above it" with scenarios {
  with_tool(() => {
    write_file("before", "{row}out\tCERN\troot://eos.example//eos/down/out\n")
    write_file("after", "{row}new\tCERN\troot://eos.example//eos/up/new\n")
    names = ["a", "up/a", "up/b", "up/tmp/a", "up/tmp/b", "down/a", "down/b"]
    write_lines("cern", names.map(name => "/eos/{name}"))
    run = run_grouped(arguments)
    expect run.stdout.lines() == [
      "orphan\tCERN\t/eos/down/a\t-\tdeletion suggested",
      "orphan\tCERN\t/eos/down/b\t-\tdeletion suggested",
      "orphan\tCERN\t/eos/up/a\t-\tdeletion suggested",
      "orphan\tCERN\t/eos/up/b\t-\tdeletion suggested",
      "orphan\tCERN\t/eos/up/tmp/\t-\tdeletion suggested; whole folder, 2 files",
      "in-transit\tCERN\t/eos/up/new\tnew\tarriving, not in the listing",
      "in-transit\tCERN\t/eos/down/out\tout\tleaving, not in the listing",
    ]

    expect run.stderr
      == "CERN: 0 lost, 0 damaged, 6 orphan, 0 unmatched, 0 uninterpreted, 2 in-transit; "
        + "1 not compared\n"
    expect run.exit_code == 1
  })
}
