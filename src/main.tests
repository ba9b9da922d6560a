// Runs the real main, and the real Python, on a simulated machine. The tests in command/ share
// these helpers, and have a file for each subject.
import server/scenarios { CommandResult, run_command, start_command, write_file }
import ./grid { at_cern, at_desy }
import ./model { File, Filing, Folder, Garbling, Leaves, Style, Value, Values, World }

pub const arguments = "--rules rules --before before --listing CERN=cern --after after"
pub const allowing_empty = arguments + " --allow-empty CERN"
pub const row = "a\tCERN\troot://eos.example//eos/a\n"

pub const all_clear = CommandResult {
  stderr: "CERN: 0 lost, 0 damaged, 0 orphan, 0 unmatched, 0 uninterpreted, 0 in-transit; "
    + "1 not compared\n",
}

// The machine starts with one file, which is in both catalogs and on storage.
pub fn with_tool(scene: fn()) {
  files: [(Str, [u8]); 4] = [
    ("rules", grid.rules_json),
    ("before", row),
    ("cern", "/eos/a\n"),
    ("after", row),
  ]
  scenarios.run(main, autostart: false, files: files, scene)
}

pub fn refusal(message: Str) -> CommandResult {
  CommandResult { exit_code: 2, stderr: "rollcall: {message}\n" }
}

pub fn run_with(name: Str, contents: [u8], command: Str = arguments) -> CommandResult {
  write_file(name, contents)
  run_command(command)
}

pub fn nothing_for(site: Str, file: Str, what: Str) -> CommandResult {
  refusal(
    "{file}: it has no {what} for {site}. "
      + "If that site really is new, retired or wiped, give --allow-empty {site}"
  )
}

// Each listing is written as SITE=FILE.
pub fn run_listings(listings: [Text], may_be_empty: [Text] = []) -> CommandResult {
  options =
    listings.map(each => "--listing {each}") + may_be_empty.map(site => "--allow-empty {site}")
  run_command("--rules rules --before before --after after {options.join(" ")}")
}

pub fn write_lines(name: Str, lines: [Text]) {
  write_file(name, lines.map(line => "{line}\n").join(""))
}

pub fn write_catalogs(before: [Text], after: [Text]) {
  write_lines("before", before)
  write_lines("after", after)
}

// Runs the command with --group-orphans, which may change neither the summary nor the exit code.
pub fn run_grouped(command: Str) -> CommandResult {
  run = run_command("{command} --group-orphans")
  expect CommandResult { ..run_command(command), stdout: run.stdout } == run
  run
}

test "storage that matches the catalog gives no findings" with scenarios {
  with_tool(() => { expect run_command(arguments) == all_clear })
}

test "a loss and an orphan are reported" with scenarios {
  with_tool(() => {
    write_file("cern", "/eos/b\n")
    expect run_command(arguments) == CommandResult {
      exit_code: 1,
      stdout: "lost\tCERN\t/eos/a\ta\tno surviving copy\norphan\tCERN\t/eos/b\t-\tdeletion suggested\n",
      stderr: "CERN: 1 lost, 0 damaged, 1 orphan, 0 unmatched, 0 uninterpreted, 0 in-transit\n",
    }
  })
}

test "a reader that goes away ends the tool with 141" with scenarios {
  with_tool(() => {
    write_file("cern", "/eos/b\n")
    process = start_command(arguments)
    process.close_output()
    expect process.wait_for_exit(1m) == 141
  })
}

test "damaged copies are ranked among the lost, and don't survive" with scenarios {
  rows = [
    at_cern("a", ["20", "c0ffee"]),
    at_desy("a", ["20", "c0ffee"]),
    at_cern("m", ["5000", "1a"]),
    at_desy("m", ["5000", "1a"]),
    at_cern("k", ["7", "ff"]),
    at_cern("b", ["9", "2"]),
    at_desy("b", ["9", "2"]),
  ]

  with_tool(() => {
    write_catalogs(rows, rows)
    write_lines("cern", ["/eos/a\t10\tABCD", "/eos/k\t7\tfe"])
    write_lines("desy", ["/pnfs/a\t020\t00C0FFEE", "/pnfs/m\t0\t-", "/pnfs/b\t-\t-"])
    run = run_command("{arguments} --listing DESY=desy")
    expect run.stdout.lines() == [
      "damaged\tCERN\t/eos/k\tk\tno surviving copy; checksum 000000fe, expected 000000ff",
      "lost\tCERN\t/eos/m\tm\tno surviving copy",
      "damaged\tDESY\t/pnfs/m\tm\tno surviving copy; size 0, expected 5000",
      "damaged\tCERN\t/eos/a\ta\t1 surviving copy: DESY:/pnfs/a; size 10, expected 20; "
        + "checksum 0000abcd, expected 00c0ffee",
      "lost\tCERN\t/eos/b\tb\t1 surviving copy: DESY:/pnfs/b",
    ]

    expect run.stderr.lines() == [
      "CERN: 2 lost, 2 damaged, 0 orphan, 0 unmatched, 0 uninterpreted, 0 in-transit",
      "DESY: 0 lost, 1 damaged, 0 orphan, 0 unmatched, 0 uninterpreted, 0 in-transit; "
        + "1 not compared",
    ]

    expect run.exit_code == 1
  })
}

test "damage alone needs attention" with scenarios {
  with_tool(() => {
    write_catalogs([at_cern("a", ["20", "-"])], [at_cern("a", ["20", "1"])])
    expect run_with("cern", "/eos/a\t10\t2\n") == CommandResult {
      exit_code: 1,
      stdout: "damaged\tCERN\t/eos/a\ta\tno surviving copy; size 10, expected 20\n",
      stderr: "CERN: 0 lost, 1 damaged, 0 orphan, 0 unmatched, 0 uninterpreted, 0 in-transit\n",
    }
  })
}

test "an uninterpreted row's values don't hide damage" with scenarios {
  rows = [at_cern("a", ["20", "1"]), at_cern("b", ["-", "-"])]
  address = "root://eos.example//eos/a?x=1"
  with_tool(() => {
    write_catalogs(rows, rows + ["a\tCERN\t{address}\t10\t1"])
    write_lines("cern", ["/eos/a\t10\t-", "/eos/b\t3\t3", "/eos/x\t50\t-"])
    run = run_command(arguments)
    expect run.stdout.lines() == [
      "damaged\tCERN\t/eos/a\ta\tno copy seen; it also has an uninterpreted address; "
        + "size 10, expected 20",
      "unmatched\tCERN\t/eos/x\t-\tkeep: an uninterpreted address may name it",
      "uninterpreted\tCERN\t{address}\ta\t"
        + `after, line 3: its parameter "x" may change which file is meant`,
    ]

    expect run.stderr.contains(" 0 in-transit; 1 not compared; no deletions are suggested")
    expect run.exit_code == 1
  })
}

test "a disagreement that may be a rewrite is in transit, and comes last" with scenarios {
  with_tool(() => {
    write_catalogs(
      [
        at_cern("a", ["20", "1"]),
        at_cern("b", ["-", "-"]),
        at_cern("c", ["20", "1"]),
        at_cern("d", ["20", "-"]),
        at_cern("y", ["3", "3"]),
      ],
      [
        at_cern("c", ["20", "2"]),
        at_cern("b", ["20", "-"]),
        at_cern("a", ["30", "2"]),
        at_cern("d", ["20", "5"]),
        at_cern("z", ["99", "9"]),
      ],
    )

    write_lines("cern", [
      "/eos/c\t10\t-", "/eos/b\t10\t-", "/eos/a\t30\t2", "/eos/d\t20\t5", "/eos/z\t4\t-",
    ])
    run = run_command(arguments)
    expect run.stdout.lines() == [
      "in-transit\tCERN\t/eos/z\tz\tarriving, in the listing",
      "in-transit\tCERN\t/eos/y\ty\tleaving, not in the listing",
      "in-transit\tCERN\t/eos/a\ta\tchanging, in the listing",
      "in-transit\tCERN\t/eos/b\tb\tchanging, in the listing",
      "in-transit\tCERN\t/eos/c\tc\tchanging, in the listing",
    ]

    expect run.stderr.ends_with(" 5 in-transit; 1 not compared\n")
    expect run.exit_code == 0
  })
}

test "a changing or arriving copy survives only if it matches the later catalog" with scenarios {
  with_tool(() => {
    write_catalogs(
      ["a", "b"].flat_map(name => [at_cern(name, ["20", "-"]), at_desy(name, ["20", "-"])])
        + [at_cern("c", ["20", "-"])],
      ["a", "b"].flat_map(name => [at_cern(name, ["30", "-"]), at_desy(name, ["30", "-"])])
        + [at_cern("c", ["20", "-"]), at_desy("c", ["20", "-"])],
    )

    write_lines("cern", ["/eos/c\t19\t-"])
    write_lines("desy", ["/pnfs/a\t30\t-", "/pnfs/b\t20\t-", "/pnfs/c\t5\t-"])
    run = run_command("{arguments} --listing DESY=desy")
    expect run.stdout.lines() == [
      "lost\tCERN\t/eos/b\tb\tno copy seen; 1 unchecked copy: DESY:/pnfs/b",
      "damaged\tCERN\t/eos/c\tc\tno copy seen; 1 unchecked copy: DESY:/pnfs/c; size 19, expected 20",
      "lost\tCERN\t/eos/a\ta\t1 surviving copy: DESY:/pnfs/a",
      "in-transit\tDESY\t/pnfs/c\tc\tarriving, in the listing",
      "in-transit\tDESY\t/pnfs/a\ta\tchanging, in the listing",
      "in-transit\tDESY\t/pnfs/b\tb\tchanging, in the listing",
    ]

    expect run.stderr.starts_with("CERN: 2 lost, 1 damaged,")
    expect run.exit_code == 1
  })
}

test "values are pooled across rows and listings, and orphans give their sizes" with scenarios {
  rows: List<Text> = [
    at_cern("a", ["20", "-"]),
    "a\tCERN\tdavs://eos.example:8444/dav/a\t-\tbeef",
    "p\tCERN\troot://eos.example//eos/s\t1\t-",
    "q\tCERN\troot://eos.example//eos/s\t2\t-",
  ]

  with_tool(() => {
    write_catalogs(rows, rows)
    write_lines("cern", [
      "/eos/a\t21\t-",
      "/eos/s\t2\t-",
      "/eos/x\t999999999999999\t-",
      "/eos/w\t0\t1",
      "/eos/y\t04096\t-",
    ])
    write_lines("sums", ["/eos//a\t-\tdead", "/eos/y\t4096\t7"])
    write_lines("paths", ["/eos/x", "/eos/z"])
    run = run_command("{arguments} --listing CERN=sums --listing CERN=paths")
    expect run.stdout.lines() == [
      "damaged\tCERN\t/eos/a\ta\tno surviving copy; size 21, expected 20; "
        + "checksum 0000dead, expected 0000beef",
      "damaged\tCERN\t/eos/s\tp\tno surviving copy; size 2, expected 1",
      "orphan\tCERN\t/eos/w\t-\tdeletion suggested; size 0",
      "orphan\tCERN\t/eos/x\t-\tdeletion suggested; size 999999999999999",
      "orphan\tCERN\t/eos/y\t-\tdeletion suggested; size 4096",
      "orphan\tCERN\t/eos/z\t-\tdeletion suggested",
    ]

    expect run.stderr.ends_with(" 0 in-transit; known orphan bytes: 1000000000004095\n")
    expect run.exit_code == 1
  })
}

fn catalog_only(path: Str) {
  rows: List<Text> = ["k\tCERN\troot://eos.example/{path}"]
  write_catalogs(rows, rows)
}

test "a folder of orphans takes one line, but only with the option" with scenarios {
  with_tool(() => {
    catalog_only("/eos/keep/k")
    write_lines("cern", [
      "/eos/old/b/y\t96\t-",
      "/eos/keep/k\t5\t-",
      "/eos/old/a\t3000\t-",
      "/eos/stray\t7\t-",
      "/eos/old/b/x\t1000\t-",
    ])
    expect run_grouped(arguments) == CommandResult {
      exit_code: 1,
      stdout: "orphan\tCERN\t/eos/old/\t-\tdeletion suggested; whole folder, 3 files; size 4096\n"
        + "orphan\tCERN\t/eos/stray\t-\tdeletion suggested; size 7\n",
      stderr: "CERN: 0 lost, 0 damaged, 4 orphan, 0 unmatched, 0 uninterpreted, 0 in-transit; "
        + "1 not compared; known orphan bytes: 4103\n",
    }

    expect run_command(arguments).stdout.lines() == [
      "orphan\tCERN\t/eos/old/a\t-\tdeletion suggested; size 3000",
      "orphan\tCERN\t/eos/old/b/x\t-\tdeletion suggested; size 1000",
      "orphan\tCERN\t/eos/old/b/y\t-\tdeletion suggested; size 96",
      "orphan\tCERN\t/eos/stray\t-\tdeletion suggested; size 7",
    ]
  })
}

test "--group-orphans takes no value, and finds nothing where there's no orphan" with scenarios {
  with_tool(() => {
    catalog_only("/eos/keep/k")
    write_lines("cern", ["/eos/keep/k"])
    expect run_grouped(arguments) == all_clear
    expect run_command("{arguments} --group-orphans{each(" ", "=")}yes").exit_code == 2
  })
}

test "a folder's line stands where its first file's would" with scenarios {
  with_tool(() => {
    catalog_only("/eos/d/k")
    names = [
      "d/k", "d/z", "d/old2/a", "d/old/a", "d/old/b", "d/old.log", "d/a", "p/q/r/a", "p/q/r/b",
    ]
    write_lines("cern", names.map(name => "/eos/{name}"))
    run = run_grouped(arguments)
    expect run.stdout.lines() == [
      "orphan\tCERN\t/eos/d/a\t-\tdeletion suggested",
      "orphan\tCERN\t/eos/d/old.log\t-\tdeletion suggested",
      "orphan\tCERN\t/eos/d/old/\t-\tdeletion suggested; whole folder, 2 files",
      "orphan\tCERN\t/eos/d/old2/a\t-\tdeletion suggested",
      "orphan\tCERN\t/eos/d/z\t-\tdeletion suggested",
      "orphan\tCERN\t/eos/p/\t-\tdeletion suggested; whole folder, 2 files",
    ]

    expect run.stderr.starts_with("CERN: 0 lost, 0 damaged, 8 orphan,")
    expect run.exit_code == 1
  })
}

test "a folder has a size only if each file has, and a path listed twice is one file"
    with scenarios {
  with_tool(() => {
    catalog_only("/eos/keep/k")
    write_lines("cern", [
      "/eos/keep/k\t5\t-",
      "/eos/part/a\t10\t-",
      "/eos/part/b\t-\t1f",
      "/eos/twice/a\t4\t-",
      "/eos/zero/a\t0\t-",
      "/eos/big/a\t999999999999999\t-",
      "/eos/big/b\t-\t-",
    ])
    write_lines("more", [
      "/eos/twice//a\t4\tff", "/eos/zero/b\t0\t-", "/eos/big/b\t999999999999999\t-",
    ])
    run = run_grouped("{arguments} --listing CERN=more")
    expect run.stdout.lines() == [
      "orphan\tCERN\t/eos/big/\t-\tdeletion suggested; whole folder, 2 files; size 1999999999999998",
      "orphan\tCERN\t/eos/part/\t-\tdeletion suggested; whole folder, 2 files",
      "orphan\tCERN\t/eos/twice/a\t-\tdeletion suggested; size 4",
      "orphan\tCERN\t/eos/zero/\t-\tdeletion suggested; whole folder, 2 files; size 0",
    ]

    expect run.stderr
      == "CERN: 0 lost, 0 damaged, 7 orphan, 0 unmatched, 0 uninterpreted, "
        + "0 in-transit; 1 not compared; known orphan bytes: 2000000000000012\n"
    expect run.exit_code == 1
  })
}

test "no folder that the rules name is grouped, nor one above it" with scenarios {
  rules = `
    {"CERN": {"rules": [
      {"prefix": "root://eos.example//eos/", "folder": "/eos"},
      {"prefix": "root://eos.example//raw/", "folder": "/eos/tape/raw"}
    ]}}
    `

  with_tool(() => {
    write_file("rules", rules)
    write_catalogs([], [])
    on_tape = ["x", "raw/x", "raw/y", "raw/old/a", "raw/old/b", "rawer/a", "rawer/b"]
    write_lines("cern", ["/eos/a", "/eos/b"] + on_tape.map(name => "/eos/tape/{name}"))
    run = run_grouped(allowing_empty)
    expect run.stdout.lines() == [
      "orphan\tCERN\t/eos/a\t-\tdeletion suggested",
      "orphan\tCERN\t/eos/b\t-\tdeletion suggested",
      "orphan\tCERN\t/eos/tape/raw/old/\t-\tdeletion suggested; whole folder, 2 files",
      "orphan\tCERN\t/eos/tape/raw/x\t-\tdeletion suggested",
      "orphan\tCERN\t/eos/tape/raw/y\t-\tdeletion suggested",
      "orphan\tCERN\t/eos/tape/rawer/\t-\tdeletion suggested; whole folder, 2 files",
      "orphan\tCERN\t/eos/tape/x\t-\tdeletion suggested",
    ]

    expect run.stderr.starts_with("CERN: 0 lost, 0 damaged, 9 orphan,")
    expect run.exit_code == 1
  })
}

test "a damaged copy's folder isn't grouped, and losses still come first" with scenarios {
  rows: List<Text> = [
    at_cern("m", ["9", "-"]),
    at_desy("m", ["9", "-"]),
    "k\tCERN\troot://eos.example//eos/run/k\t20\t-",
  ]
  with_tool(() => {
    write_catalogs(rows, rows)
    write_lines("cern", [
      "/eos/run/k\t10\t-", "/eos/run/a\t1\t-", "/eos/run/b\t2\t-", "/eos/old/a\t3\t-",
      "/eos/old/b\t4\t-",
    ])
    write_lines("desy", ["/pnfs/m", "/pnfs/old/a", "/pnfs/old/b", "/pnfs/old/c"])
    run = run_grouped("{arguments} --listing DESY=desy")
    expect run.stdout.lines() == [
      "damaged\tCERN\t/eos/run/k\tk\tno surviving copy; size 10, expected 20",
      "lost\tCERN\t/eos/m\tm\t1 surviving copy: DESY:/pnfs/m",
      "orphan\tCERN\t/eos/old/\t-\tdeletion suggested; whole folder, 2 files; size 7",
      "orphan\tCERN\t/eos/run/a\t-\tdeletion suggested; size 1",
      "orphan\tCERN\t/eos/run/b\t-\tdeletion suggested; size 2",
      "orphan\tDESY\t/pnfs/old/\t-\tdeletion suggested; whole folder, 3 files",
    ]

    expect run.stderr.contains("DESY: 0 lost, 0 damaged, 3 orphan,")
    expect run.exit_code == 1
  })
}

test "a file that arrived after the listing isn't deleted with its folder" with scenarios {
  with_tool(() => {
    write_file("after", "{row}new\tCERN\troot://eos.example//eos/run/new\n")
    write_lines("cern", ["/eos/a", "/eos/run/a", "/eos/run/b"])
    expect run_grouped(arguments).stdout.lines() == [
      "orphan\tCERN\t/eos/run/a\t-\tdeletion suggested",
      "orphan\tCERN\t/eos/run/b\t-\tdeletion suggested",
      "in-transit\tCERN\t/eos/run/new\tnew\tarriving, not in the listing",
    ]
  })
}

fn run_in(world: World, is_grouped: Bool = false) -> CommandResult {
  write_file("rules", world.rules())
  write_file("before", world.catalog(:before))
  write_file("after", world.catalog(:after))
  write_file("cern", world.listing("CERN"))
  write_file("ral", world.listing("RAL"))
  write_file("ppd", world.listing("PPD"))
  run_command(arguments_for(world) + if is_grouped { " --group-orphans" } else { "" })
}

fn arguments_for(world: World) -> Text {
  allowed = world.empty_sites().map(site => " --allow-empty {site}").join("")
  "{arguments} --listing RAL=ral --listing PPD=ppd{allowed}"
}

// The model doesn't say why an address is uninterpreted.
fn without_reason(line: Str) -> Text {
  if not line.starts_with("uninterpreted\t") { return line }
  (start, some(detail)) = line.cut_last('\t') else panic("a short line")
  "{start}\t{detail.cut(':').0}"
}

fn expect_the_models_report(world: World, is_grouped: Bool = false) {
  run = run_in(world, is_grouped)
  lines = run.stdout.lines()
  expect lines.map(without_reason).join("\n") == world.findings(is_grouped).join("\n")
  expect run.stderr == world.summary()
  expect run.exit_code == if lines.all(line => line.starts_with("in-transit\t")) { 0 } else { 1 }
}

test "the report matches the model" (generated: World) with scenarios {
  world = each(
    generated,
    generated.with_more_losses(),
    generated.with_more_damage(),
    generated.with_one_entry(),
  )
  with_tool(() => expect_the_models_report(world))
}

test "the grouped report matches the model" (generated: World) with scenarios {
  world = each(generated, generated.with_more_damage(), generated.with_one_entry())
  with_tool(() => expect_the_models_report(world, is_grouped: true))
}

// Each line begins with as many byte-order marks as its turn in the repeating pattern says.
fn marked(catalog: Str, pattern: [ByteOrderMarkCount], ending: Str) -> Text {
  var text = ""
  for index, line in catalog.lines() {
    text.add("{"\u{feff}".repeat(pattern[index % pattern.size])}{line}{ending}")
  }

  text
}

type ByteOrderMarkCount = Int where 0 <= it <= 3

test "byte-order marks at the start of a catalog's lines never change the report" (
  world: World,
  before: [ByteOrderMarkCount; 5],
  after: [ByteOrderMarkCount; 5],
) with scenarios {
  ending = each("\n", "\r\n")
  with_tool(() => {
    unmarked = run_in(world)
    write_file("before", marked(world.catalog(:before), before, ending))
    write_file("after", marked(world.catalog(:after) + "\n", after, ending))
    expect run_command(arguments_for(world)) == unmarked
  })
}

test "each way that a copy's values can agree or differ matches the model" with scenarios {
  all = Value.all.flat_map(size => Value.all.map(checksum => Values { size, checksum }))
  (before, after) = (each(all), each(all))
  with_tool(
    () => for listed in all {
      expect_the_models_report(World.of_values(before, listed, after))
    }
  )
}

test "no odd character makes one file pass for another" with scenarios {
  leaves = each(Leaves.all)
  style = each(Style.plain, :other_protocol, :decorated)
  files = Folder.all.map(folder => File { folder, is_second: true })
  with_tool(() => expect_the_models_report(World.of(files, style, leaves)))
}

test "each kind of garbled address puts the right sites in doubt" with scenarios {
  file = File { folder: each(Folder.eos, :pnfs, :ceph2), is_second: false }
  style = Style.garbled(each(Garbling.all), each(Filing.all))
  with_tool(() => expect_the_models_report(World.of([file], style, :plain)))
}

test "no file that a catalog means is suggested for deletion, however it's spelled" (
  generated: World,
) with scenarios {
  world = each(generated, generated.with_one_entry())
  with_tool(() => {
    stdout = run_in(world).stdout
    for entry in world.entries {
      expect not stdout.contains("orphan\t{entry.file.site()}\t{world.path(entry.file)}\t")
      expect not stdout.contains("orphan\t{entry.file.site()}\t{world.path(entry.file)}/")
    }
  })
}
