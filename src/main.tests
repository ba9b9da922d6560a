// Runs the real main, and the real Python, on a simulated machine. The tests in command/ share
// these helpers, and have a file for each subject.
import server/scenarios { CommandResult, run_command, start_command, write_file }
import ./grid { at_cern }

pub const arguments = "--rules rules --before before --listing CERN=cern --after after"
pub const allowing_empty = arguments + " --allow-empty CERN"
pub const row = "a\tCERN\troot://eos.example//eos/a\n"

pub const all_clear = CommandResult {
  stderr: "CERN: 0 lost, 0 damaged, 0 orphan, 0 unmatched, 0 uninterpreted, 0 in-transit; "
    + "1 not compared\n",
}

// The machine starts with one file, which is in both catalogs and on storage.
pub fn with_tool(scene: fn()) {
  files: [(Str, [u8]); 4] = [
    ("rules", grid.rules_json),
    ("before", row),
    ("cern", "/eos/a\n"),
    ("after", row),
  ]
  scenarios.run(main, autostart: false, files: files, scene)
}

pub fn refusal(message: Str) -> CommandResult {
  CommandResult { exit_code: 2, stderr: "rollcall: {message}\n" }
}

pub fn run_with(name: Str, contents: [u8], command: Str = arguments) -> CommandResult {
  write_file(name, contents)
  run_command(command)
}

pub fn nothing_for(site: Str, file: Str, what: Str) -> CommandResult {
  refusal(
    "{file}: it has no {what} for {site}. "
      + "If that site really is new, retired or wiped, give --allow-empty {site}"
  )
}

// Each listing is written as SITE=FILE.
pub fn run_listings(listings: [Text], may_be_empty: [Text] = []) -> CommandResult {
  options =
    listings.map(each => "--listing {each}") + may_be_empty.map(site => "--allow-empty {site}")
  run_command("--rules rules --before before --after after {options.join(" ")}")
}

pub fn write_lines(name: Str, lines: [Text]) {
  write_file(name, lines.map(line => "{line}\n").join(""))
}

pub fn write_catalogs(before: [Text], after: [Text]) {
  write_lines("before", before)
  write_lines("after", after)
}

// Runs the command with --group-orphans, which may change neither the summary nor the exit code.
pub fn run_grouped(command: Str) -> CommandResult {
  run = run_command("{command} --group-orphans")
  expect CommandResult { ..run_command(command), stdout: run.stdout } == run
  run
}

test "storage that matches the catalog gives no findings" with scenarios {
  with_tool(() => { expect run_command(arguments) == all_clear })
}

test "a loss and an orphan are reported" with scenarios {
  with_tool(() => {
    write_file("cern", "/eos/b\n")
    expect run_command(arguments) == CommandResult {
      exit_code: 1,
      stdout: "lost\tCERN\t/eos/a\ta\tno surviving copy\norphan\tCERN\t/eos/b\t-\tdeletion suggested\n",
      stderr: "CERN: 1 lost, 0 damaged, 1 orphan, 0 unmatched, 0 uninterpreted, 0 in-transit\n",
    }
  })
}

test "a copy is the same under any of its addresses, while a listed path is literal"
    with scenarios {
  with_tool(() => {
    write_lines("before", [
      "f\tCERN\tROOT://EOS.example.:1094//eos//run/a b?svcClass=t0",
      "f\tDESY\tsrm://dcache.example:8443/srm/managerv2?SFN=/pnfs/run/f",
    ])
    write_lines("after", [
      "f\tCERN\tdavs://eos.example:8444/dav/run/a%20b",
      "f\tCERN\troot://eos.example//eos/run/a b",
      "f\tDESY\troot://dcache.example//store/run/f",
      "f\tDESY\tsrm://dcache.example/pnfs/run//f",
    ])
    write_lines("cern", ["/eos/run/a%20b"])
    run = run_with("desy", "/pnfs/run/f\n", "{arguments} --listing DESY=desy")
    expect run.stdout.lines() == [
      "lost\tCERN\t/eos/run/a b\tf\t1 surviving copy: DESY:/pnfs/run/f",
      "orphan\tCERN\t/eos/run/a%20b\t-\tdeletion suggested",
    ]

    expect run.stderr.lines()[0]
      == "CERN: 1 lost, 0 damaged, 1 orphan, 0 unmatched, 0 uninterpreted, 0 in-transit"
    expect run.exit_code == 1
  })
}

test "losses are ranked by what's left, which may be an arriving copy but not a leaving one"
    with scenarios {
  rows = ["a", "b", "c", "d"].map(name => at_cern(name)) + ["b\tDESY\tsrm://dcache.example/pnfs/b"]
  with_tool(() => {
    write_catalogs(
      rows + ["d\tCERN\troot://eos.example//eos/spare/d"],
      rows + ["a\tCERN\troot://eos.example//eos/spare/a", "c\tDESY\ts3://dcache.example/c"],
    )
    run = run_with("cern", "/eos/spare/a\n/eos/spare/d\n")
    expect run.stdout.lines() == [
      "lost\tCERN\t/eos/d\td\tno surviving copy",
      "lost\tCERN\t/eos/c\tc\tno copy seen; it also has an uninterpreted address",
      "lost\tCERN\t/eos/b\tb\tno copy seen; 1 unchecked copy: DESY:/pnfs/b",
      "lost\tCERN\t/eos/a\ta\t1 surviving copy: CERN:/eos/spare/a",
      "uninterpreted\tDESY\ts3://dcache.example/c\tc\tafter, line 7: its protocol is unknown",
      "in-transit\tCERN\t/eos/spare/a\ta\tarriving, in the listing",
      "in-transit\tCERN\t/eos/spare/d\td\tleaving, in the listing",
    ]

    expect run.stderr
      == "CERN: 4 lost, 0 damaged, 0 orphan, 0 unmatched, 0 uninterpreted, 2 in-transit\n"
    expect run.exit_code == 1
  })
}

test "a reader that goes away ends the tool with 141" with scenarios {
  with_tool(() => {
    write_file("cern", "/eos/b\n")
    process = start_command(arguments)
    process.close_output()
    expect process.wait_for_exit(1m) == 141
  })
}
