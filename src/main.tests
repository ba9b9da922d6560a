// Runs the real main, and the real Python, on a simulated machine. The tests in command/ share
// these helpers, and have a file for each subject.
import server/scenarios { CommandResult, run_command, start_command, write_file }
import ./grid

pub const arguments = "--rules rules --before before --listing CERN=cern --after after"
pub const allowing_empty = arguments + " --allow-empty CERN"
pub const row = "a\tCERN\troot://eos.example//eos/a\n"

pub const all_clear = CommandResult {
  stderr: "CERN: 0 lost, 0 damaged, 0 orphan, 0 unmatched, 0 uninterpreted, 0 in-transit; "
    + "1 not compared\n",
}

// The machine starts with one file, which is in both catalogs and on storage.
pub fn with_tool(scene: fn()) {
  files: [(Str, [u8]); 4] = [
    ("rules", grid.rules_json),
    ("before", row),
    ("cern", "/eos/a\n"),
    ("after", row),
  ]
  scenarios.run(main, autostart: false, files: files, scene)
}

pub fn refusal(message: Str) -> CommandResult {
  CommandResult { exit_code: 2, stderr: "rollcall: {message}\n" }
}

pub fn run_with(name: Str, contents: [u8], command: Str = arguments) -> CommandResult {
  write_file(name, contents)
  run_command(command)
}

pub fn nothing_for(site: Str, file: Str, what: Str) -> CommandResult {
  refusal(
    "{file}: it has no {what} for {site}. "
      + "If that site really is new, retired or wiped, give --allow-empty {site}"
  )
}

// Each listing is written as SITE=FILE.
pub fn run_listings(listings: [Text], may_be_empty: [Text] = []) -> CommandResult {
  options =
    listings.map(each => "--listing {each}") + may_be_empty.map(site => "--allow-empty {site}")
  run_command("--rules rules --before before --after after {options.join(" ")}")
}

pub fn write_lines(name: Str, lines: [Text]) {
  write_file(name, lines.map(line => "{line}\n").join(""))
}

pub fn write_catalogs(before: [Text], after: [Text]) {
  write_lines("before", before)
  write_lines("after", after)
}

// Runs the command with --group-orphans, which may change neither the summary nor the exit code.
pub fn run_grouped(command: Str) -> CommandResult {
  run = run_command("{command} --group-orphans")
  expect CommandResult { ..run_command(command), stdout: run.stdout } == run
  run
}

test "storage that matches the catalog gives no findings" with scenarios {
  with_tool(() => { expect run_command(arguments) == all_clear })
}

test "a loss and an orphan are reported" with scenarios {
  with_tool(() => {
    write_file("cern", "/eos/b\n")
    expect run_command(arguments) == CommandResult {
      exit_code: 1,
      stdout: "lost\tCERN\t/eos/a\ta\tno surviving copy\norphan\tCERN\t/eos/b\t-\tdeletion suggested\n",
      stderr: "CERN: 1 lost, 0 damaged, 1 orphan, 0 unmatched, 0 uninterpreted, 0 in-transit\n",
    }
  })
}

test "a reader that goes away ends the tool with 141" with scenarios {
  with_tool(() => {
    write_file("cern", "/eos/b\n")
    process = start_command(arguments)
    process.close_output()
    expect process.wait_for_exit(1m) == 141
  })
}
