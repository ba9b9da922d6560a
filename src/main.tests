// Runs the real main, and the real Python, on a simulated machine. The tests in command/ share
// these helpers, and have a file for each subject.
import server/scenarios { CommandResult, run_command, start_command, write_file }
import ./grid
import ./model { File, Filing, Folder, Garbling, Leaves, Style, Value, Values, World }

pub const arguments = "--rules rules --before before --listing CERN=cern --after after"
pub const allowing_empty = arguments + " --allow-empty CERN"
pub const row = "a\tCERN\troot://eos.example//eos/a\n"

pub const all_clear = CommandResult {
  stderr: "CERN: 0 lost, 0 damaged, 0 orphan, 0 unmatched, 0 uninterpreted, 0 in-transit; "
    + "1 not compared\n",
}

// The machine starts with one file, which is in both catalogs and on storage.
pub fn with_tool(scene: fn()) {
  files: [(Str, [u8]); 4] = [
    ("rules", grid.rules_json),
    ("before", row),
    ("cern", "/eos/a\n"),
    ("after", row),
  ]
  scenarios.run(main, autostart: false, files: files, scene)
}

pub fn refusal(message: Str) -> CommandResult {
  CommandResult { exit_code: 2, stderr: "rollcall: {message}\n" }
}

pub fn run_with(name: Str, contents: [u8], command: Str = arguments) -> CommandResult {
  write_file(name, contents)
  run_command(command)
}

pub fn nothing_for(site: Str, file: Str, what: Str) -> CommandResult {
  refusal(
    "{file}: it has no {what} for {site}. "
      + "If that site really is new, retired or wiped, give --allow-empty {site}"
  )
}

// Each listing is written as SITE=FILE.
pub fn run_listings(listings: [Text], may_be_empty: [Text] = []) -> CommandResult {
  options =
    listings.map(each => "--listing {each}") + may_be_empty.map(site => "--allow-empty {site}")
  run_command("--rules rules --before before --after after {options.join(" ")}")
}

pub fn write_lines(name: Str, lines: [Text]) {
  write_file(name, lines.map(line => "{line}\n").join(""))
}

pub fn write_catalogs(before: [Text], after: [Text]) {
  write_lines("before", before)
  write_lines("after", after)
}

// Runs the command with --group-orphans, which may change neither the summary nor the exit code.
pub fn run_grouped(command: Str) -> CommandResult {
  run = run_command("{command} --group-orphans")
  expect CommandResult { ..run_command(command), stdout: run.stdout } == run
  run
}

test "storage that matches the catalog gives no findings" with scenarios {
  with_tool(() => { expect run_command(arguments) == all_clear })
}

test "a loss and an orphan are reported" with scenarios {
  with_tool(() => {
    write_file("cern", "/eos/b\n")
    expect run_command(arguments) == CommandResult {
      exit_code: 1,
      stdout: "lost\tCERN\t/eos/a\ta\tno surviving copy\norphan\tCERN\t/eos/b\t-\tdeletion suggested\n",
      stderr: "CERN: 1 lost, 0 damaged, 1 orphan, 0 unmatched, 0 uninterpreted, 0 in-transit\n",
    }
  })
}

test "a reader that goes away ends the tool with 141" with scenarios {
  with_tool(() => {
    write_file("cern", "/eos/b\n")
    process = start_command(arguments)
    process.close_output()
    expect process.wait_for_exit(1m) == 141
  })
}

fn run_in(world: World, is_grouped: Bool = false) -> CommandResult {
  write_file("rules", world.rules())
  write_file("before", world.catalog(:before))
  write_file("after", world.catalog(:after))
  write_file("cern", world.listing("CERN"))
  write_file("ral", world.listing("RAL"))
  write_file("ppd", world.listing("PPD"))
  run_command(arguments_for(world) + if is_grouped { " --group-orphans" } else { "" })
}

fn arguments_for(world: World) -> Text {
  allowed = world.empty_sites().map(site => " --allow-empty {site}").join("")
  "{arguments} --listing RAL=ral --listing PPD=ppd{allowed}"
}

// The model doesn't say why an address is uninterpreted.
fn without_reason(line: Str) -> Text {
  if not line.starts_with("uninterpreted\t") { return line }
  (start, some(detail)) = line.cut_last('\t') else panic("a short line")
  "{start}\t{detail.cut(':').0}"
}

fn expect_the_models_report(world: World, is_grouped: Bool = false) {
  run = run_in(world, is_grouped)
  lines = run.stdout.lines()
  expect lines.map(without_reason).join("\n") == world.findings(is_grouped).join("\n")
  expect run.stderr == world.summary()
  expect run.exit_code == if lines.all(line => line.starts_with("in-transit\t")) { 0 } else { 1 }
}

test "the report matches the model" (generated: World) with scenarios {
  world = each(
    generated,
    generated.with_more_losses(),
    generated.with_more_damage(),
    generated.with_one_entry(),
  )
  with_tool(() => expect_the_models_report(world))
}

test "the grouped report matches the model" (generated: World) with scenarios {
  world = each(generated, generated.with_more_damage(), generated.with_one_entry())
  with_tool(() => expect_the_models_report(world, is_grouped: true))
}

// Each line begins with as many byte-order marks as its turn in the repeating pattern says.
fn marked(catalog: Str, pattern: [ByteOrderMarkCount], ending: Str) -> Text {
  var text = ""
  for index, line in catalog.lines() {
    text.add("{"\u{feff}".repeat(pattern[index % pattern.size])}{line}{ending}")
  }

  text
}

type ByteOrderMarkCount = Int where 0 <= it <= 3

test "byte-order marks at the start of a catalog's lines never change the report" (
  world: World,
  before: [ByteOrderMarkCount; 5],
  after: [ByteOrderMarkCount; 5],
) with scenarios {
  ending = each("\n", "\r\n")
  with_tool(() => {
    unmarked = run_in(world)
    write_file("before", marked(world.catalog(:before), before, ending))
    write_file("after", marked(world.catalog(:after) + "\n", after, ending))
    expect run_command(arguments_for(world)) == unmarked
  })
}

test "each way that a copy's values can agree or differ matches the model" with scenarios {
  all = Value.all.flat_map(size => Value.all.map(checksum => Values { size, checksum }))
  (before, after) = (each(all), each(all))
  with_tool(
    () => for listed in all {
      expect_the_models_report(World.of_values(before, listed, after))
    }
  )
}

test "no odd character makes one file pass for another" with scenarios {
  leaves = each(Leaves.all)
  style = each(Style.plain, :other_protocol, :decorated)
  files = Folder.all.map(folder => File { folder, is_second: true })
  with_tool(() => expect_the_models_report(World.of(files, style, leaves)))
}

test "each kind of garbled address puts the right sites in doubt" with scenarios {
  file = File { folder: each(Folder.eos, :pnfs, :ceph2), is_second: false }
  style = Style.garbled(each(Garbling.all), each(Filing.all))
  with_tool(() => expect_the_models_report(World.of([file], style, :plain)))
}

test "no file that a catalog means is suggested for deletion, however it's spelled" (
  generated: World,
) with scenarios {
  world = each(generated, generated.with_one_entry())
  with_tool(() => {
    stdout = run_in(world).stdout
    for entry in world.entries {
      expect not stdout.contains("orphan\t{entry.file.site()}\t{world.path(entry.file)}\t")
      expect not stdout.contains("orphan\t{entry.file.site()}\t{world.path(entry.file)}/")
    }
  })
}
