// Runs the command on the model's grids, and compares the reports.
import server/scenarios { CommandResult, run_command, write_file }
import ../main { arguments, with_tool }
import ../model { File, Filing, Folder, Garbling, Leaves, Style, Value, Values, World }

fn run_in(world: World, is_grouped: Bool = false) -> CommandResult {
  write_file("rules", world.rules())
  write_file("before", world.catalog(:before))
  write_file("after", world.catalog(:after))
  write_file("cern", world.listing("CERN"))
  write_file("ral", world.listing("RAL"))
  write_file("ppd", world.listing("PPD"))
  run_command(arguments_for(world) + if is_grouped { " --group-orphans" } else { "" })
}

fn arguments_for(world: World) -> Text {
  allowed = world.empty_sites().map(site => " --allow-empty {site}").join("")
  "{arguments} --listing RAL=ral --listing PPD=ppd{allowed}"
}

// The model doesn't say why an address is uninterpreted.
fn without_reason(line: Str) -> Text {
  if not line.starts_with("uninterpreted\t") { return line }
  (start, some(detail)) = line.cut_last('\t') else panic("a short line")
  "{start}\t{detail.cut(':').0}"
}

fn expect_the_models_report(world: World, is_grouped: Bool = false) {
  run = run_in(world, is_grouped)
  lines = run.stdout.lines()
  expect lines.map(without_reason).join("\n") == world.findings(is_grouped).join("\n")
  expect run.stderr == world.summary()
  expect run.exit_code == if lines.all(line => line.starts_with("in-transit\t")) { 0 } else { 1 }
}

type ByteOrderMarkCount = Int where 0 <= it <= 3

// Each line begins with as many byte-order marks as its turn in the repeating pattern says.
fn marked(catalog: Str, pattern: [ByteOrderMarkCount], ending: Str) -> Text {
  var text = ""
  for index, line in catalog.lines() {
    text.add("{"\u{feff}".repeat(pattern[index % pattern.size])}{line}{ending}")
  }

  text
}

test "the report matches the model" (generated: World) with scenarios {
  world = each(
    generated,
    generated.with_more_losses(),
    generated.with_more_damage(),
    generated.with_one_entry(),
  )
  with_tool(() => expect_the_models_report(world))
}

test "the grouped report matches the model" (generated: World) with scenarios {
  world = each(generated, generated.with_more_damage(), generated.with_one_entry())
  with_tool(() => expect_the_models_report(world, is_grouped: true))
}

test "byte-order marks at the start of a catalog's lines never change the report" (
  world: World,
  before: [ByteOrderMarkCount; 5],
  after: [ByteOrderMarkCount; 5],
) with scenarios {
  ending = each("\n", "\r\n")
  with_tool(() => {
    unmarked = run_in(world)
    write_file("before", marked(world.catalog(:before), before, ending))
    write_file("after", marked(world.catalog(:after) + "\n", after, ending))
    expect run_command(arguments_for(world)) == unmarked
  })
}

test "each way that a copy's values can agree or differ matches the model" with scenarios {
  all = Value.all.flat_map(size => Value.all.map(checksum => Values { size, checksum }))
  (before, after) = (each(all), each(all))
  with_tool(
    () => for listed in all {
      expect_the_models_report(World.of_values(before, listed, after))
    }
  )
}

test "no odd character makes one file pass for another" with scenarios {
  leaves = each(Leaves.all)
  style = each(Style.plain, :other_protocol, :decorated)
  files = Folder.all.map(folder => File { folder, is_second: true })
  with_tool(() => expect_the_models_report(World.of(files, style, leaves)))
}

test "each kind of garbled address puts the right sites in doubt" with scenarios {
  file = File { folder: each(Folder.eos, :pnfs, :ceph2), is_second: false }
  style = Style.garbled(each(Garbling.all), each(Filing.all))
  with_tool(() => expect_the_models_report(World.of([file], style, :plain)))
}

test "no file that a catalog means is suggested for deletion, however it's spelled" (
  generated: World,
) with scenarios {
  world = each(generated, generated.with_one_entry())
  with_tool(() => {
    stdout = run_in(world).stdout
    for entry in world.entries {
      expect not stdout.contains("orphan\t{entry.file.site()}\t{world.path(entry.file)}\t")
      expect not stdout.contains("orphan\t{entry.file.site()}\t{world.path(entry.file)}/")
    }
  })
}
