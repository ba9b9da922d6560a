// An input that has nothing for a listed site is refused, unless that's allowed.
import server/scenarios { CommandResult, run_command, write_file }
import ../main {
  all_clear, allowing_empty, arguments, nothing_for, refusal, row, run_with, with_tool,
}

const desy_row = "x\tDESY\troot://desy.example//store/x\n"

// What a catalog has for CERN. Only a row's site field counts, and not its address.
table Rows      | text: Str                              | has_site: Bool {
  mapped        | "a\tCERN\troot://eos.example//eos/a\n" | true
  uninterpreted | "a\tCERN\tn/a\n"                       | true
  misfiled      | "a\tRAL\troot://eos.example//eos/a\n"  | false
  unknown_site  | "a\tcern\tn/a\n"                       | false
  empty_lines   | "\u{feff}\n\r\n"                       | false
  nothing       | ""                                     | false
}

table Paths   | text: Str        | has_path: Bool {
  one         | "/eos/a\n"       | true
  empty_lines | "\u{feff}\n\r\n" | false
  nothing     | ""               | false
}

test "two failed dumps don't make every file an orphan" with scenarios {
  with_tool(() => {
    write_file("before", "")
    expect run_with("after", "") == nothing_for("CERN", "before", "row")
  })
}

test "a catalog with no row for a listed site doesn't hide its losses" with scenarios {
  with_tool(() => {
    write_file("before", "{row}b\tCERN\troot://eos.example//eos/b\n{desy_row}")
    expect run_with("after", desy_row) == nothing_for("CERN", "after", "row")
  })
}

test "an empty listing doesn't make files lost, even beside a full one" with scenarios {
  with_tool(() => {
    write_file("tape", "")
    expect run_command("{arguments} --listing CERN=tape") == nothing_for("CERN", "tape", "path")
    expect run_with("cern", "") == nothing_for("CERN", "cern", "path")
  })
}

test "an empty listing that's allowed means that everything is lost" with scenarios {
  with_tool(() => {
    write_file("cern", "")
    expect run_command(allowing_empty).stdout == "lost\tCERN\t/eos/a\ta\tno surviving copy\n"
  })
}

test "a new site can be allowed, beside one whose only address is uninterpreted" with scenarios {
  address = "root://desy.example/store/x"
  why = "none of its site's rules covers it"
  with_tool(() => {
    write_file("before", "x\tDESY\t{address}\n")
    write_file("after", "{row}x\tDESY\t{address}\n")
    write_file("cern", "/eos/a\n/eos/old\n")
    run = run_with("desy", "/pnfs/x\n", "{allowing_empty} --listing DESY=desy")
    expect run.exit_code == 1
    expect run.stdout.lines() == [
      "orphan\tCERN\t/eos/old\t-\tdeletion suggested",
      "unmatched\tDESY\t/pnfs/x\t-\tkeep: an uninterpreted address may name it",
      "uninterpreted\tDESY\t{address}\tx\tbefore, line 1: {why}",
      "uninterpreted\tDESY\t{address}\tx\tafter, line 2: {why}",
      "in-transit\tCERN\t/eos/a\ta\tarriving, in the listing",
    ]
  })
}

test "allowing one site to be empty doesn't allow another" with scenarios {
  with_tool(() => {
    write_file("before", "")
    write_file("after", row + desy_row)
    expect run_with("desy", "/pnfs/x\n", "{allowing_empty} --listing DESY=desy")
      == nothing_for("DESY", "before", "row")
  })
}

test "--allow-empty can be repeated, and has to name a listed site" with scenarios {
  site = each("DESY", "FNAL", "cern")
  with_tool(() => {
    expect run_command("{allowing_empty} --allow-empty CERN") == all_clear
    expect run_command("{allowing_empty} --allow-empty {site}")
      == refusal("--allow-empty names {site}, which has no --listing")
  })
}

test "a site is checked only if each input has something for it, or it's allowed to be empty" (
  before: Rows,
  after: Rows,
  disk: Paths,
  tape: Paths,
) with scenarios {
  // Each input falls short alone, and then with the others.
  inputs = each(
    (before, Rows.mapped, Paths.one, Paths.one),
    (Rows.mapped, after, Paths.one, Paths.one),
    (Rows.mapped, Rows.mapped, disk, Paths.one),
    (Rows.mapped, Rows.mapped, Paths.one, tape),
    (before, after, disk, tape),
  )

  files: [(Str, Str, Str, Bool); 4] = [
    ("before", "row", inputs.0.text, inputs.0.has_site),
    ("after", "row", inputs.1.text, inputs.1.has_site),
    ("cern", "path", inputs.2.text, inputs.2.has_path),
    ("tape", "path", inputs.3.text, inputs.3.has_path),
  ]

  with_tool(() => {
    var refusals = List<CommandResult>()
    for (file, what, text, is_enough) in files {
      write_file(file, text)
      if not is_enough { refusals.push(nothing_for("CERN", file, what)) }
    }

    write_file("ral", "")
    command = "{arguments} --listing RAL=ral --listing CERN=tape --allow-empty RAL"
    allowed = run_command("{command} --allow-empty CERN")
    expect allowed.exit_code is 0 | 1
    run = run_command(command)
    expect if refusals.is_empty() { run == allowed } else { refusals.has(run) }
  })
}
