// How the lines of catalogs and listings are read, and which are refused.
import server/scenarios { CommandResult, run_command, write_file }
import ../grid { at_cern }
import ../main { all_clear, allowing_empty, arguments, refusal, row, run_with, with_tool }

table OddChar | text: Str {
  cr          | "\r"
  lf          | "\n"
  tab         | "\t"
  blank       | " "
  nul         | "\x00"
  bom         | "\u{feff}"
  letter      | "a"
}

test "a site's listing may be in several files" with scenarios {
  with_tool(() => {
    write_file("more", "")
    expect run_command("{allowing_empty} --listing CERN=more") == all_clear
    write_file("more", "/eos/a\n")
    expect run_command("{arguments} --listing CERN=more") == all_clear
  })
}

test "a byte-order mark, CR LF, empty lines and repeats change nothing" with scenarios {
  with_tool(() => {
    write_file("before", "\u{feff}{row.replace("\n", "\r\n")}\r\n")
    write_file("cern", "\n/eos/a\r\n/eos//a\r\n")
    expect run_command(arguments) == all_clear
  })
}

test "a byte-order mark, CR LF and empty lines don't hide damage" with scenarios {
  (a, b) = (at_cern("a", ["20", "-"]), at_cern("b", ["5", "-"]))
  with_tool(() => {
    write_file("before", "\u{feff}{a}\r\n\r\n{b}\r\n")
    write_file("after", "{a}\r\n\n{b}\n\n")
    expect run_with("cern", "\u{feff}\r\n/eos/a\t20\t-\r\n/eos/b\t4\t-\r\n") == CommandResult {
      exit_code: 1,
      stdout: "damaged\tCERN\t/eos/b\tb\tno surviving copy; size 4, expected 5\n",
      stderr: "CERN: 0 lost, 1 damaged, 0 orphan, 0 unmatched, 0 uninterpreted, 0 in-transit\n",
    }
  })
}

test "rows on both sides of a batch's end are read" with scenarios {
  count = each(4095, 4096, 4097)
  with_tool(() => {
    rows = List.filled_by(count, i => "f{i}\tCERN\troot://eos.example//eos/{i}\n").join("")
    write_file("before", rows)
    write_file("after", rows)
    write_file("cern", List.filled_by(count, i => "/eos/{i}\n").join(""))
    expect run_command(arguments)
      == CommandResult { stderr: all_clear.stderr.replace("1 not", "{count} not") }
  })
}

test "a line is read as it is, with no comments and no trimming" with scenarios {
  name = each("#a", " a", " \u{feff}a", "a\u{feff}")
  with_tool(() => {
    rows = "{row}{name}\tCERN\troot://eos.example//eos/b\n"
    write_file("before", rows)
    expect run_with("after", rows).stdout == "lost\tCERN\t/eos/b\t{name}\tno surviving copy\n"
    expect run_with("cern", "/eos/a \n") == refusal("cern: line 1: the path ends with a blank")
  })
}

test "the byte-order marks of joined catalog parts don't hide a loss" with scenarios {
  mark = "\u{feff}"
  x = "x\tCERN\troot://eos.example//eos/x\n"
  y = "y\tCERN\troot://eos.example//eos/y\n"
  spare = "y\tDESY\troot://desy.example//store/y\n"
  with_tool(() => {
    write_file("before", "{mark}{row}{mark}{x}{y}{mark}{spare}")
    write_file("after", "{mark}{mark}{row}{x}{y}{mark}\n{mark}{mark}{spare}")
    run = run_with("desy", "/pnfs/y\n", "{arguments} --listing DESY=desy")
    expect run.stdout.lines() == [
      "lost\tCERN\t/eos/x\tx\tno surviving copy",
      "lost\tCERN\t/eos/y\ty\t1 surviving copy: DESY:/pnfs/y",
    ]

    expect run.stderr.starts_with(
      "CERN: 2 lost, 0 damaged, 0 orphan, 0 unmatched, 0 uninterpreted, 0 in-transit"
    )
    expect run.exit_code == 1
  })
}

test "a listing has at most one byte-order mark, and a mark isn't a whole line" with scenarios {
  why = "the path doesn't begin with a slash"
  with_tool(() => {
    expect run_with("after", "{row}\u{feff}")
      == refusal("after: line 2: it has no line ending, so the file may be cut short")
    expect run_with("cern", "\u{feff}\u{feff}/eos/a\n") == refusal("cern: line 1: {why}")
    expect run_with("cern", each("", "\u{feff}") + "/eos/a\n\u{feff}/eos/b\n")
      == refusal("cern: line 2: {why}")
  })
}

test "a garbled catalog gives no report at all" with scenarios {
  name = each("before", "after")
  with_tool(() => {
    expect run_with(name, "{row}b CERN x\n")
      == refusal("{name}: line 2: expected a name, a site and an address, with tabs between")
    expect run_with(name, row.trim_end())
      == refusal("{name}: line 1: it has no line ending, so the file may be cut short")
    expect run_with(name, row + at_cern("b"))
      == refusal("{name}: line 2: it has no line ending, so the file may be cut short")
    expect run_with(name, [0xff, '\n']) == refusal("{name}: line 1: it isn't UTF-8")
  })
}

test "a listing that can't be trusted gives no report at all" with scenarios {
  with_tool(() => {
    expect run_with("cern", "/eos/a\n/mnt/eos/b\n")
      == refusal("cern: line 2: the path isn't below any folder in the rules for CERN")
    expect run_with("cern", "/eos/run1\n/eos/run1/a\n")
      == refusal("the listing for CERN has a folder in it: /eos/run1")
    expect run_with("cern", "/eos/a\n/eos/")
      == refusal("cern: line 2: it has no line ending, so the file may be cut short")
  })
}

test "a listing's values are on every line or none, and are well formed" with scenarios {
  with_tool(() => {
    expect run_with("cern", each("/eos/a\t20\t1\n/eos/b\n", "/eos/a\n/eos/b\t-\t-\n"))
      == refusal("cern: line 2: only some lines have a size and a checksum")
    expect run_with("cern", "/eos/a\t1k\t1\n")
      == refusal("cern: line 1: the size isn't 1 to 15 decimal digits, or -")
    expect run_with("cern", "/eos/a\t20\n") == refusal(
      "cern: line 1: the path has a control character, "
        + "or isn't followed by just a size and a checksum"
    )

    expect run_with("cern", "\u{feff}\r\n/eos/a\t20\t-\r\n/eos//a\t020\tff\r\n") == all_clear
  })
}

test "a site's listings can't disagree about one path" with scenarios {
  why = "/eos/a is already listed with another size or checksum"
  with_tool(() => {
    expect run_with("cern", "/eos/a\t20\t1\n/eos/a\t-\t-\n/eos//a\t21\t1\n")
      == refusal("cern: line 3: {why}")
    write_file("more", "/eos/a\t-\t2\n")
    expect run_with("cern", "/eos/a\t20\t1\n", "{arguments} --listing CERN=more")
      == refusal("more: line 1: {why}")
  })
}

test "a catalog's values are on every row or none, and are well formed" with scenarios {
  name = each("before", "after")
  sized = "a\tCERN\troot://eos.example//eos/a\t20\t1\n"
  with_tool(() => {
    expect run_with(name, each("{sized}\n{row}", "{row}\n{sized}"))
      == refusal("{name}: line 3: only some lines have a size and a checksum")
    expect run_with(name, "{sized}b\tCERN\troot://eos.example//eos/b?x=1\t20\t123456789\n")
      == refusal("{name}: line 2: the checksum isn't 1 to 8 hexadecimal digits, or -")
    expect run_with(name, "\u{feff}\n{sized}\n{sized}".replace("\n", "\r\n")) == all_clear
  })
}

test "a catalog can't disagree about one copy, even across batches or at an unlisted site"
    with scenarios {
  name = each("before", "after")
  gap = each(0, 4096)
  why = "another size or checksum"
  first = "f\tCERN\troot://eos.example//eos/f\t20\t1\n"
  others = "x\tDESY\troot://desy.example//store/x\t-\t1\n"
  second = "f\tCERN\tdavs://eos.example:8444/dav/f\t21\t1\n"
  with_tool(() => {
    expect run_with(name, "{first}{others.repeat(gap)}{second}{others.repeat(gap)}")
      == refusal("{name}: line {gap + 2}: an earlier row for this file gives /eos/f {why}")
    expect run_with(name, "{first}{others}{others.replace("\t1", "\t2")}")
      == refusal("{name}: line 3: an earlier row for this file gives /pnfs/x {why}")
  })
}

test "a name that ends in a line break doesn't hide a loss" with scenarios {
  with_tool(() => {
    write_file("after", "{row}b\tCERN\troot://eos.example//eos/b\n")
    expect run_with("cern", "/eos/a\r\n/eos/b\n")
      == refusal("cern: line 2: only some lines end in CR LF, so a name may end in a CR")
    expect run_with("cern", "/eos/a\n\n/eos/b\n")
      == refusal("cern: line 2: it's empty, so the name above it may end in a line break")
  })
}

test "a listing is refused, or read as just the files that were printed" (chars: List<OddChar>)
    with scenarios {
  tail = chars.first_items(each(1..=3)).map(char => char.text).join("")
  ending = each("\n", "\r\n")
  (odd, plain) = ("/eos/a{tail}{ending}", "/eos/b{ending}")
  with_tool(() => {
    write_file("before", "")
    write_file("after", "")
    run = run_with("cern", each(odd + plain, plain + odd), allowing_empty)
    if tail.ends_with(" ") or tail.bytes.any(byte => byte < ' ') {
      expect run.exit_code == 2 and run.stdout.is_empty()
    } else {
      expect run.stdout.lines().map(line => line.split('\t').list()[2])
        == ["/eos/a{tail}", "/eos/b"]
    }
  })
}

test "a garbled byte in any input doesn't crash the program" (position: u16, byte: u8)
    with scenarios {
  (name, valid) = each(
    ("rules", grid.rules_json),
    ("before", row),
    ("before", row.replace("\n", "\t999999999999999\tffffffff\n")),
    ("cern", "/eos/a\n"),
    ("cern", "/eos/a\t999999999999999\tffffffff\n"),
  )
  var contents = copy valid.bytes
  contents[Int(position) % contents.size] = byte
  with_tool(() => {
    run = run_with(name, contents)
    expect run.exit_code is 0 | 1 or (run.exit_code == 2 and run.stdout.is_empty())
  })
}
