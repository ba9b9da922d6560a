// What the command line accepts and refuses.
import server/scenarios { run_command, write_file }
import ../main { all_clear, arguments, refusal, run_with, with_tool }

test "a wrong command line or wrong rules are refused" with scenarios {
  with_tool(() => {
    expect run_command("{arguments} --listing FNAL=cern")
      == refusal("the rules have no site named FNAL")
    expect run_command("{arguments} --listing RAL=ral") == refusal("ral: no such file or folder")
    expect run_command(arguments.replace("after after", "after ./before"))
      == refusal("--before and --after are the same file")
    expect run_command("--rules rules --before before --after after").exit_code == 2
    expect run_command("--help").stdout.contains("--listing SITE=FILE")
    expect run_with("rules", `{"CERN": {"rules": [{"prefix": "eos", "folder": "/"}]}}`)
      == refusal("rules: CERN: the prefix eos: it isn't a plain protocol://host:port/path?query")
  })
}

test "a catalog in two parts doesn't get its first part's files deleted" with scenarios {
  atlas = "x\tCERN\troot://eos.example//eos/atlas/x\ny\tCERN\troot://eos.example//eos/atlas/y\n"
  with_tool(() => {
    write_file("atlas0", atlas)
    write_file("atlas1", atlas)
    write_file("cern", "/eos/a\n/eos/atlas/x\n/eos/atlas/y\n")
    expect run_command("--before atlas0 --after atlas1 {arguments} --group-orphans")
      == refusal("--before is given more than once")
  })
}

test "an option for one file can't be repeated, however it's written" with scenarios {
  name = each("rules", "before", "after")
  again = "--{name}{each(" ", "=")}{each(name, "missing")}"
  with_tool(() => {
    expect run_command(each("{again} {arguments}", "{arguments} {again}"))
      == refusal("--{name} is given more than once")
  })
}

test "the other options can be repeated" with scenarios {
  option = each("--listing CERN=cern", "--allow-empty CERN", "--group-orphans")
  with_tool(() => {
    expect run_command("{arguments} {option} {option}") == all_clear
  })
}
