// A listing that gives a folder as a file is refused.
import server/scenarios { write_file }
import ../main { refusal, row, run_with, with_tool }

test "a folder that the listing didn't enter isn't suggested for deletion" with scenarios {
  name = each("before", "after")
  with_tool(() => {
    write_file(name, "{row}b\tCERN\troot://eos.example//eos/run1/raw/b\n")
    expect run_with("cern", "/eos/a\n/eos/run1\n")
      == refusal("the listing for CERN has a folder in it: /eos/run1")
  })
}

test "a listing's folder is refused even if it's cataloged, or inside one that is" with scenarios {
  with_tool(() => {
    expect run_with("cern", "/eos/a\n/eos/a/b\n")
      == refusal("the listing for CERN has a folder in it: /eos/a")
    write_file("after", "{row}c\tCERN\troot://eos.example//eos/a/b/c\n")
    expect run_with("cern", "/eos/a/b\n")
      == refusal("the listing for CERN has a folder in it: /eos/a/b")
  })
}

test "a path below a cataloged file is simply lost" with scenarios {
  rows = "{row}b\tCERN\troot://eos.example//eos/a/b\n"
  with_tool(() => {
    write_file("before", rows)
    expect run_with("after", rows).stdout == "lost\tCERN\t/eos/a/b\tb\tno surviving copy\n"
  })
}
