#!/bin/sh
# Runs the README's example. Its inputs, its report and its summary have to be just as they're shown.
set -eu
top=$(dirname "$0")/..
mkdir example
cp "$top"/example/* example

# Prints the first indented block after the line that has these words.
shown_after() {
  awk -v words="$1" '
    index($0, words) { is_found = 1 }
    is_found && sub(/^    /, "") { print; is_in_block = 1; next }
    is_in_block { exit }
  ' "$top/README.md"
}

shown_after 'write the rules' | diff - example/rules.json
shown_after '1. Dump the catalog' | diff - example/before.tsv
shown_after '2. List the storage' | diff - example/cern.txt
shown_after "DESY's listing" | diff - example/desy.txt
shown_after '3. Dump the catalog again' | diff - example/after.tsv

shown_after '4. Run the command' | sed 's|\.\./out/rollcall|"$PROGRAM"|' > command
code=0
sh command > report 2> summary || code=$?
test "$code" = 1
shown_after 'prints this report' | diff - report
shown_after 'prints this summary' | diff - summary
