#!/bin/sh
# Runs the built program on catalogs that spell each address differently, and checks its totals.
# FILES sets how many logical files there are, in thousands. Each has a copy at two sites.
set -eu
cp "$(dirname "$0")/../example/rules.json" .
thousands=${FILES:-100}

# Of each thousand files, CERN loses two and DESY loses one of those. CERN also has an orphan, and
# one file arrives there.
awk -v count="${thousands}000" 'BEGIN {
  OFS = "\t"
  for (i = 0; i < count; i++) {
    kind = i % 1000
    name = sprintf("mc23:AOD.%09d.pool.root", i)
    path = sprintf("mc23/%02x/%02x/AOD.%09d.pool.root", i % 251, i % 241, i)
    if (kind != 3) print name, "CERN", "root://eos.example:1094//eos/" path > "before"
    print name, "DESY", "srm://dcache.example:8443/srm/managerv2?SFN=/pnfs/" path > "before"
    print name, "CERN", "davs://eos.example:8444/dav/" path > "after"
    print name, "DESY", "root://dcache.example//store/" path > "after"
    if (kind > 1) print "/eos/" path > "cern"
    if (kind == 2) print "/eos/" path ".part" > "cern"
    if (kind != 1) print "/pnfs/" path > "desy"
  }
}'

run() {
  code=0
  "$PROGRAM" --rules rules.json --before before --listing CERN=cern --listing DESY=desy \
    --after after "$@" > out 2> summary || code=$?
  test "$code" = 1
}

run
twice=$((2 * thousands))
diff - summary <<END
CERN: $twice lost, 0 damaged, $thousands orphan, 0 unmatched, 0 uninterpreted, $thousands in-transit; \
$((997 * thousands)) not compared
DESY: $thousands lost, 0 damaged, 0 orphan, 0 unmatched, 0 uninterpreted, 0 in-transit; \
$((999 * thousands)) not compared
END

test "$(head -n "$twice" out | grep -c 'no surviving copy')" = "$twice"
test "$(grep -c '1 surviving copy' out)" = "$thousands"

# Now every line has values, and DESY has truncated each copy that survived.
for input in before after cern desy; do
  awk '{ print $0 "\t" ($0 ~ /^\/pnfs.*000\.pool/ ? "0" : "100000000000000") "\tc0ffee" }' \
    $input > sized
  mv sized $input
done

run
diff - summary <<END
CERN: $twice lost, 0 damaged, $thousands orphan, 0 unmatched, 0 uninterpreted, \
$thousands in-transit; known orphan bytes: ${thousands}00000000000000
DESY: $thousands lost, $thousands damaged, 0 orphan, 0 unmatched, 0 uninterpreted, 0 in-transit
END

test "$(head -n "$((2 * twice))" out | grep -c 'no surviving copy')" = "$((2 * twice))"

# A dataset was left behind at CERN. It takes one line, and the other lines stay as they were.
mv out ungrouped
sed 's|^/eos/|/eos/old/|; s|\t.*|\t3\t-|' cern > left
run --listing CERN=left --group-orphans
left=$((999 * thousands))
grep -qF " $((left + thousands)) orphan," summary
grep -vF /eos/old/ out | diff ungrouped -
test "$(grep -F /eos/old/ out | cut -f 3,5 | tr '\t' ' ')" \
  = "/eos/old/ deletion suggested; whole folder, $left files; size $((3 * left))"

# All of CERN's files were moved. The only orphans are those whose names aren't a lost copy's.
mv left cern
run --group-orphans
grep -qF "CERN: $left lost, 0 damaged, $twice orphan, $((997 * thousands)) unmatched," summary
