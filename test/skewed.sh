#!/bin/sh
# Runs the built program on catalogs whose rows pile up on one stored file or one name. Each run
# takes seconds, and would take many minutes if each row were compared with all the others.
set -eu
cp "$(dirname "$0")/../example/rules.json" .
count=400000

# Prints `count` lines of this form, with each line's number in place of a %d.
rows() { awk -v count=$count -v form="$1" 'BEGIN { for (i = 0; i < count; i++) printf form, i }'; }

# Takes the two catalogs, the listing, the summary that they should give, and perhaps an option.
expect_summary() {
  timeout 60 "$PROGRAM" --rules rules.json --before "$1" --after "$2" --listing CERN="$3" \
    --allow-empty CERN ${5-} > out 2> summary || test $? = 1
  echo "CERN: $4" | diff - summary
}

# An archive holds many logical files.
rows 'log.%d\tCERN\troot://eos.example//eos/logs.zip\n' | tee members_again > members
echo /eos/logs.zip > archive
expect_summary members members_again archive \
  "0 lost, 0 damaged, 0 orphan, 0 unmatched, 0 uninterpreted, 0 in-transit; $count not compared"

# It's lost, or it's just arriving.
expect_summary members members_again /dev/null \
  "$count lost, 0 damaged, 0 orphan, 0 unmatched, 0 uninterpreted, 0 in-transit"
expect_summary /dev/null members archive \
  "0 lost, 0 damaged, 0 orphan, 0 unmatched, 0 uninterpreted, $count in-transit"

# It's damaged, or it's being rewritten.
rows 'log.%d\tCERN\troot://eos.example//eos/logs.zip\t20\t-\n' | tee sized_again > sized
printf '/eos/logs.zip\t10\t-\n' > truncated
expect_summary sized sized_again truncated \
  "0 lost, $count damaged, 0 orphan, 0 unmatched, 0 uninterpreted, 0 in-transit"
expect_summary members sized truncated \
  "0 lost, 0 damaged, 0 orphan, 0 unmatched, 0 uninterpreted, $count in-transit; $count not compared"

# One name has many copies, and storage has lost one of them.
rows 'set\tCERN\troot://eos.example//eos/%d\n' | tee copies_again > copies
rows '/eos/%d\n' | sed 1d > stored
rest=$((count - 1))
expect_summary copies copies_again stored \
  "1 lost, 0 damaged, 0 orphan, 0 unmatched, 0 uninterpreted, 0 in-transit; $rest not compared"

# Every file was moved, and they all have one file name.
rows '%d\n' | sed 's|.*|&\tCERN\troot://eos.example//eos/&/events|' | tee events_again > events
rows '/eos/new/%d/events\n' > moved
expect_summary events events_again moved \
  "$count lost, 0 damaged, 0 orphan, $count unmatched, 0 uninterpreted, 0 in-transit"

# One cataloged folder holds them all.
printf 'set\tCERN\troot://eos.example//eos/set\n' | tee folder_again > folder
rows '/eos/set/raw/%d/events\n' > dataset
expect_summary folder folder_again dataset \
  "1 lost, 0 damaged, 0 orphan, $count unmatched, 0 uninterpreted, 0 in-transit"

# One deep folder holds them all, and nothing is cataloged.
touch empty
rows "/eos/old$(printf '/d%.0s' $(seq 200))/%d\n" > deep
expect_summary /dev/null empty deep \
  "0 lost, 0 damaged, $count orphan, 0 unmatched, 0 uninterpreted, 0 in-transit" --group-orphans
test "$(cut -f 3 out)" = /eos/old/

# Each two have a folder of their own.
rows '/eos/%d/a\n' | sed 'p; s|a$|b|' | head -n $count > pairs
expect_summary /dev/null empty pairs \
  "0 lost, 0 damaged, $count orphan, 0 unmatched, 0 uninterpreted, 0 in-transit" --group-orphans
test "$(grep -c 'whole folder, 2 files$' out)" = $((count / 2))
