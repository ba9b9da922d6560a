#!/bin/sh
# Runs the built program, $PROGRAM, on the files in example/. It starts in an empty folder.
set -eu
cp "$(dirname "$0")"/../example/* .

# Runs the program with the example's options and any others, and checks its exit code.
expect_exit() {
  expected_code=$1
  shift
  code=0
  "$PROGRAM" --rules rules.json --before before.tsv --listing CERN=cern.txt \
    --listing DESY=desy.txt "$@" 2> err || code=$?
  if [ "$code" != "$expected_code" ]; then
    echo "expected exit code $expected_code, but got $code: $(cat err)" >&2
    exit 1
  fi
}

tr '|' '\t' > expected <<'END'
lost|CERN|/eos/run2.root|run2|no surviving copy
lost|CERN|/eos/run1.root|run1|1 surviving copy: DESY:/pnfs/run1.root
orphan|CERN|/eos/scratch.tmp|-|deletion suggested
unmatched|DESY|/pnfs/run3.root|-|keep: an uninterpreted address may name it
uninterpreted|DESY|root://dcache.example/store/run3.root|run3|before, line 5: none of its site's rules covers it
uninterpreted|DESY|root://dcache.example/store/run3.root|run3|after, line 5: none of its site's rules covers it
in-transit|CERN|/eos/run4.root|run4|arriving, in the listing
END

expect_exit 1 --after after.tsv > out
diff expected out

# Dumps are often compressed, and come through a pipe.
cat after.tsv | expect_exit 1 --after /dev/stdin > out
diff expected out

# The listing would drain this pipe, and leave an empty catalog.
cat cern.txt | expect_exit 2 --after /dev/stdin --listing CERN=/dev/stdin > out
test ! -s out

# Nor may any other two inputs share a pipe, under any of its names.
inputs='rules.json before.tsv cern.txt desy.txt after.tsv'
for first in $inputs; do
  for second in ${inputs#*"$first"}; do
    options=$(echo --rules rules.json --before before.tsv --listing CERN=cern.txt \
      --listing DESY=desy.txt --after after.tsv | sed "s|$first|/dev/stdin|; s|$second|/dev/fd/0|")
    code=0
    cat "$first" | "$PROGRAM" $options > out 2> err || code=$?
    if [ "$code" != 2 ] || [ -s out ] || ! grep -qF 'are the same' err; then
      echo "one pipe for $first and $second wasn't refused: $(cat err)" >&2
      exit 1
    fi
  done
done

# Each may have its own, and two empty listings may be one device.
cat cern.txt | { cat after.tsv | expect_exit 1 --after /dev/stdin --listing CERN=/dev/fd/3 \
  --listing CERN=/dev/null --listing DESY=/dev/null --allow-empty CERN --allow-empty DESY \
  > out; } 3<&0
diff expected out

# A file that has a path can't be two sites' listing, under any of its names.
ln cern.txt hard
ln -s cern.txt soft
for name in hard soft /dev/stdin; do
  expect_exit 2 --after after.tsv --listing DESY=$name < cern.txt > out
  test ! -s out
  grep -qF 'CERN and DESY have the same listing' err
done

# A dump that failed leaves its pipe empty.
false | expect_exit 2 --after /dev/stdin > out
test ! -s out
grep -qF -e '--allow-empty' err

expect_exit 2 --after missing > out
test ! -s out
grep -qF 'no such file or folder' err

# A report that couldn't be written mustn't pass for a whole one.
if [ -w /dev/full ]; then
  expect_exit 3 --after after.tsv > /dev/full
  grep -qF 'the report is incomplete' err
fi
