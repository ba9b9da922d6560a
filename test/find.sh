#!/bin/sh
# Runs the README's find command on stored names that would stop the report, and on their
# look-alikes. The listing has to be accepted, and to have just the ordinary files and their sizes.
set -eu
top=$(dirname "$0")/..
cp "$top/example/rules.json" .

# Each name is a format for printf. It's stored as a file, and as a folder with a file in it.
store() {
  for form; do
    name=$(printf "$form/")
    mkdir -p eos/files "eos/folders/$name"
    printf abc | tee "eos/files/${name%/}" > "eos/folders/${name}x"
  done
}

store a ' a' 'a b' '\303\251' '\303\205' '\342\200\223'
find eos -type f | sed 's|^|/|' > ordinary

# A blank is only odd at the end of the whole path.
store 'a '
echo '/eos/folders/a /x' >> ordinary
store 'a\n' 'a\nb' 'a\r' 'a\tb' '\033a' 'a\177' 'a\302\205' 'a\330\234' 'a\342\200\216' \
  'a\342\200\250' 'a\342\200\256b' 'a\342\201\251' 'a\t1\t2'

sed -n '/^    LC_ALL=C find/,/^$/p' "$top/README.md" | sed 's| /eos | eos |' > command
sh command | sed 's|^|/|' > listing

# With nothing cataloged, each path that was listed is an orphan.
touch before after
"$PROGRAM" --rules rules.json --before before --after after --listing CERN=listing \
  --allow-empty CERN > out 2> summary || test $? = 1
cut -f 3 out > reported
LC_ALL=C sort ordinary | diff - reported
test "$(cut -f 5 out | sort -u)" = 'deletion suggested; size 3'
