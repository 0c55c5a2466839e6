#!/bin/sh
# Tests the output and exit codes of the built program, $PROGRAM. It runs in an empty folder.
set -eu
example=$(dirname "$0")/../example

# Runs a command, saves what it prints in the files out and err, and checks its exit code.
expect_exit() {
  expected_code=$1
  shift
  code=0
  "$@" > out 2> err || code=$?
  if [ "$code" != "$expected_code" ]; then
    echo "$*: expected exit code $expected_code, but got $code: $(cat err)"
    exit 1
  fi
}

expect_text() {
  grep -qF -- "$2" "$1" || { echo "expected '$2' in $1, but got: $(cat "$1")"; exit 1; }
}

expect_exit 2 "$PROGRAM" archive missing
expect_text err 'no such file or folder'

expect_exit 0 "$PROGRAM" --help
expect_text out usage

# The example from README.md. A move keeps the folder itself, so it keeps its inode.
cp -r "$example/visits" visits
inode=$(stat -c %i visits/Multan/Alipur/cotton-02)
expect_exit 1 "$PROGRAM" --dry-run visits "$example/borders.geojson"
diff -r "$example/visits" visits
expect_exit 1 "$PROGRAM" visits "$example/borders.geojson"
expect_text out 'moved Multan/Alipur/cotton-02 -> Multan/Basti Nau/cotton-02'
expect_text visits/flagged.csv mango-03
expect_exit 1 "$PROGRAM" visits "$example/redrawn.geojson"
expect_text out 'Multan -> Vehari: 1 visit of 12.0000 acres'
test ! -e 'visits/Multan/Basti Nau'
test "$(stat -c %i 'visits/Vehari/Basti Nau/cotton-02')" = "$inode"

# README.md goes on to settle the flagged visit, which then follows its village.
cp -r visits settled
expect_exit 0 "$PROGRAM" --settle "$example/sheet.csv" settled "$example/redrawn.geojson"
expect_text out 'settled Multan/Alipur/mango-03 in Vehari/Basti Nau, checked by Asma'
expect_exit 0 "$PROGRAM" settled "$example/borders.geojson"
expect_text out 'mango-03 -> Multan/Basti Nau/mango-03 (checked by Asma)'
expect_exit 2 "$PROGRAM" --settle "$example/sheet.csv" settled "$example/redrawn.geojson"
expect_text err "row 2: Multan/Alipur/mango-03 wasn't found"

# A link in place of a ruling doesn't lead a save to another file.
cp -r visits planted
ln -s visit.json planted/Multan/Alipur/mango-03/ruling.json
expect_exit 3 "$PROGRAM" --settle "$example/sheet.csv" planted "$example/redrawn.geojson"
cmp visits/Multan/Alipur/mango-03/visit.json planted/Multan/Alipur/mango-03/visit.json

# The folder above an archive is refused, and nothing in it is touched.
mkdir -p above/Music
cp -r "$example/visits" above
ls -lR --full-time above > listing
expect_exit 2 "$PROGRAM" above "$example/borders.geojson"
expect_text err DISTRICT/VILLAGE/VISIT
test ! -s out
ls -lR --full-time above | diff listing -

# A name needn't be UTF-8, and a pipe in place of a visit's file doesn't hang the run.
odd=$(printf 'caf\351')
mkdir -p odd/D/a/pipe
mkfifo odd/D/a/pipe/visit.json
cp -r "$example/visits/Multan/Alipur/wheat-01" "odd/D/a/$odd"
expect_exit 1 timeout 20 "$PROGRAM" odd "$example/borders.geojson"
expect_text out "flagged D/a/pipe: can't read visit.json"
test -f "odd/Multan/Alipur/$odd/visit.json"

# A record that's too large to parse is refused by its size, and never read into memory.
mkdir -p huge/D/a/v
truncate -s 1G huge/D/a/v/visit.json
expect_exit 1 "$PROGRAM" huge "$example/borders.geojson"
expect_text out "flagged D/a/v: can't read visit.json: it's too large"

# A link in place of a district doesn't lead a visit out of the archive.
mkdir -p linked/D/a elsewhere
ln -s ../elsewhere linked/Multan
cp -r "$example/visits/Multan/Alipur/wheat-01" linked/D/a
expect_exit 3 "$PROGRAM" linked "$example/borders.geojson"
test -f linked/D/a/wheat-01/visit.json
rmdir elsewhere

# A report that can't be written isn't taken for a run that went well.
expect_exit 3 sh -c '"$@" > /dev/full' sh "$PROGRAM" visits "$example/redrawn.geojson"
expect_text err 'the report was lost'

# A run waits for another program that has locked the archive.
expect_exit 124 flock visits timeout 1 "$PROGRAM" visits "$example/borders.geojson"
test -d 'visits/Vehari/Basti Nau/cotton-02'

# A pipe in place of flagged.csv doesn't hang the run, and a filled-in one may be the run's sheet.
cp -r "$example/visits" typed
mkfifo typed/flagged.csv
expect_exit 1 timeout 20 "$PROGRAM" --dry-run typed "$example/redrawn.geojson"
rm typed/flagged.csv
cp "$example/sheet.csv" typed/flagged.csv
expect_exit 2 "$PROGRAM" typed "$example/redrawn.geojson"
expect_text err 'settle from it or move it away'
expect_exit 0 "$PROGRAM" --settle typed/flagged.csv typed "$example/redrawn.geojson"
expect_exit 0 "$PROGRAM" typed "$example/redrawn.geojson"
