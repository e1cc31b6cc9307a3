#!/bin/sh
# Tests the output and exit codes of the built program, $PROGRAM. It runs in an empty folder.
set -eu

# Runs a command, saves what it prints in the files out and err, and checks its exit code.
expect_exit() {
  expected_code=$1
  shift
  code=0
  "$@" > out 2> err || code=$?
  if [ "$code" != "$expected_code" ]; then
    echo "$*: expected exit code $expected_code, but got $code: $(cat err)"
    exit 1
  fi
}

expect_text() {
  grep -qF -- "$2" "$1" || { echo "expected '$2' in $1, but got: $(cat "$1")"; exit 1; }
}

# A hundred keys fit in 512 bytes.
"$PROGRAM" sample > sweeps.csv
expect_exit 0 "$PROGRAM" pack sweeps.csv -o block --limit 512
expect_text out 'Every key meets its tolerance.'
[ "$(wc -c < block)" -le 512 ]

# The work is spread over the cores, but the block is the same every time.
expect_exit 0 "$PROGRAM" pack sweeps.csv -o again --limit 512
cmp block again

# A margin of 0 changes nothing, and they still fit with the one that README.md advises.
mv out report
expect_exit 0 "$PROGRAM" pack sweeps.csv -o steady --limit 512 --rest-margin 0
cmp block steady
cmp report out
expect_exit 0 "$PROGRAM" pack sweeps.csv -o steady --limit 512 --rest-margin 6

# With that margin, no sample that was taken at rest reads as travel.
for pass in 1 2 3 4; do
  awk -F, -v pass=$pass '$2 == "0.000" && ++seen[$1] == pass { print $3 }' sweeps.csv | paste -sd,
done > resting.txt
expect_exit 0 "$PROGRAM" scan steady resting.txt
[ "$(tr , '\n' < out | grep -cx 0.000)" -eq 400 ]

# It reaches a shallow trigger's window, and then the report points to it and not just to the sweeps.
expect_exit 0 "$PROGRAM" pack sweeps.csv -o shallow --trigger 0.3
expect_exit 1 "$PROGRAM" pack sweeps.csv -o shallow --trigger 0.3 --rest-margin 6
expect_text out 'so try a smaller --rest-margin, or check its sweep and its tolerance.'
[ "$(grep -c 'so check its sweep' out)" -eq 0 ]

# With K7 swept last, a layout gives the same block as before.
{ grep -v '^K7,' sweeps.csv; grep '^K7,' sweeps.csv; } > late.csv
{ echo key,slot; seq 0 99 | awk '{ print "K" $1 "," $1 }'; } > layout.csv
expect_exit 0 "$PROGRAM" pack late.csv -o wired --limit 512 --layout layout.csv
cmp block wired

# On a board with 128 inputs, the same curves take just 16 more bytes.
echo ,127 >> layout.csv
expect_exit 0 "$PROGRAM" pack late.csv -o wired --limit 528 --layout layout.csv
{ "$PROGRAM" show block; echo "Empty slots: $(seq -s ', ' 100 127)."; } > expected
"$PROGRAM" show wired | diff expected -
expect_exit 0 "$PROGRAM" bench wired
expect_text out 'keys/s'

# A dropout at rest or a spike at the bottom doesn't move K0's ends.
for wild in 'K0,0.000,2038 K0,0.000,0' 'K0,4.000,3549 K0,4.000,4095'; do
  set -- $wild
  awk -v good="$1" -v wild="$2" '$0 == good && !seen++ { $0 = wild } 1' sweeps.csv > wild.csv
  expect_text wild.csv "$2"
  expect_exit 0 "$PROGRAM" pack wild.csv -o wild_block
  expect_exit 0 "$PROGRAM" decode wild_block 0 2039 3549
  printf '2039 0.000\n3549 4.000\n' | diff - out
done

# A second board in the same file is refused, for the 78 keys that differ most.
{ cat sweeps.csv; "$PROGRAM" sample --seed 2 | tail -n +2; } > two_boards.csv
expect_exit 2 "$PROGRAM" pack two_boards.csv -o block
[ ! -s out ]
[ "$(grep -o 'has samples that disagree' err | wc -l)" -eq 78 ]
cmp block again

# If the report can't be printed, the old block stays, since the new one's misses weren't named.
without_stdout() { "$@" >&-; }
expect_exit 2 without_stdout "$PROGRAM" pack sweeps.csv -o block --limit 400
expect_text err 'standard output'
cmp block again

# The block can't share a place with the report, which expect_exit sends to the file out.
for same in /dev/stdout out; do
  expect_exit 2 "$PROGRAM" pack sweeps.csv -o "$same" --limit 512
  expect_text err "the block can't go to standard output with the report"
  [ ! -s out ]
done

expect_exit 0 "$PROGRAM" pack sweeps.csv -o /dev/null --limit 512
expect_text out 'Every key meets its tolerance.'

expect_exit 0 "$PROGRAM" bench block
expect_text out 'keys/s'

# The most keys that a block can hold, and one more.
many_keys() {
  echo key,travel_mm,reading
  seq "$1" | awk '{ print $1 ",0," $1 % 100; print $1 ",4," 65535 - $1 % 1000 }'
}

many_keys 65535 > most.csv
expect_exit 0 "$PROGRAM" pack most.csv -o block --limit 200000
expect_exit 0 "$PROGRAM" decode block 65534 35 65000
printf '35 0.000\n65000 4.000\n' | diff - out
expect_exit 0 "$PROGRAM" show block
[ "$(wc -l < out)" -eq 65536 ]

expect_exit 2 "$PROGRAM" pack most.csv -o block --limit 200000 --min-depth 4.001
[ "$(grep -o 'was only swept to 4.000 mm' err | wc -l)" -eq 65535 ]

expect_exit 2 "$PROGRAM" pack most.csv -o block --limit 200000 --rest-margin 65535
[ "$(grep -o 'has no travel left' err | wc -l)" -eq 65535 ]

# The most slots, with the keys in reverse order and one slot empty, and then with just one key.
# These keys are shallow, since those are quicker to pack.
many_keys 65534 | sed 's/,4,/,0.1,/' > all_but_one.csv
{ echo key,slot; seq 65534 | awk '{ print $1 "," 65535 - $1 }'; } > layout.csv
expect_exit 0 "$PROGRAM" pack all_but_one.csv -o block --limit 200000 --layout layout.csv
expect_text out 'Empty slots: 0.'
yes 65535 | head -n 65535 | paste -sd, > frames.txt
expect_exit 0 "$PROGRAM" scan block frames.txt
{ echo 0.000; yes 0.100 | head -n 65534; } | paste -sd, | cmp - out

many_keys 1 > one.csv
printf 'key,slot\n1,65534\n' > last.csv
expect_exit 2 "$PROGRAM" pack one.csv -o block --layout last.csv
expect_text err 'at least 8268 bytes'
expect_exit 0 "$PROGRAM" pack one.csv -o block --layout last.csv --limit 8268
expect_exit 0 "$PROGRAM" show block
[ "$(tail -n 1 out)" = "Empty slots: $(seq -s ', ' 0 65533)." ]

expect_exit 2 "$PROGRAM" pack one.csv -o block --layout layout.csv
[ "$(grep -o 'has a slot but no sweep' err | wc -l)" -eq 65533 ]

many_keys 65536 > too_many.csv
expect_exit 2 "$PROGRAM" pack too_many.csv -o block --limit 200000
expect_text err "a block can't hold over 65535 keys"
expect_exit 2 "$PROGRAM" pack too_many.csv -o block --layout last.csv
[ "$(grep -o 'has a sweep but no slot' err | wc -l)" -eq 65535 ]

expect_exit 2 "$PROGRAM" show missing
expect_text err 'no such file or folder'

expect_exit 0 "$PROGRAM" --help
expect_text out usage
