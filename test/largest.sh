#!/bin/sh
# Tests the built program on the most keys and slots that a block can hold, and on one more.
set -eu
. "$(dirname "$0")/helpers.sh"

# Prints the sweeps of straight keys that are named from 1 to $1. Key n rests at n % 100, and reads
# 65535 - n % 1000 at 4 mm.
many_keys() {
  echo key,travel_mm,reading
  seq "$1" | awk '{ print $1 ",0," $1 % 100; print $1 ",4," 65535 - $1 % 1000 }'
}

# Prints a layout with the keys from 1 to 65534 in reverse order, which leaves slot 0 empty.
reversed_layout() {
  echo key,slot
  seq 65534 | awk '{ print $1 "," 65535 - $1 }'
}

last_slot_layout() { printf 'key,slot\n1,65534\n'; }

# The last slot has the key named 65535, which runs from 35 to 65000.
the_most_keys_are_packed() {
  many_keys 65535 > sweeps.csv
  expect_exit 0 "$PROGRAM" pack sweeps.csv -o block --limit 200000
  expect_exit 0 "$PROGRAM" decode block 65534 35 65000
  printf '35 0.000\n65000 4.000\n' | diff - out
  expect_exit 0 "$PROGRAM" show block
  [ "$(wc -l < out)" -eq 65536 ]
}

every_short_or_swallowed_key_is_named() {
  many_keys 65535 > sweeps.csv
  expect_exit 2 "$PROGRAM" pack sweeps.csv -o block --limit 200000 --min-depth 4.001
  expect_count err 'was only swept to 4.000 mm' 65535
  expect_exit 2 "$PROGRAM" pack sweeps.csv -o block --limit 200000 --rest-margin 65535
  expect_count err 'has no travel left' 65535
}

# These keys are shallow, since those are quicker to pack.
the_most_slots_are_scanned() {
  many_keys 65534 | sed 's/,4,/,0.1,/' > sweeps.csv
  reversed_layout > layout.csv
  expect_exit 0 "$PROGRAM" pack sweeps.csv -o block --limit 200000 --layout layout.csv
  expect_text out 'Empty slots: 0.'
  yes 65535 | head -n 65535 | paste -sd, > frames.txt
  expect_exit 0 "$PROGRAM" scan block frames.txt
  { echo 0.000; yes 0.100 | head -n 65534; } | paste -sd, | cmp - out
}

# One key takes 76 bytes, and a bit for each slot takes 8,192 more.
one_key_can_have_the_last_slot() {
  many_keys 1 > sweeps.csv
  last_slot_layout > layout.csv
  expect_exit 2 "$PROGRAM" pack sweeps.csv -o block --layout layout.csv
  expect_text err 'at least 8268 bytes'
  expect_exit 0 "$PROGRAM" pack sweeps.csv -o block --layout layout.csv --limit 8268
  expect_exit 0 "$PROGRAM" show block
  [ "$(tail -n 1 out)" = "Empty slots: $(seq -s ', ' 0 65533)." ]
}

every_key_with_no_sweep_is_named() {
  many_keys 1 > sweeps.csv
  reversed_layout > layout.csv
  expect_exit 2 "$PROGRAM" pack sweeps.csv -o block --layout layout.csv
  expect_count err 'has a slot but no sweep' 65533
}

one_key_too_many_is_refused() {
  many_keys 65536 > sweeps.csv
  expect_exit 2 "$PROGRAM" pack sweeps.csv -o block --limit 200000
  expect_text err "a block can't hold over 65535 keys"
  last_slot_layout > layout.csv
  expect_exit 2 "$PROGRAM" pack sweeps.csv -o block --layout layout.csv
  expect_count err 'has a sweep but no slot' 65535
}

run_checks \
  the_most_keys_are_packed \
  every_short_or_swallowed_key_is_named \
  the_most_slots_are_scanned \
  one_key_can_have_the_last_slot \
  every_key_with_no_sweep_is_named \
  one_key_too_many_is_refused
