#!/bin/sh
# Tests the built program's output and exit codes, mostly on the sample's hundred keys.
set -eu
. "$(dirname "$0")/helpers.sh"
readme=$(cd "$(dirname "$0")/.." && pwd)/README.md

make_sample() { "$PROGRAM" sample > sweeps.csv; }

# Leaves the sample in sweeps.csv, its block in plain_block and its report in plain_report.
pack_sample() {
  make_sample
  expect_exit 0 "$PROGRAM" pack sweeps.csv -o plain_block --limit 512
  mv out plain_report
}

# Writes late.csv, which is the sample with K7 swept last, and a layout that puts it back in slot 7.
sweep_k7_last() {
  { grep -v '^K7,' sweeps.csv; grep '^K7,' sweeps.csv; } > late.csv
  { echo key,slot; seq 0 99 | awk '{ print "K" $1 "," $1 }'; } > layout.csv
}

# Fails unless README.md shows each line of standard input, indented as an example.
expect_in_readme() {
  while IFS= read -r line; do
    grep -qxF -- "    $line" "$readme" || { echo "README.md doesn't show: $line"; exit 1; }
  done
}

the_readmes_first_example_runs_as_shown() {
  make_sample
  echo './keycurve pack sweeps.csv -o block.bin --limit 490' | expect_in_readme
  expect_exit 1 "$PROGRAM" pack sweeps.csv -o block.bin --limit 490
  { head -n 3 out; tail -n 6 out; } | grep . | expect_in_readme
  expect_exit 0 "$PROGRAM" show block.bin
  head -n 3 out | expect_in_readme
  expect_exit 0 "$PROGRAM" decode block.bin 0 2000 2500 4000
  expect_in_readme < out
}

a_hundred_keys_fit_in_512_bytes() {
  pack_sample
  expect_text plain_report 'Every key meets its tolerance.'
  [ "$(wc -c < plain_block)" -le 512 ]
}

# The work is spread over the cores, so its order varies.
the_block_is_the_same_every_time() {
  pack_sample
  expect_exit 0 "$PROGRAM" pack sweeps.csv -o block --limit 512
  cmp plain_block block
}

a_margin_of_0_changes_nothing() {
  pack_sample
  expect_exit 0 "$PROGRAM" pack sweeps.csv -o block --limit 512 --rest-margin 0
  cmp plain_block block
  cmp plain_report out
}

# README.md advises a margin of 6. The sample has four passes, so that makes 400 resting samples.
the_advised_margin_fits_and_keeps_every_key_at_rest() {
  make_sample
  expect_exit 0 "$PROGRAM" pack sweeps.csv -o block --limit 512 --rest-margin 6
  for pass in 1 2 3 4; do
    awk -F, -v pass=$pass '$2 == "0.000" && ++seen[$1] == pass { print $3 }' sweeps.csv | paste -sd,
  done > resting.txt
  expect_exit 0 "$PROGRAM" scan block resting.txt
  [ "$(tr , '\n' < out | grep -cx 0.000)" -eq 400 ]
}

a_margin_that_reaches_a_triggers_window_is_blamed() {
  make_sample
  expect_exit 0 "$PROGRAM" pack sweeps.csv -o block --trigger 0.3
  expect_exit 1 "$PROGRAM" pack sweeps.csv -o block --trigger 0.3 --rest-margin 6
  expect_text out 'so try a smaller --rest-margin, or check its sweep and its tolerance.'
  expect_count out 'so check its sweep' 0
}

a_layout_undoes_the_order_of_the_sweeps() {
  pack_sample
  sweep_k7_last
  expect_exit 0 "$PROGRAM" pack late.csv -o block --limit 512 --layout layout.csv
  cmp plain_block block
}

a_board_with_128_inputs_takes_16_more_bytes_for_the_same_curves() {
  pack_sample
  sweep_k7_last
  echo ,127 >> layout.csv
  expect_exit 0 "$PROGRAM" pack late.csv -o block --limit $((512 + 16)) --layout layout.csv
  { "$PROGRAM" show plain_block; echo "Empty slots: $(seq -s ', ' 100 127)."; } > expected
  "$PROGRAM" show block | diff expected -
  expect_exit 0 "$PROGRAM" bench block
  expect_text out 'keys/s'
}

# In the sample, K0 reads 2038, 2038, 2040 and 2039 at rest, and 3549, 3549, 3548 and 3548 when it's
# fully pressed. Its medians round up to 2039 and 3549, and stay there if the first of those samples
# is a dropout at rest, or a spike at the bottom.
a_wild_sample_moves_neither_end() {
  make_sample
  for rows in 'K0,0.000,2038 K0,0.000,0' 'K0,4.000,3549 K0,4.000,4095'; do
    good=${rows% *} wild=${rows#* }
    awk -v good="$good" -v wild="$wild" '$0 == good && !seen++ { $0 = wild } 1' \
      sweeps.csv > wild.csv
    expect_text wild.csv "$wild"
    expect_exit 0 "$PROGRAM" pack wild.csv -o block
    expect_exit 0 "$PROGRAM" decode block 0 2039 3549
    printf '2039 0.000\n3549 4.000\n' | diff - out
  done
}

# The other 22 keys happen to be within a twentieth of their span at both ends.
a_second_board_in_the_same_file_is_refused_for_78_keys() {
  pack_sample
  cp plain_block block
  { cat sweeps.csv; "$PROGRAM" sample --seed 2 | tail -n +2; } > two_boards.csv
  expect_exit 2 "$PROGRAM" pack two_boards.csv -o block
  [ ! -s out ]
  expect_count err 'has samples that disagree' 78
  cmp plain_block block
}

without_stdout() { "$@" >&-; }

# The new block's misses wouldn't have been named.
the_old_block_stays_if_the_report_cant_be_printed() {
  pack_sample
  cp plain_block block
  expect_exit 2 without_stdout "$PROGRAM" pack sweeps.csv -o block --limit 400
  expect_text err 'standard output'
  cmp plain_block block
}

# expect_exit sends the report to the file out. test/outputs.py tries many more places.
the_block_cant_share_a_place_with_the_report() {
  make_sample
  for same in /dev/stdout out; do
    expect_exit 2 "$PROGRAM" pack sweeps.csv -o "$same" --limit 512
    expect_text err "the block can't go to standard output with the report"
    [ ! -s out ]
  done

  expect_exit 0 "$PROGRAM" pack sweeps.csv -o /dev/null --limit 512
  expect_text out 'Every key meets its tolerance.'
}

bench_times_a_scan() {
  pack_sample
  expect_exit 0 "$PROGRAM" bench plain_block
  expect_text out 'keys/s'
}

a_missing_block_is_refused() {
  expect_exit 2 "$PROGRAM" show missing
  expect_text err 'no such file or folder'
}

help_gives_the_usage() {
  expect_exit 0 "$PROGRAM" --help
  expect_text out usage
}

run_checks \
  the_readmes_first_example_runs_as_shown \
  a_hundred_keys_fit_in_512_bytes \
  the_block_is_the_same_every_time \
  a_margin_of_0_changes_nothing \
  the_advised_margin_fits_and_keeps_every_key_at_rest \
  a_margin_that_reaches_a_triggers_window_is_blamed \
  a_layout_undoes_the_order_of_the_sweeps \
  a_board_with_128_inputs_takes_16_more_bytes_for_the_same_curves \
  a_wild_sample_moves_neither_end \
  a_second_board_in_the_same_file_is_refused_for_78_keys \
  the_old_block_stays_if_the_report_cant_be_printed \
  the_block_cant_share_a_place_with_the_report \
  bench_times_a_scan \
  a_missing_block_is_refused \
  help_gives_the_usage
