# keycurve

Packs the calibration curves of an analog keyboard's magnetic keys into a few hundred bytes of settings memory, with the most precision near each key's trigger point.

It pools each key's noisy sweeps into a curve that never falls, and groups the keys around up to eight shared base curves. Each key gets an offset, a scale, and as many 17-bit correction points as the memory can spare it.

## Try it

    stet build -o keycurve
    ./keycurve sample > sweeps.csv                        # 100 made-up keys
    ./keycurve pack sweeps.csv -o block.bin --limit 512   # writes the block, and prints the report
    ./keycurve show block.bin                             # what the block holds for each key
    ./keycurve decode block.bin 0 2000 2500 4000          # key 0's travel at three readings
    ./keycurve bench block.bin                            # the time that a scan takes

The report has a row for each key, with its worst errors in millimeters. With `--limit 490`, it ends:

    Packed 100 keys into 490 of 490 bytes, with 1 base and 89 corrections.
    2 keys miss their tolerance:
      K64 is off by 0.245 mm near its trigger and 0.242 mm far from its trigger. It needs 2 corrections, and memory left it 0.
      K99 is off by 0.177 mm near its trigger and 0.175 mm far from its trigger. It needs 1 correction, and memory left it 0.

`pack` exits with 0 if every key meets its tolerance, with 1 if the block was written but some keys don't, and with 2 if it couldn't do its job. The report goes to standard output, so an `-o` that leads to the same place is refused. For just the report, use `-o /dev/null`.

## Input
The sweeps are CSV with the columns `key`, `travel_mm` and `reading`, in any order and from any number of passes. Readings are from 0 to 65535. Each key needs a sample at 0 mm, and its deepest sample counts as fully pressed. Without a layout, the block numbers the keys from 0, in the order that they first appear.

A key's reading at each travel is the median of its samples there. So its resting reading is the median at 0 mm, and its fully pressed reading is the median at its deepest travel. It takes three samples at a travel to outvote a wild one, so make at least three passes that stop at the same travels and reach both ends.

Passes can also disagree, as when two boards are logged to one file, or one of just two passes has a dropout. A key is refused if either end has an even number of samples, and the middle two differ by more than a twentieth of its span, which is its fully pressed reading less its resting one, before any margin. `pack` names each such key and the end, writes nothing and exits with 2. Smaller disagreements pass unseen, and so do any between the ends, or among an odd number of samples.

A sweep that stops short, as when a rig stalls, looks just like a shallower switch. To catch that, give the depth that every key should reach, as in `--min-depth 3.9`. If any key's deepest sample is short of it, `pack` names each such key, writes nothing and exits with 2.

By default, the block may take 1,024 bytes and a key triggers halfway down. It may be off by 0.02 mm within 0.25 mm of its trigger, and by 0.1 mm elsewhere. `pack --help` lists the options that change those. To give some keys their own trigger or tolerance:

    printf 'key,trigger_mm,tolerance_mm\nK3,0.4,\nK7,1.2,0.015\nK9,,0.03\n' > triggers.csv
    ./keycurve pack sweeps.csv -o block.bin --triggers triggers.csv

## Keeping an untouched key at zero
A sensor's reading wobbles while its key is untouched, and anything above the resting median decodes as travel. `--rest-margin COUNTS` starts every key's curve that many counts higher. With a median of 990 and a margin of 10, every reading up to 1000 decodes to 0.000, and `show` gives 1000 as `rest`. The margin is a whole number from 0 to 65535, and is 0 by default.

Choose about four times the sensor's standard deviation. The sample's is 1.5 counts, so:

    ./keycurve pack sweeps.csv -o block.bin --limit 512 --rest-margin 6

Travel is still measured from the top of the key, so triggers and depths stay where they are. The travel that the margin swallows counts as an error in the report, and no memory can mend it. On the sample, every key still meets its tolerance with a margin of 6, but 20 miss with 10. Past the margin, the curve takes up to about a 31st of the key's depth to catch up, so keep a trigger's window clear of that stretch too. If no corrections are found that mend a key, the report suggests a smaller margin.

A margin that reaches a key's fully pressed reading would leave it no travel, so `pack` names each such key, writes nothing and exits with 2. The margin takes no room in the block, and firmware needs no change to honor it.

## The order that the board scans
Firmware reads its sensors in wiring order, with unused inputs among them. To number the keys that way, give a layout, which is CSV with just the columns `key` and `slot`, and its rows in any order:

    printf 'key,travel_mm,reading\nW,0,2000\nW,4,6000\nA,0,1500\nA,4,5500\nEsc,0,1000\nEsc,4,5000\n' > three_keys.csv
    printf 'key,slot\nEsc,0\nW,2\nA,3\n,4\n' > layout.csv
    ./keycurve pack three_keys.csv -o block.bin --layout layout.csv

A slot is a whole number from 0 to 65534, and the block's slots run from 0 to the highest one listed. A key's slot is its number in the report, `show` and `decode`. The layout and the sweeps must have the same keys, or `pack` names each one that differs, writes nothing and exits with 2.

A slot that isn't listed, or is listed with a blank key, is empty, and always decodes to 0. The report and `show` list those, as in `Empty slots: 1, 4.` If there are any, the block takes one more bit for each slot of the board, which counts toward `--limit`.

## Trying it on the board's readings
`scan BLOCK FRAMES` checks the wiring or a ported routine against captured readings. With the five slots above:

    printf '1000,4000,4000,5500,65535\n' > frames.txt
    ./keycurve scan block.bin frames.txt                  # prints 0.000,0.000,2.000,4.000,0.000

Each line of FRAMES has one reading for each slot, in order and separated by commas. There's no header, and blank lines and spaces around readings are ignored. For each frame, it prints a line of travels in millimeters, from the same routine that firmware runs. If a line has the wrong number of readings, or one that isn't a whole number from 0 to 65535, it prints nothing, names the line and exits with 2.

## In firmware
The block's format is at the top of src/block.stet. `block.load` checks and unpacks it once, into about 100 bytes of RAM for each key, 200 for each base and 5 for each slot. After that, `Keyboard.scan` turns readings into micrometers with three 32-bit multiplications and a five-step search for each key (src/curve.stet). A scan of 100 keys takes about 1 µs on an x86-64 server, and packing them takes half a second. Stet has no target for a microcontroller, so the routine would have to be ported to one.

A block with no empty slot starts with the tag 0xc1. One with empty slots starts with 0xc2, so a loader that only knows 0xc1 refuses it. To port a loader to both:
- The 16 bits after the tag count the slots, whether they're empty or not.
- After 0xc2, one bit for each slot comes next, starting with slot 0 in the lowest bit of the fourth byte. It's 1 for a key and 0 for an empty slot. Refuse the block unless there's at least one of each.
- The other fields follow with no padding, just as in a 0xc1 block. They hold one key for each 1, in slot order, and the checksum covers the slots' bits too.
- A scan takes a reading for every slot, and gives 0 for an empty one.

## What's proved
The proofs start once the input has been read, and stop short of the text that's printed. So it's only tested that each key gets its own samples, slot and trigger from the files, and that the report prints the right names and numbers. The proofs don't cover a port of the loader or the scan, or running out of RAM, and they take the claims of Stet's own libraries as given.

Decoding, for any block that loads and any readings:
- A higher reading never decodes to less travel.
- A reading at or below a key's stored `rest` decodes to exactly 0. One at or above its stored `pressed` decodes to exactly its depth.
- An empty slot decodes to exactly 0.
- The scan routine ends, and never crashes or allocates. No bytes can crash or hang the loader.

Pooling, for any samples of a key:
- Its resting and fully pressed readings are the medians of its samples at 0 mm and at its deepest travel. With an even number of samples, that's the mean of the middle two, and a half rounds up.
- With three or more samples at any travel, one wild reading can't take that travel's reading, before pooling, outside the range of the others. Only samples at exactly that travel count, so a lone sample that's deeper than the rest sets the end by itself.
- The pooled sweep never falls. Between two travels that were sampled, it's a straight line, to the nearest count.
- Between the ends, each travel starts from its median, which isn't rounded. Pooling never raises that above every earlier median, or lowers it below every later one, except to keep it between the two ends. So a median that agrees with the others isn't moved. That the result is the closest curve that never falls, with each median weighted by its number of samples, is only tested.
- A sweep whose samples disagree at an end, by the limit above, is refused. In one that isn't, over half of the samples at each end are beyond that end or within a fortieth of the span of it, to the nearest count.
- If pooling refuses a sweep, the sweep has the flaw that's named.

Packing, for any 1 to 65,535 pooled sweeps and any options that are accepted:
- Packing ends without crashing. It makes a block whenever the limit holds one base, each key's offset, scale and depth, and a bit for each slot if any is empty. Otherwise it gives the smallest limit that does.
- Each key is held to the trigger, the window and the two tolerances that were asked for. With a triggers file, the rule that a key's own trigger and tolerance come before the options is proved, but that `pack` applies it to the right rows and options is only tested.
- Of the sets of bases that it tries, it takes one with which the fewest keys miss. Which sets it tries, and how it settles a tie, are only tested.

The block that's written:
- It's within the limit, and loads as just what was packed, whatever follows it in memory.
- Each key has its sweep's depth and fully pressed reading, and that reading decodes to exactly that depth.
- Each key's `rest` is its resting median plus `--rest-margin`, and every reading up to there decodes to 0.
- A key that misses near its trigger is no further off there than it would be on the same base with no corrections.
- Every base in it is used by some key.
- With `--min-depth`, it holds no shallower key.
- Each slot holds the key that the layout names for it, and the other slots are empty. Without a layout, none is empty.
- It starts with 0xc1 if no slot is empty, and never otherwise.
- No command writes any other file.

The report:
- The keys that it's given to name are exactly those that miss their tolerance. A key misses if the block decodes any micrometer of its pooled sweep out of tolerance, even one that the margin swallows. So a wild sample that bends the pooled sweep needn't cause a miss.
- The block isn't written until the report is printed. Once both are done, the exit code is 0 if no key misses, and 1 otherwise.

None of these rules rests on a check at run time. Reading, pooling and printing do keep Stet's guards on sums and indexes, which would stop the command if one failed.

## What's only tested
- Reading the frames for `scan`.
- Reading the options and the CSV files, which gives each key its slot, its samples and any trigger or tolerance of its own.
- That `--min-depth` and `--rest-margin` refuse just the keys that are too short or have no travel left, and that `--min-depth` changes nothing else.
- That every mismatch between a layout and the sweeps is named, and in what order.
- That with a layout, the order of the inputs' rows changes neither the block nor the report, and that a layout with no empty slot gives the same bytes as sweeps in that order.
- That a margin doesn't change the smallest limit, and that a margin of 0 gives the same block and report as none.
- The report's text, with the slots, the names, the errors and the advice in it, and what `show`, `decode` and `scan` print.
- That a damaged block is refused: one that's cut short, has a bit flipped, or holds an impossible value under a right checksum.
- That the bits are laid out as src/block.stet describes, and that a decoded travel is close to the curve that those describe. test/crosscheck.py compares real blocks and reports with a separate implementation.
- That the block never overwrites an input.
- That the block and the report never share a place. It's proved that no block is saved unless a check finds them apart, but what that check sees through, such as links and pipes, is only tested.
- A crash or a full disk while the block is saved, and that the same input gives the same block.
- How good the searches are. The corrections that are shared out are proved to fit, but that they bring the most keys within tolerance, of the fits that were tried, is only tested. So is that a key which can't be mended is fitted for its trigger first, and that on one base, more memory doesn't make it miss there by more. The grouping and the placing of corrections needn't find the best block there is, so a key that's named might have fitted in some other block of that size.
