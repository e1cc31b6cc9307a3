# keycurve

Packs the calibration curves of an analog keyboard's magnetic keys into a few hundred bytes of settings memory, with the most precision near each key's trigger point.

It pools each key's noisy sweeps into a curve that never falls, and groups the keys around up to eight shared base curves. Each key gets an offset, a scale, and as many 17-bit correction points as the memory can spare it.

## Try it

    stet build -o keycurve
    ./keycurve sample > sweeps.csv                        # 100 made-up keys
    ./keycurve pack sweeps.csv -o block.bin --limit 512   # writes the block, and prints the report
    ./keycurve show block.bin                             # what the block holds for each key
    ./keycurve decode block.bin 0 2000 2500 4000          # key 0's travel at three readings
    ./keycurve bench block.bin                            # the time that a scan takes

The report has a row for each key, with its worst errors in millimeters. With `--limit 490`, it ends:

    Packed 100 keys into 490 of 490 bytes, with 1 base and 89 corrections.
    2 keys miss their tolerance:
      K64 is off by 0.242 mm near its trigger and 0.241 mm far from its trigger. It needs 2 corrections, and memory left it 0.
      K83 is off by 0.274 mm near its trigger and 0.273 mm far from its trigger. It needs 2 corrections, and memory left it 0.

`pack` exits with 0 if every key meets its tolerance, with 1 if the block was written but some keys don't, and with 2 if it couldn't do its job.

## Input
The sweeps are CSV with the columns `key`, `travel_mm` and `reading`, in any order and from any number of passes. Readings are from 0 to 65535. Each key needs a sample at 0 mm, and its deepest sample counts as fully pressed. The block numbers the keys from 0, in the order that they first appear.

By default, the block may take 1,024 bytes and a key triggers halfway down. It may be off by 0.02 mm within 0.25 mm of its trigger, and by 0.1 mm elsewhere. `pack --help` lists the options that change those. To give some keys their own trigger or tolerance:

    printf 'key,trigger_mm,tolerance_mm\nK3,0.4,\nK7,1.2,0.015\n' > triggers.csv
    ./keycurve pack sweeps.csv -o block.bin --triggers triggers.csv

## In firmware
The block's format is at the top of src/block.stet. `block.load` checks and unpacks it once, into about 100 bytes of RAM for each key and 200 for each base. After that, `Keyboard.scan` turns readings into micrometers with three 32-bit multiplications and a five-step search for each key (src/curve.stet). A scan of 100 keys takes about 1 µs on an x86-64 server, and packing them takes half a second. Stet has no target for a microcontroller, so the routine would have to be ported to one.

## What's proved
For any block that loads, and any readings:
- A higher reading never decodes to less travel.
- A reading at or below the key's stored resting reading decodes to exactly 0, and one at or above its stored fully pressed reading to exactly its stored depth. That the block stores the ones from the sweeps is only tested.
- A scan ends, and never crashes or allocates. No bytes can crash the loader.

For any sweeps:
- A pooled sweep never falls. That it's the closest such curve to the samples is only tested.
- The list of keys that miss their tolerance has exactly those for which, at some micrometer of the pooled sweep, the packed bytes decode to a travel that's out of tolerance. Reading the tolerances and printing that list are only tested.

## What's checked as it runs, or only tested
- Every `pack` checks that the block is within the limit and loads, before it's written.
- Tests cover the format's round trip, refusing damaged blocks, the CSV readers, and a crash or a full disk while the block is saved. test/crosscheck.py compares real blocks and reports with a separate implementation.
- The grouping and the placing of corrections are searches, which are tested but needn't find the best block there is. So a key that's named might have fitted in some other block of that size.
