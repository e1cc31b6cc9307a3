# keycurve

In an analog keyboard, each key has a magnetic sensor whose reading tells how far down the key is. Every key follows a slightly different curve, and the keyboard has only a few hundred bytes of settings memory to keep them all in. keycurve is a command that takes measurements of the keys, called sweeps, and packs their curves into a block that small. It keeps the most precision near each key's trigger, which is the depth at which the key counts as pressed, and it names every key that it couldn't make precise enough.

To save room, the keys share up to eight curves, called bases. Each key stores which base it follows, an offset and a scale. Any memory that's left goes to corrections, each of which takes 17 bits and moves one point of one key's curve. Firmware then turns readings into travel with a short integer routine.

## Try it
These commands build the program, make up sweeps for 100 keys, and pack them into 490 bytes:

    stet build -o keycurve
    ./keycurve sample > sweeps.csv
    ./keycurve pack sweeps.csv -o block.bin --limit 490

`pack` writes the block and prints a report. Most of its 100 rows are left out here:

    key  name  base  corrections  trigger  near error  allowed  far error  allowed
      0  K0       0            0    2.000       0.008    0.020      0.024    0.100
      1  K1       0            1    2.000       0.015    0.020      0.063    0.100
    ...
     99  K99      0            0    2.000       0.177    0.020      0.175    0.100

    Packed 100 keys into 490 of 490 bytes, with 1 base and 89 corrections.
    2 keys miss their tolerance:
      K64 is off by 0.245 mm near its trigger and 0.242 mm far from its trigger. It needs 2 corrections, and memory left it 0.
      K99 is off by 0.177 mm near its trigger and 0.175 mm far from its trigger. It needs 1 correction, and memory left it 0.

All its lengths are in millimeters.

| Column | What it tells you |
|-|-|
| `key` | This is the key's number in the block, which is also called its slot. |
| `name` | This is its name in the sweeps. |
| `base` | This is the shared curve that it follows, counting from 0. |
| `corrections` | This is how many corrections it was given. |
| `trigger` | This is how far down it triggers. |
| `near error` | This is the most that its decoded travel is off near the trigger, which by default means within 0.25 mm of it. |
| `far error` | This is the most that it's off anywhere else. |
| `allowed` | This is the tolerance for the error on its left. A key misses if either error is over its tolerance. |

Two keys miss here for lack of memory. With `--limit 512`, every key meets its tolerance.

`pack` exits with 0 if every key meets its tolerance, with 1 if the block was written but some keys miss, and with 2 if it couldn't do its job. The report goes to standard output, so an `-o` that leads to the same place is refused. For just the report, use `-o /dev/null`.

### Looking inside the block
`show` lists what the block holds for each key, which doesn't include its name, trigger or tolerances:

    ./keycurve show block.bin

    key  rest  pressed  depth  base  corrections
      0  2039     3549  4.000     0
      1  1975     3408  4.000     0  1.161>1.398
    ...

A key decodes to 0 at the reading `rest`, and to its full `depth` at the reading `pressed`. Each correction is shown as two travels. `1.000>1.500` means that the reading which the base alone would decode to 1.000 mm is decoded to 1.500 mm for this key. The shift changes evenly from one correction to the next, and fades to nothing at the two ends.

`decode` gives one key's travel at each reading that you list, here for key 0:

    ./keycurve decode block.bin 0 2000 2500 4000

    2000 0.000
    2500 2.166
    4000 4.000

`./keycurve bench block.bin` measures how long it takes to decode all the keys once.

## Limits to know before you rely on a block
- **A hole in a sweep is taken to be straight, even across the trigger.** The errors are measured against that straight line, so the key can still "meet its tolerance" while it's far off where nothing was sampled.
- **A lone deepest sample sets the fully pressed end, and passes `--min-depth`.** Only samples at exactly the same travel can outvote each other, so one stray row that's deeper than the rest decides that end by itself.
- **Without a layout, the sweeps decide which keys there are and how they're numbered.** A file that's cut short packs as a smaller board, and a sorted one renumbers the keys. `--layout` guards against both.
- **There's no margin at the fully pressed end.** A key that's held all the way down can wobble to just short of its depth.
- **The search is inexact.** A key that's named might have been mendable in some other block of the same size, and other keys might have been more precise.

## The sweeps and the options
The sweeps are a CSV file with the columns `key`, `travel_mm` and `reading`. Each row is one sample, and the rows may be in any order and from any number of passes over the keys. A reading is a whole number of counts, from 0 to 65535, and has to rise as the key goes down. Each key needs a sample at 0 mm, and its deepest sample counts as fully pressed. Without a layout, the block numbers the keys from 0, in the order that they first appear.

A key's reading at each travel is the median of its samples there. So its resting reading is the median at 0 mm, and its fully pressed reading is the median at its deepest travel. It takes three samples at a travel to outvote a wild one, so make at least three passes that stop at the same travels and reach both ends. Where the medians fall as the key goes down, neighbors are pooled, which means that they share their mean. The result is the key's pooled sweep, and all errors are measured against it.

Passes can also disagree, as when two boards are logged to one file, or one of just two passes has a dropout. A key is refused if either end has an even number of samples, and the middle two differ by more than a twentieth of its span, which is its fully pressed reading less its resting one, before any margin. `pack` names each such key and the end, writes nothing and exits with 2. Smaller disagreements pass unseen, and so do any between the ends, or among an odd number of samples.

A sweep that stops short, as when a rig stalls, looks just like a shallower switch. To catch that, give the depth that every key should reach, as in `--min-depth 3.9`. If any key's deepest sample is short of it, `pack` names each such key, writes nothing and exits with 2.

By default, the block may take 1,024 bytes and a key triggers halfway down. It may be off by 0.02 mm within 0.25 mm of its trigger, and by 0.1 mm elsewhere. `pack --help` lists the options that change those. To give some keys their own trigger or near tolerance, list them in a file:

    printf 'key,trigger_mm,tolerance_mm\nK3,0.4,\nK7,1.2,0.015\nK9,,0.03\n' > triggers.csv
    ./keycurve pack sweeps.csv -o block.bin --triggers triggers.csv

## Keeping an untouched key at zero
A sensor's reading wobbles while its key is untouched, and anything above the resting median decodes as travel. `--rest-margin COUNTS` starts every key's curve that many counts higher. With a median of 990 and a margin of 10, every reading up to 1000 decodes to 0.000, and `show` gives 1000 as `rest`. The margin is a whole number from 0 to 65535, and is 0 by default.

Choose about four times the sensor's standard deviation. The sample's is 1.5 counts, so it takes a margin of 6:

    ./keycurve pack sweeps.csv -o block.bin --limit 512 --rest-margin 6

Travel is still measured from the top of the key, so triggers and depths stay where they are. The travel that the margin swallows counts as an error in the report, and no memory can mend it. On the sample, every key still meets its tolerance with a margin of 6, but 20 miss with 10. Past the margin, the curve takes up to about a 31st of the key's depth to catch up, so keep a trigger's window clear of that stretch too. If no corrections are found that mend a key, the report suggests a smaller margin.

A margin that reaches a key's fully pressed reading would leave it no travel, so `pack` names each such key, writes nothing and exits with 2. The margin takes no room in the block, and firmware needs no change to honor it.

## The order that the board scans
Firmware reads its sensors in wiring order, with unused inputs among them. To number the keys that way, give a layout, which is CSV with just the columns `key` and `slot`, and its rows in any order:

    printf 'key,travel_mm,reading\nW,0,2000\nW,4,6000\nA,0,1500\nA,4,5500\nEsc,0,1000\nEsc,4,5000\n' > three_keys.csv
    printf 'key,slot\nEsc,0\nW,2\nA,3\n,4\n' > layout.csv
    ./keycurve pack three_keys.csv -o block.bin --layout layout.csv

A slot is a whole number from 0 to 65534, and the block's slots run from 0 to the highest one listed. A key's slot is its number in the report, `show` and `decode`. The layout and the sweeps must have the same keys, or `pack` names each one that differs, writes nothing and exits with 2.

A slot that isn't listed, or is listed with a blank key, is empty, and always decodes to 0. The report and `show` list those, as in `Empty slots: 1, 4.` If there are any, the block takes one more bit for each slot of the board, which counts toward `--limit`.

## Trying it on the board's readings
`scan BLOCK FRAMES` checks the wiring or a ported routine against captured readings. This runs one frame through the block that was just packed, with its five slots:

    printf '1000,4000,4000,5500,65535\n' > frames.txt
    ./keycurve scan block.bin frames.txt                  # prints 0.000,0.000,2.000,4.000,0.000

Each line of FRAMES has one reading for each slot, in order and separated by commas. There's no header, and blank lines and spaces around readings are ignored. For each frame, it prints a line of travels in millimeters, from the same routine that firmware runs. If a line has the wrong number of readings, or one that isn't a whole number from 0 to 65535, it prints nothing, names the line and exits with 2.

## In firmware
The block's format is at the top of src/block.stet. `block.load` checks and unpacks it once, into about 100 bytes of RAM for each key, 200 for each base and 5 for each slot. After that, `Keyboard.scan` turns readings into micrometers with three 32-bit multiplications and a five-step search for each key (src/curve.stet). A scan of 100 keys takes about 1 µs on an x86-64 server, and packing them takes half a second. Stet has no target for a microcontroller, so the routine would have to be ported to one.

A block with no empty slot starts with the tag 0xc1. One with empty slots starts with 0xc2, so a loader that only knows 0xc1 refuses it. A loader that takes both has to follow these rules:
- The 16 bits after the tag count the slots, whether they're empty or not.
- After 0xc2, one bit for each slot comes next, starting with slot 0 in the lowest bit of the fourth byte. It's 1 for a key and 0 for an empty slot. Refuse the block unless there's at least one of each.
- The other fields follow with no padding, just as in a 0xc1 block. They hold one key for each 1, in slot order, and the checksum covers the slots' bits too.
- A scan takes a reading for every slot, and gives 0 for an empty one.

## What's proved, and what's only tested
A rule that's proved holds for every input, and `stet prove` checks that. A rule that's tested has only been tried on examples and on generated inputs. The main rules are proved:
- A higher reading never decodes to less travel.
- A key decodes to exactly 0 at its resting reading, and to exactly its depth at its fully pressed one.
- The block is within the memory limit.
- The keys that the report is given to name are exactly those that miss their tolerance.

The proofs start once the input has been read, and stop short of the text that's printed. They don't cover a port of the loader or the scan, or running out of RAM, and they take the claims of Stet's own libraries as given. No proved rule rests on a check at run time. Reading, pooling and printing do keep Stet's guards on sums and indexes, which would stop the command if one failed.

The rest of this section follows the program's steps in order.

### Reading the input
It's only tested that:
- The options, the CSV files and the frames for `scan` are read correctly, so that each key gets its own samples, slot, trigger and tolerance.
- `--min-depth` and `--rest-margin` refuse just the keys that are too short or have no travel left, and `--min-depth` changes nothing else.
- Every mismatch between a layout and the sweeps is named, in the right order.

### Pooling a key's samples
It's proved, for any samples, that:
- The resting and fully pressed readings are the medians of the samples at 0 mm and at the deepest travel. With an even number of samples, that's the mean of the middle two, and a half rounds up.
- With three or more samples at the very same travel, one wild sample can't take that travel's reading, before pooling, outside the range of the others.
- The pooled sweep never falls. Between two travels that were sampled, it's a straight line, to the nearest count.
- Between the ends, a median that agrees with the others isn't moved or rounded. Pooling never raises one above every earlier median, or lowers it below every later one, except to keep it between the two ends.
- A sweep whose samples disagree at an end, by the limit above, is refused. In one that isn't, over half of the samples at each end are beyond that end or within a fortieth of the span of it, to the nearest count.
- If pooling refuses a sweep, the sweep has the flaw that's named.

It's only tested that the result is the closest curve that never falls, with each median weighted by its number of samples.

### Packing
It's proved, for any 1 to 65,535 pooled sweeps and any options that are accepted, that:
- Packing ends without crashing. It makes a block whenever the limit holds one base, each key's offset, scale and depth, and a bit for each slot if any is empty. Otherwise it gives the smallest limit that does.
- Each key is held to the trigger, the window and the two tolerances that were asked for, if there's no triggers file. The rule that a key's own settings come before the options is proved too, but it's only tested that `pack` applies it to the right rows and options.
- Of the sets of bases that it tries, it takes one with which the fewest keys miss.
- A key that misses near its trigger is no further off there than it would be on the same base with no corrections.

How good the searches are is only tested. That covers which sets of bases are tried and how a tie is settled, and also that:
- The corrections bring the most keys within tolerance, of the fits that were tried.
- A key that can't be mended is fitted for its trigger first, and on one base, more memory doesn't make it miss there by more.

### The block that's written
It's proved that:
- It's within the limit, and loads as just what was packed, whatever follows it in memory.
- Each key has its sweep's depth and fully pressed reading, and that reading decodes to exactly that depth.
- Each key's `rest` is its resting median plus `--rest-margin`, and every reading up to there decodes to 0.
- Every base in it is used by some key.
- With `--min-depth`, it holds no shallower key.
- Each slot holds the key that the layout names for it, and the other slots are empty. Without a layout, none is empty.
- It starts with 0xc1 if no slot is empty, and never otherwise.
- No command writes any other file.

It's only tested that:
- Its bits are laid out as src/block.stet describes. test/crosscheck.py compares real blocks and reports with a separate implementation.
- The same input gives the same block. With a layout, the order of the inputs' rows changes neither the block nor the report.
- A layout with no empty slot gives the same bytes as sweeps in that order.
- A margin doesn't change the smallest limit, and a margin of 0 gives the same block and report as none.
- It never overwrites an input, and a crash or a full disk leaves either the old block or the new one.

### The report
It's proved that:
- The keys that it's given to name are exactly those that miss their tolerance. A key misses if the block decodes any micrometer of its pooled sweep out of tolerance, even one that the margin swallows. So a wild sample that bends the pooled sweep needn't cause a miss.
- The block isn't written until the report is printed. Once both are done, the exit code is 0 if no key misses, and 1 otherwise.
- No block is saved unless a check finds that it's going to a different place from the report.

It's only tested that:
- The report prints the right slots, names, errors and advice, and that `show`, `decode` and `scan` print the right text.
- The check on the block's place sees through links, pipes and the like.

### Loading and decoding
It's proved, for any block that loads and any readings, that:
- A higher reading never decodes to less travel.
- A reading at or below a key's stored `rest` decodes to exactly 0. One at or above its stored `pressed` decodes to exactly its depth.
- An empty slot decodes to exactly 0.
- The scan routine ends, and never crashes or allocates.

It's also proved that no bytes can crash or hang the loader. It's only tested that:
- A damaged block is refused, whether it's cut short, has a bit flipped, or holds an impossible value under a right checksum.
- A decoded travel is close to the curve that the block describes.

## Working on the code
Check a change with `stet prove --thorough` and then `stet test --thorough --scripts`. NOTES.md has the rules that must always hold, and the details that this page leaves out.

src/main.stet is the command, and `pack` goes through the other modules in this order:
1. `layout`, `measurements` and `triggers` each read one kind of CSV file, with the help of `rows`.
2. `screening` has `sweep` pool each key's samples, and names the keys that are refused. `calibration` adds the accuracy that's asked of each.
3. `packer` has `grouping` propose sets of bases, and keeps the best `plan`. A plan takes each key's `choices`, which come from `fitting` and `accuracy`, and shares out the corrections by `budget`.
4. `block` encodes the resulting `keyboard`, and `report` describes it.

src/specs/ defines the terms of the claims about a sweep and a finished block, and src/proofs/ has the steps that prove some of the claims.
