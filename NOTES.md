# Notes

## Rules that must always hold
1. A higher sensor reading never decodes to less travel.
2. A key at rest reads exactly 0, up to any `--rest-margin` above its resting median. A fully pressed key reads exactly its full travel.
3. Every key that misses its tolerance in the block that was written is named in the report, and no other key is.
4. The block is never larger than the memory limit.
5. A scan never crashes, allocates or hangs, whatever the sensors read, and a damaged block is refused when it's loaded.
6. However noisy a sweep is, the curve that's made from it never falls.
7. With `--min-depth`, no block is written that holds a shallower key.
8. With three or more samples at any travel, no single one, however wild, takes that travel's reading, before pooling, outside the range of the others.
9. The block and the report never mix with or replace each other.
10. With a layout, each key's curve is in that key's slot, and reordering the rows of any input changes neither the block nor the report.
11. An empty slot reads exactly 0, whatever its sensor says.
12. A loader that doesn't know of empty slots refuses a block that has any.
13. A key that misses near its trigger is no further off there than it would be on the same base with no corrections.
14. Every base in a written block is used by some key.

## Other rules
### Input
- Every length, even a tolerance, is rounded to a micrometer as it's read, and can't exceed 65.535 mm. A block holds up to 65,535 keys.
- Extra columns in the sweeps are ignored, but two columns with one name are refused, in any CSV file. Capitals and surrounding spaces don't count, so `note` and `Note` are one name. Only an empty name, as from trailing commas in the sweeps, may be repeated.
- A layout is refused for a bad slot, a slot or a key that's listed twice, a missing or unknown column, or having no keys. A row with a blank key still needs a slot of its own. The layout's mistakes are reported before those of the sweeps.
- A triggers file is refused for an unknown column, an unknown key, a key that's listed twice, or a row with neither a trigger nor a tolerance. Any trigger that's deeper than its key is refused.
- Without `--far-tolerance`, a key's far tolerance is 0.1 mm, or its near one if that's looser. With it, every key is held to that number, even if it's the tighter of the two.
- `scan` names just the first bad line, and blank lines count toward its number. A file with no frames prints nothing, and isn't a mistake.

### Keys that are refused
- A key is named for just the first of these that applies:
  1. It's in only one of the layout and the sweeps.
  2. It has no sample at 0 mm.
  3. It has no sample beyond 0 mm.
  4. Its median when fully pressed is no higher than its median at rest. So the rig and the firmware have to invert a sensor that falls.
  5. Its samples disagree at one end or at both, and the message says which.
  6. It's short of `--min-depth`.
  7. The margin leaves it no travel, and the message gives the largest margin that it could take.
- One message names all those keys in slot order, and then any that have no slot, as they first appear. With a layout, that holds even if the sweeps have no samples or too many keys.

### Curves
- A wild sample that's outvoted isn't reported, and one of just two at a travel between the ends moves its reading halfway.
- If a margin swallows over a 31st of a key's depth, the decoded travel can jump just past it. A key is still packed, and named if it misses, even if the margin swallows its trigger.
- An error includes what the sensor itself can't resolve, so a key whose sweep is flat or very noisy can miss with any amount of memory.
- An empty slot has no row, never misses, isn't counted as a key, even in `bench`'s keys a second, and isn't held to `--min-depth` or a trigger.

### Sharing out the memory
- The search tries one set of bases of each size, and gives each key one fit for each number of corrections, found greedily. The other rules here only choose among what was tried.
- Short memory brings as many keys within their whole tolerance as those fits allow, even if that leaves the others far outside it. It goes next to those that have a fit which meets it near their trigger. What's left goes to precision, mostly near the triggers. Memory that would gain next to nothing is left unused.
- A key that no fit mends is fitted for its trigger first, even if its far error stays large or grows past its tolerance. No key gets a fit that misses near its trigger if one of its fits with fewer corrections is closer there. A key that a fit does mend, but that memory leaves short of it, has fits that aim at its whole travel, so it can miss at its trigger where other corrections wouldn't.
- The number of bases is whichever makes the fewest keys miss, then the fewest miss near their trigger, then those miss there by the least in all, and then the errors smallest. A set of bases is only chosen if the limit holds all of it. A base that no key joins is then left out, and its room can go to corrections.
- For a key that misses, the report gives the fewest corrections that were found to mend it. Failing that, it gives a number of bases that would, counting any that would then be left out. Failing that too, it says that no corrections were found, and with any margin above 0 it advises a smaller one, whether or not the margin is the cause.

### The block's file
- Every refusal leaves an existing block alone, and so does a report that can't be printed. If the report is printed and the block then can't be saved, the exit code is 2, and the report is of a block that wasn't written.
- An `-o` that's one of the inputs is refused. One that leads to the same file, pipe or terminal as standard output is refused before any input is read, and /dev/tty counts as standard output whenever that's a terminal. One that leads to /dev/null always works, even as `-o /dev/stdout > /dev/null`.
- If the checksum is right, the loader accepts three things that `pack` never writes: a key whose depth is 0, which always decodes to 0, padding that isn't zeros, and a base that no key uses, which older blocks may hold.
