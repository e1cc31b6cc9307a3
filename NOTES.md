# Notes

## Rules that must always hold
1. A higher sensor reading never decodes to less travel.
2. A key at rest reads exactly 0, and a fully pressed key reads exactly its full travel.
3. Every key that misses its tolerance in the block that was written is named in the report, and no other key is.
4. The block is never larger than the memory limit.
5. A scan never crashes, allocates or hangs, whatever the sensors read, and a damaged block is refused when it's loaded.
6. However noisy a sweep is, the curve that's made from it never falls.
7. With `--min-depth`, no block is written that holds a shallower key.
8. With three or more samples at any travel, no single one, however wild, takes that travel's reading, before pooling, outside the range of the others.
9. The block and the report never mix with or replace each other.
10. With a layout, each key's curve is in that key's slot, and reordering the rows of any input changes neither the block nor the report.
11. An empty slot reads exactly 0, whatever its sensor says.
12. A loader that doesn't know of empty slots refuses a block that has any.
13. In a block that's packed with a margin, no reading up to that many counts above a key's resting median decodes to anything but 0.
14. A margin of 0 gives just the block and the report that no `--rest-margin` gives.
15. A key that misses near its trigger is no further off there than it would be on the same base with no corrections.
16. Every base in a written block is used by some key.

## Other rules
- A key's range is from 0 to its own deepest sample. Every length, even a tolerance, is rounded to a micrometer as it's read, and can't exceed 65.535 mm. A block holds up to 65,535 keys.
- A key's number is its slot, and the report shows it. Without `--layout`, the keys take the slots from 0 in the order in which they first appear, whatever their names, so they have to be swept in the order that the firmware expects.
- An empty slot has no row, never misses, isn't counted as a key, even in `bench`'s keys a second, and isn't held to `--min-depth` or a trigger. The report and `show` list every one.
- A block with empty slots takes one more bit for each slot of the board, however few are empty. A layout with none gives, byte for byte, the block that sweeps in that order give without one.
- A layout is refused for a bad slot, a slot or a key that's listed twice, a missing or unknown column, or having no keys. A row with a blank key still needs a slot of its own. The layout is read before the sweeps, so its mistakes are reported first.
- Every key that's in just one of the layout and the sweeps is named, in the same message as the flawed and short sweeps, even if the sweeps have no samples or too many keys. The layout's keys come first, in slot order, and then the others as they first appear.
- `scan` prints nothing unless every line is good, and names the first that isn't, counting blank lines too. A file with no frames prints nothing, and isn't a mistake.
- A key is refused by name, and nothing is packed, if its median when fully pressed is no higher than its median at rest. So the rig and the firmware have to invert the readings of a sensor that falls.
- A key that's refused is named for just the first of these that applies: it's in only one of the layout and the sweeps, it has no sample at 0 mm, it has none beyond 0 mm, it reads no higher when it's fully pressed than at rest, its samples disagree at one end or both, it's short of `--min-depth`, or the margin leaves it no travel.
- Only the samples at exactly the deepest travel vote on the fully pressed reading. So a lone sample that's deeper than the rest is that end by itself, and is enough to pass `--min-depth`.
- Pooling never moves a key's two ends, and keeps the other travels' readings between them. A wild sample that's outvoted isn't reported, and one of just two at a travel between the ends moves its reading halfway. A noisy reading just inside an end decodes to a little inside the range, unless `--rest-margin` covers it. There's no margin at the fully pressed end.
- A margin that reaches a key's fully pressed reading is refused, and nothing is packed, since that reading can't decode to both 0 and the full travel (rules 2 and 13). Every such key is named with the largest margin that it could take, in key order and in the same message as the flawed and short sweeps.
- A margin doesn't shift the rest of the curve. Past it, the decoded travel catches up with the true one, so it climbs steeply at first, and it can jump if the margin swallows over a 31st of the key's depth. A trigger's window that reaches into that stretch can miss, even if none of it is swallowed.
- The travel that a margin swallows is an error like any other, near the trigger or far from it. If it's over the tolerance, the key is packed and named, and the report says that no corrections were found that mend it. That holds even if the margin swallows the trigger. With any margin above 0, that advice is to try a smaller `--rest-margin` first, whether or not the margin is the cause.
- A margin doesn't change the smallest limit. The bases and the corrections are fitted to the raised curves, so their number can change.
- With `--min-depth`, every key whose deepest sample is short of it is named, in key order and in the same message as the flawed sweeps. One that's exactly that deep passes. The option changes no block or report that it lets through. Without it, a sweep that stops short is packed as a shallower key. A key with just its two ends is taken to be straight.
- A key has two tolerances, which limit how far the decoded travel may be from the true one: one in a window around the trigger, and one everywhere else. The truth is the pooled sweep.
- An error includes what the sensor itself can't resolve. So a key whose sweep is flat or very noisy can miss its tolerance with any amount of memory, and the report says that no corrections were found that mend it. It says so only if none that were tried do, on any set of bases that was tried, and otherwise gives a number of bases that would do.
- Without `--far-tolerance`, a key's far tolerance is 0.1 mm, or its near one if that's looser. With it, every key is held to that number, even if it's the tighter of the two.
- The search needn't be exact. It tries one set of bases of each size, and gives each key one fit for each number of corrections, found greedily. So a key that's named might have met its tolerance, or been closer at its trigger, with other corrections or on other bases. The number of corrections that the report says it needs is the fewest that were found to do. The next three rules only choose among what was tried.
- Short memory brings as many keys within their whole tolerance as those fits allow, even if that leaves the others far outside it. It goes next to those that have a fit which meets it near their trigger. What's left goes to precision, mostly near the triggers. Memory that would gain next to nothing is left unused.
- A key that no fit mends is fitted for its trigger first, even if its far error stays large or grows past its tolerance. No key gets a fit that misses near its trigger if one of its fits with fewer corrections is closer there. A key that a fit does mend, but that memory leaves short of it, has fits that aim at its whole travel, so it can miss at its trigger where other corrections wouldn't.
- The number of bases is whichever makes the fewest keys miss, then the fewest miss near their trigger, then those miss there by the least in all, and then the errors smallest. That can be just one.
- A base that no key joins is left out, and its room can go to corrections. A set of bases is only chosen if the limit holds all of it, so the number of bases that the report says would mend a key counts any that would then be left out.
- If the limit can't hold one base, each key's offset and scale, and the record of any empty slots, nothing is written, and the message gives the smallest limit that can.
- These are refused too, and leave an existing block alone: a key with no sample at 0 mm or none beyond it, a trigger deeper than its key, a trigger for an unknown key or a second one for a key, a row with neither a trigger nor a tolerance, an unknown column in the triggers file, and an output that's one of the inputs.
- Extra columns in the sweeps are ignored, but any CSV file is refused if two of its columns have the same name. Capitals and surrounding spaces don't count in a column's name, so `note` and `Note` are the same. The sweeps may have any number of columns with no name.
- The report is printed first. If it can't be, the old block stays. If the block then can't be saved, the exit code is 2, and the report is of a block that wasn't written.
- An `-o` that leads to the same file, pipe or terminal as standard output is refused before any input is read, and nothing is written there. /dev/tty counts as standard output whenever that's a terminal. An `-o` that leads to /dev/null always works, even as `-o /dev/stdout > /dev/null`.
- The block holds no names, triggers or tolerances. The same input and options always give the same block.
- If the checksum is right, the loader accepts three things that `pack` never writes: a key whose depth is 0, which always decodes to 0, padding that isn't zeros, and a base that no key uses, which older blocks may hold.
