# Notes

## Open questions
SPEC.md is a short brief. These are the readings of it that the owner may want to change.
- **Which reading is "the resting reading" when the sweeps are noisy?** It's the rounded mean of the key's samples at 0 mm, and the fully pressed one is the same at its deepest travel. Pooling never moves them. A single noisy sample just inside those two decodes to a little inside the range, so a dead zone is left to the firmware. One wild sample does move a mean, and the key isn't named for it: with four passes, a dropout at 0 mm made a resting key read 0.126 mm, and a spike at the bottom stopped a pressed one at 3.933 of 4 mm. A median would ignore those, but is a little noisier on clean sweeps.
- **What is a key's tolerance?** It's two limits on how far the decoded travel may be from the true one: a tight one in a window around the trigger, and a looser one everywhere else. The truth is the pooled sweep.
- **What about a sensor whose reading falls as the key goes down?** A higher reading may never mean less travel, so such a key is refused by name, and nothing is packed. The rig and the firmware have to invert its readings.
- **Should a sweep that stops short be refused?** Its deepest sample counts as fully pressed, so a 4 mm key that was only swept to 2.2 mm is packed as a 2.2 mm key, with its default trigger at 1.1 mm, and isn't named. A key with just its two ends is taken to be straight. The alternative is an option that gives the depth to expect.
- **Should a key's number come from its name?** It's the order in which the keys first appear, so sweeping them in another order gives the firmware the wrong curves. The report shows each key's number.
- **Should the loader refuse what `pack` never writes?** If the checksum is right, it accepts a key whose depth is 0, which always decodes to 0, and padding that isn't zeros. Only a block from another tool could have either.
- **How hard should it search before it names a key?** It tries one set of bases of each size, and greedy corrections. With `sample --noise 7` and plenty of memory it names 17 keys, and 6 of those can meet their tolerance on other bases. An exact search would be far slower.
- **Who gets the memory when it's short?** As many keys as possible are brought within tolerance, even if that leaves the others far outside it.

## Rules that must always hold
1. A higher sensor reading never decodes to less travel.
2. A key at rest reads exactly 0, and a fully pressed key reads exactly its full travel.
3. Every key that misses its tolerance in the block that was written is named in the report, and no other key is.
4. The block is never larger than the memory limit.
5. A scan never crashes, allocates or hangs, whatever the sensors read, and a damaged block is refused when it's loaded.
6. However noisy a sweep is, the curve that's made from it never falls.

## Other rules
- A key's range is from 0 to its own deepest sample. Every length, even a tolerance, is rounded to a micrometer as it's read, and can't exceed 65.535 mm. A block holds up to 65,535 keys.
- An error includes what the sensor itself can't resolve. So a key whose sweep is flat or very noisy can miss its tolerance with any amount of memory, and the report says that no corrections mend it. It says so only if none do with any number of bases, and otherwise gives a number of bases that would do.
- Without `--far-tolerance`, a key's far tolerance is 0.1 mm, or its near one if that's looser. With it, every key is held to that number, even if it's the tighter of the two.
- Memory goes first to keys that can meet their whole tolerance, and then to those that can meet it near their trigger. A key's corrections never take it out of tolerance there to shrink an error elsewhere. What's left goes to precision, mostly near the triggers. Memory that would gain next to nothing is left unused.
- The number of bases is whichever makes the fewest keys miss, then the fewest miss near their trigger, and then the errors smallest. That can be just one.
- If the limit can't hold one base and each key's offset and scale, nothing is written, and the message gives the smallest limit that can.
- These are refused too, and leave an existing block alone: a key with no sample at 0 mm or none beyond it, a trigger deeper than its key, a trigger for an unknown key or a second one for a key, a row with neither a trigger nor a tolerance, an unknown column in the triggers file, and an output that's one of the inputs. Extra columns in the sweeps are ignored.
- The report is printed first. If it can't be, the old block stays. If the block then can't be saved, the exit code is 2, and the report is of a block that wasn't written. The report always goes to standard output, so `-o` mustn't name the same place, and that isn't checked.
- The block holds no names, triggers or tolerances. The same input and options always give the same block.
