# Reviews

## 2027-01-07, after `--rest-margin`
One minor bug. No wrong block, wrong error, crash or lost file was found.

### Tried
- About 5,000 random boards against a separate pooler and decoder: margins up to and past a key's whole span, layouts, depths from 0.001 mm, noise and tight limits. Every stored end, error, named key, refusal and exit code agreed.
- About 2,400 boards with curved, clipped and dead-topped keys, against an exact search for corrections. No key that its base could have served was over 1.3 times its tolerance. Closer misses are the bug below.
- Odd CSV (a BOM, CRLF, quotes, repeated columns, decimal commas, the same rows twice), bad margins, cut and doubled blocks, links, pipes, a full disk, and four runs that save one block at once.
- Large input, on four cores and with a margin of 6: 4,000 sample keys take 21 s, and 65,535 straight ones 87 s. `scan` takes under a second for 100,000 frames.

### Bug (minor): a key that corrections can mend is reported as beyond them
    keycurve sample --noise 5 > sweeps.csv
    keycurve pack sweeps.csv -o block.bin --limit 4000

**It did:** used 1,703 of the 4,000 bytes, exited with 1, and named K6, K24 and K29, at 0.021 to 0.022 mm. Of K24 and K29 it said "No corrections were found that mend it, so check its sweep and its tolerance."

**Right answer:** not that advice, and at best exit 0. NOTES.md says that the report gives it "only if none do with any number of bases". But on the base that was written, these corrections, as (knot, level), mend all three keys:

    K6   (3, 122) (17, 1112)
    K24  (4, 361) (14, 1027) (15, 1103)
    K29  (7, 392) (16, 1049)

With them put in by hand, the block takes 1,693 bytes, and `decode` keeps all 100 keys within tolerance at every micrometer. So the user is sent to check sweeps that would do. On the plain sample with `--tolerance 0.005 --limit 4000`, 29 of the 39 named keys can be mended on their own base, and 5 of those get that advice.

README.md and NOTES.md do allow the search to be inexact, so the owner may prefer to loosen that sentence of NOTES.md.

### For the owner to decide
README.md or NOTES.md names each of these gaps. In 1 to 4, `pack` says "Every key meets its tolerance" and exits with 0. Key A is swept three times, and reads 1000, 2000, 3000, 4000 and 5000 at 0 to 4 mm.

1. **One wild sample between the ends moves the trigger.** If one of A's three readings at 2 mm is 4095, then 3000 decodes to 1.730 and not 2.000. Should those travels take a median too, or should the report name a wild sample?
2. **A lone deepest sample outvotes every pass.** One more row, `A,4.001,65535`, becomes the fully pressed reading, so 5000 decodes to 3.909, and the key never reaches its depth. And if A stalls at 2 mm on every pass, the one row `A,4,3600` gets it past `--min-depth 3.9`. Should an end need more than one sample when the other travels have several?
3. **With two passes, a dropout at rest defeats the margin.** For a straight key with 1000 and 0 at rest and 5000 at 4 mm, and with `--rest-margin 6`, an untouched 1000 decodes to 0.444. Should `pack` warn when an end's samples are that far apart?
4. **A sweeps file that's cut short packs as a smaller board.** The sample, cut at a line's end in K60's second pass, gives a block of 61 keys, even with `--min-depth 3.9`. Only `--layout` catches that.
5. **The advised margin makes shallow triggers miss.** On the sample, `--trigger 0.35` has no miss without a margin, and 30 with a margin of 6. With `--trigger 0.3`, 94 miss. More memory doesn't help, and most are told to check their sweep, with no word of the margin.
6. **A key that's held down still wobbles.** With the sample's noise, 37% of fully pressed readings decode short of 4.000, by up to 0.008 mm. Is a margin wanted at that end too?

## 2027-01-07, a second look: the keys that miss
Two bugs, both in how much precision a key that misses keeps near its trigger. In both, the key is named with its true errors, and `pack` exits with 1. No crash, lost file or wrong error was found.

### Tried
- About 1,400 keys and boards with a stall, a dropout or a spike, and 300 small sample boards over their tightest limits. Each was compared with its own smallest block, or with a block of the same limit that was packed with a looser far tolerance. That found the bugs.
- The sample at about 100 limits under three sets of options. More memory never made more keys miss.
- A margin of 0 against the program as it was before the margin, in 80 runs, and one core against four. Blocks and reports were the same, byte for byte.
- Keys named `"`, `,`, `#` and `変換`, odd headers and line ends in all four text inputs, slot 65534, the edges of the options, closed standard streams, and roundabout paths from `-o` to an input or the report. Two extra columns with one name, even `T` and `t`, get the sweeps refused with a clear message, although NOTES.md says that extra columns are ignored.
- 100 keys with 16-bit readings: 4 million rows take under a second, and a depth of 65.535 mm takes 7 s.

### Bug 1: spare memory makes a trigger seven times less precise
This key reads the same for 0.05 mm at its trigger, and stalls for 1 mm further down.

    printf 'key,travel_mm,reading\nA,0,1000\nA,1.975,2975\nA,2.025,2975\nA,2.3,3250\nA,3.3,3250\nA,4,3950\n' > stall.csv
    keycurve pack stall.csv -o block.bin --limit 76
    keycurve pack stall.csv -o block.bin

**It did:** with 76 bytes and no corrections, A is off by 0.025 mm near its trigger and 0.977 mm far from it. With the default 1,024 bytes, it gets three corrections, and is off by **0.187** mm near its trigger and 0.618 mm far from it. The reading 3200, which is 2.250 mm, decodes to 2.262 in the first block and to 2.437 in the second.

**Right answer:** about 0.025 mm near the trigger with either limit. SPEC.md keeps "the most precision near each key's trigger point", and NOTES.md says that what's left of the memory "goes to precision, mostly near the triggers". Here it gave up the trigger to shrink a far error that's still six times its tolerance. With `--tolerance 0.03` the near error is 0.027, so asking for more precision gives much less.

Noise and one dropout are enough to cause it:

    keycurve sample --keys 20 --seed 83 --noise 3 | sed '28s/[0-9]*$/0/' > dropout.csv
    keycurve pack dropout.csv -o block.bin --trigger 0.5

K0 is off by 0.102 mm near its trigger, with 638 bytes unused. With `--tolerance 0.03` it's off by 0.028, and with `--tolerance 0.025` by 0.023.

### Bug 2 (minor): with short memory, a key misses at its trigger when its corrections could have kept it
    keycurve sample --keys 10 --seed 81 > sweeps.csv
    keycurve pack sweeps.csv -o block.bin --trigger 1.2 --limit 120

**It did:** gave K1 and K2 one correction each, and left them off by 0.025 and 0.022 mm near their triggers, where 0.020 is allowed. Of each it said "It needs 3 corrections, and memory left it 1."

**Right answer:** both within tolerance near their triggers, and named for their far errors. NOTES.md says that memory "goes next to those that can meet it near their trigger", and that a key's corrections "never take it out of tolerance there to shrink an error elsewhere". The program finds such a block itself if `--far-tolerance 4` is added. That one has the same 119 bytes, and one correction for each key. By `decode`, K1 and K2 are off by 0.020 and 0.019 near their triggers and by 0.106 and 0.139 elsewhere, and the other eight keys meet both default tolerances.

The search is allowed to be inexact, and at the default tolerances the near errors that I saw were at most 0.032 mm in boards that could have had no miss there. So the owner may prefer to loosen those sentences.

### For the owner to decide
These follow from rules in README.md or NOTES.md, and the first review didn't list them. In each, `pack` says "Every key meets its tolerance" and exits with 0. The input is the plain sample.

1. **A hole in a sweep is taken to be straight, even across the trigger.** Without K0's rows from 0.55 to 3.9 mm, its reading at 2 mm decodes to 1.320, while the report gives a near error of 0.005. `--min-depth 3.9` doesn't catch it. Should a key with no sample in its trigger's window be named?
2. **Passes that disagree are averaged without a word.** With the rows of `sample --seed 2` appended, as when a rig logs a second board to the same file, 48 of the first board's keys read as pressed at rest, by up to 0.631 mm. Should the report name a key whose passes are that far apart?
3. **Without a layout, sorting the sweeps renumbers the keys.** After `sort`, K10 has slot 2. On the board as it was swept, 39 keys then read as pressed at rest, by up to 1.081 mm. Only the report's first two columns show it.
