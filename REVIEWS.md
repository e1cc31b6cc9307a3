# Reviews

## 2027-01-07, after `--rest-margin`
One minor bug. No wrong block, wrong error, crash or lost file was found.

### Tried
- About 5,000 random boards against a separate pooler and decoder: margins up to and past a key's whole span, layouts, depths from 0.001 mm, noise and tight limits. Every stored end, error, named key, refusal and exit code agreed.
- About 2,400 boards with curved, clipped and dead-topped keys, against an exact search for corrections. No key that its base could have served was over 1.3 times its tolerance. Closer misses are the bug below.
- Odd CSV (a BOM, CRLF, quotes, repeated columns, decimal commas, the same rows twice), bad margins, cut and doubled blocks, links, pipes, a full disk, and four runs that save one block at once.
- Large input, on four cores and with a margin of 6: 4,000 sample keys take 21 s, and 65,535 straight ones 87 s. `scan` takes under a second for 100,000 frames.

### Bug (minor): a key that corrections can mend is reported as beyond them
    keycurve sample --noise 5 > sweeps.csv
    keycurve pack sweeps.csv -o block.bin --limit 4000

**It did:** used 1,703 of the 4,000 bytes, exited with 1, and named K6, K24 and K29, at 0.021 to 0.022 mm. Of K24 and K29 it said "No corrections were found that mend it, so check its sweep and its tolerance."

**Right answer:** not that advice, and at best exit 0. NOTES.md says that the report gives it "only if none do with any number of bases". But on the base that was written, these corrections, as (knot, level), mend all three keys:

    K6   (3, 122) (17, 1112)
    K24  (4, 361) (14, 1027) (15, 1103)
    K29  (7, 392) (16, 1049)

With them put in by hand, the block takes 1,693 bytes, and `decode` keeps all 100 keys within tolerance at every micrometer. So the user is sent to check sweeps that would do. On the plain sample with `--tolerance 0.005 --limit 4000`, 29 of the 39 named keys can be mended on their own base, and 5 of those get that advice.

README.md and NOTES.md do allow the search to be inexact, so the owner may prefer to loosen that sentence of NOTES.md.

### For the owner to decide
README.md or NOTES.md names each of these gaps. In 1 to 4, `pack` says "Every key meets its tolerance" and exits with 0. Key A is swept three times, and reads 1000, 2000, 3000, 4000 and 5000 at 0 to 4 mm.

1. **One wild sample between the ends moves the trigger.** If one of A's three readings at 2 mm is 4095, then 3000 decodes to 1.730 and not 2.000. Should those travels take a median too, or should the report name a wild sample?
2. **A lone deepest sample outvotes every pass.** One more row, `A,4.001,65535`, becomes the fully pressed reading, so 5000 decodes to 3.909, and the key never reaches its depth. And if A stalls at 2 mm on every pass, the one row `A,4,3600` gets it past `--min-depth 3.9`. Should an end need more than one sample when the other travels have several?
3. **With two passes, a dropout at rest defeats the margin.** For a straight key with 1000 and 0 at rest and 5000 at 4 mm, and with `--rest-margin 6`, an untouched 1000 decodes to 0.444. Should `pack` warn when an end's samples are that far apart?
4. **A sweeps file that's cut short packs as a smaller board.** The sample, cut at a line's end in K60's second pass, gives a block of 61 keys, even with `--min-depth 3.9`. Only `--layout` catches that.
5. **The advised margin makes shallow triggers miss.** On the sample, `--trigger 0.35` has no miss without a margin, and 30 with a margin of 6. With `--trigger 0.3`, 94 miss. More memory doesn't help, and most are told to check their sweep, with no word of the margin.
6. **A key that's held down still wobbles.** With the sample's noise, 37% of fully pressed readings decode short of 4.000, by up to 0.008 mm. Is a margin wanted at that end too?
