# Reviews

## 2027-01-08, at fa4bc85

**No bug was found.**

### What was tried
- 6,000 random requests, in ordinary and extreme sizes. Each doily that was found was asked for again with `--without-clusters`. A separate checker worked the 9,144 patterns from their words alone. It checked repeats, anchors, flatness, reach, counts, lengths, the diameter, both keys, the chart's symbols and where they stand, and that only the clusters changed.
- 160 requests of 300 to 1500 stitch widths across. The 100 doilies that were found were worked in the same way. The slowest run took 26 s, and found none.
- 300 requests against the builds from before the four sizes and before `--without-clusters`, which gave the same bytes. Random designs were also made again from their titles.
- Odd lengths and counts, and repeated or misplaced options. Charts sent to links, pipes, devices, missing folders and the instructions' own file, a full or closed output, and eight runs saving one chart at once.
- Three charts in a browser, two of them with long titles.

### For the owner to decide
README.md or NOTES.md allows each of these, but they could cost a crocheter something. Sizes are `--diameter 20cm --width 2mm --height 5mm` unless others are given.

1. **Should `--without-clusters` work for someone who measured her clusters?** It mostly doesn't. With README.md's own `--cluster-width 2.6cm/10`, seeds 1 to 100 were refused 95 times, and with `2.1mm`, seeds 1 to 20 were refused 13 times. Leaving out that size or changing the tolerance can change the design, and the ticket asks for the one that she likes. This is the open question in NOTES.md.
2. **Should circles follow the levels?** A round's circle counts its highest part in full, even if that stands on a low place, so the two estimates in README.md drift apart. Seed 81 is said to be 19.5 cm across, and within 5%. By its levels it's at most 18.4 cm, and its edging is 9% too long for that. The edging was over 5% too long by this measure for 27 seeds of 100. It may ruffle in thread, with no warning.
3. **Should the chart show the tolerance?** Seed 1 has 18 rounds, or 17 with `--tolerance 4`, under the same title. Only the instructions give the tolerance, so someone who kept just the chart may make another doily from its title.
4. **May the chart leave a chain floating?** In round 11 of seed 1, a single chain is drawn in a gap of 4.4 chains. Seeds 1 to 100 had a gap of over twice its chains 80 times. The counts are right, but it can look as if chains are missing.
5. **Should a plain round be judged for its shape again?** With `--diameter 15cm --cluster-width 2.6mm --tolerance 10 --seed 80 --without-clusters`, one round has a fan that the search would have passed over as too wide. That was the only one in 230 designs with measured clusters.
6. **Should she be told when another seed is unlikely to help?** `--tolerance 1` found nothing for seeds 1 to 100. Nor did `--height 2.4mm --chain 4mm` for seeds 1 to 8, though it's within the limits, and isn't among the cases that README.md warns of. The message suggests another seed in both.

## 2027-01-08, a second review, at 56372d1

**One bug was found.**

### Bug: a size that equals its estimate can give another doily
- **Input:** `--diameter 8in --width 0.08in --height 0.18in --seed 1 --chart doily.svg`, and then the same with `--sc-height 0.072in` or `--tr-height 0.252in`. Those are exactly 0.4 and 1.4 of the height, which are README.md's estimates.
- **The right answer:** the same rounds all three times. README.md says "Values equal to the estimates give the same rounds as leaving them out", and so do rule 10 in NOTES.md and the ticket "Fit the doily to my own hand".
- **What it did:** the first run gave 19 rounds on a ring of 7 chains. With either option it gave 20 rounds on a ring of 10, with exit code 0 and no warning.
- **How often:** with that `--sc-height`, 99 of seeds 1 to 100 gave other rounds. It happened for 8 of the 20 heights from `1.1in/10` to `3in/10`, in steps of 0.1in. It also happens with a metric swatch: `--diameter 20cm --width 2mm --height 5cm/12 --seed 1` has 21 rounds, or 22 with `--sc-height 2cm/12`.

### What else was tried
Nothing here went wrong.
- 2,360 requests at the corners of, and within, the ordinary sizes for which that ticket promises a doily. Each found one in under a second.
- 832 requests with a dc from 1.05 to 6 times as high as it's wide, or a tolerance from 6% to 99%. Each found a doily.
- 24 requests at the largest diameter, with sizes at their limits and a tolerance of 8% or 99%. The slowest took 41 s for 668 rounds, and the most memory was about 600 MB. Two, with a dc barely higher than it's wide, found no doily.
- 1,200 limits that were quoted in refusals, given back as options in mixed units. Each was accepted or refused as its message said.
- Zero, negative and the largest seeds. Chart names that are 255 bytes long, aren't UTF-8, have wildcards or look like options. A save that was cut short left the old chart as it was, and printed no instructions.
- 1,100 charts were scanned for symbols that vanish, coincide or reach the title, and for numbers out of order. Six close-ups were looked at in a browser. They show only the gap below.

### For the owner to decide
The six questions above still stand.

7. **May overlapping symbols hide a stitch?** README.md allows overlaps, but where a round begins they can change what she'd count. With `--diameter 28cm --width 2mm --height 5.5mm --chain 1.5mm --cluster-width 2.3mm --sc-height 1.7mm --tr-height 7.1mm --seed 446`, two of round 8's three slip stitches merge into one dot. With `--diameter 15cm --width 2mm --height 3mm --seed 161`, the number 12 is partly covered, and is nearer the center than 11.
