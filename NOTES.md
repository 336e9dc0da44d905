# Notes

## Rules that must always hold
1. Every round comes out even: a whole number of repeats takes me exactly once around.
2. I'm only ever told to work into a stitch or a space that the round before really made.
3. No round ruffles or cups: in my sizes, its estimated length is within the tolerance of the circle it lies on.
4. In my sizes, no stitch is farther above or below the next than one dc height plus the length of the chains between them.
5. An estimate only stands in for a size that I left out or that equals it, as an sc or tr height within 2 micrometers does. Giving such a size never changes the rounds, in any unit or over any count.
6. The chart and the written instructions have the same stitches in every round.
7. The doily is the size I asked for, or I'm told that there's none. I never get half a pattern.
8. Measurements that are refused get me a reason at once, and nothing is written.
9. The title alone is enough to make its pattern again, and goes on giving the same pattern.
10. With `--without-clusters`, I'm never told to make a cluster, and the chart draws none.
11. No two slip stitches' dots touch on the chart, in any sizes. Each keeps its size, and stays beside the place where it's worked.

## Other rules that a crocheter would notice
- A length is from 0.1 mm to 100 m, and is rounded to a micrometer. One with a count is divided first, and the range and every limit apply to the rounded result.
- A number is first rounded to six decimal places. Even so, a `--chain` or `--cluster-width` that equals `--width` gets the same micrometer as the width, in the title too.
- If the measurements break more than one limit, only the first of these is reported: a length that's unreadable or outside that range, a swap, `--chain`, `--cluster-width`, `--sc-height`, `--tr-height`, and a diameter of over 1500 stitch widths or 1500 chains.
- An sc or tr height is judged alone, after rounding, against an estimate that's rounded down to a micrometer, and exactly 2 micrometers off still counts as equal. The rounds, the chart and the Gauge line then have the estimate, but the title shows what I gave.
- The limits apply to a size as I gave it, even if it then counts as its estimate.
- The title adds my chain, cluster, sc and tr in that order, each in the unit that I used.
- With `--without-clusters`, the title says so even if the design had none. Beginnings, joins, skips, counts, lengths and both keys are those of the plain stitches. If a round would then ruffle or cup, its chains aren't refitted, and no other design is tried.
- The diameter leaves out the picots. The instructions use its unit.
- A doily has a chain ring, a center round and a scalloped edging at least. Only the edging has picots.
- The whole design repeats at least five times, and is the same in a mirror, so a left-handed crocheter can use the same instructions.
- If any of my sizes differs from its estimate, a doily may also have rounds of arches between runs of two or three sc. Such a run only goes in a space that has a chain for each.
- The work is never turned or cut. Each round is joined with a slip stitch, and the next slips along to its first anchor.
- A round's printed count takes its beginning chain or cluster as the stitch that it stands for. The chart draws it as it's worked.
- On the chart, a stitch's foot is nearer to what it's worked into than to any other place in the round before. Posts are lengthened or shortened to get there, so it's their slashes that tell a dc from a tr.
- The chart's ring, chains, clusters and heights are to scale. An sc is a small cross if every size equals its estimate, and otherwise stands as high as it is. Picots, slip stitches and the key are always one size.
- If two dots would touch, even at one point, the one that's worked later moves, and nothing else does. It stays within about half a stitch width of its place, unless other dots fill all that room. A picot's own small dot is part of the picot.
- A round's number goes where there's most room beside its beginning. It's pale and lies under the symbols, so that it never hides one.
- The chart replaces any file of its name, unless the instructions are being printed to that file, which counts as a wrong option.
