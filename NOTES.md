# Notes

## Open questions about the spec
- May any long title be shrunk? One that ends at the height never is, since rule 10 keeps that chart as it was. With a seed of many digits and sizes to five places, it can run off the page, though it's whole in the SVG's `<title>`.

## Rules that must always hold
1. Every round comes out even: a whole number of repeats takes me exactly once around.
2. I'm only ever told to work into a stitch or a space that the round before really made.
3. No round ruffles or cups: its estimated length is within the tolerance of the circle it lies on.
4. The chart and the written instructions have the same stitches in every round.
5. The doily is the size I asked for, or I'm told that there's none. I never get half a pattern.
6. No stitch is farther above or below the next than one dc height plus the length of the chains between them.
7. Measurements that are refused get me a reason at once, and nothing is written.
8. Every round lies flat and is within reach in the sizes that I measured. An estimate only stands in for what I left out, or for an sc or tr height within 2 micrometers of it.
9. The title alone is enough to make its pattern again.
10. Without `--without-clusters`, a seed gives exactly the instructions and chart that it gave before there was that option. If `--chain`, `--cluster-width`, `--sc-height` and `--tr-height` are left out too, they're those from before there were any of these. The only exceptions are a size that counts as its estimate (rules 8 and 12), a tolerance in the title (rule 9) and dots that would touch (rule 13).
11. With `--without-clusters`, I'm never told to make a cluster, and the chart draws none.
12. Giving a size that equals its estimate never changes the rounds, in any unit or over any count.
13. No two slip stitches' dots touch on the chart, in any sizes. Each keeps its size, and stays beside the place where it's worked.

## Other rules that a crocheter would notice
- A length is from 0.1 mm to 100 m, and is rounded to a micrometer. The instructions use the diameter's unit.
- A stitch's size may be a length over a count from 1 to 1000. It's divided before it's rounded, and the range and every limit apply to the result.
- A number is first rounded to six decimal places. Even so, a `--chain` or `--cluster-width` that equals `--width` gets the same micrometer as the width, in the title too.
- If the measurements break more than one limit, only the first of these is reported: a length that's unreadable or outside that range, a swap, `--chain`, `--cluster-width`, `--sc-height`, `--tr-height`, and a diameter of over 1500 stitch widths or 1500 chains.
- The limits apply to a size as I gave it, even if it then counts as its estimate.
- The title adds just those of the four that I gave, in that order, each for one stitch and in the unit that I used. If I gave any, the Gauge line has all six sizes.
- With `--without-clusters`, the title ends with `, without clusters`, even if the design had none.
- With that option, any of the four sizes or a tolerance that isn't 5, the chart's title is made small enough to fit the page. No other title is ever shrunk.
- `--without-clusters` gives the design that I'd get without it, with a dc for each cl and a tr for each tr-cl. Beginnings, joins, skips, counts, lengths and both keys are those of the plain stitches.
- If a round would then ruffle or cup, I'm told which, nothing is written and the exit code is 1. Its chains aren't refitted, and no other design is tried.
- The diameter leaves out the picots.
- A doily has a chain ring, a center round and a scalloped edging at least. Only the edging has picots.
- The whole design repeats at least five times, and is the same in a mirror, so a left-handed crocheter can use the same instructions.
- A round of the right length is still passed over if a fan is too wide for its stitches, a figure leans far from its anchor, or a space is overcrowded. That's judged before any clusters are replaced.
- If any of my sizes differs from its estimate, a doily may also have rounds of arches between runs of two or three sc. Such a run only goes in a space that has a chain for each.
- The work is never turned or cut. Each round is joined with a slip stitch, and the next slips along to its first anchor.
- A round's printed count takes its beginning chain or cluster as the stitch that it stands for. The chart draws it as it's worked.
- On the chart, a stitch's foot is nearer to what it's worked into than to any other place in the round before. Posts are lengthened or shortened to get there, so it's their slashes that tell a dc from a tr.
- The chart's ring, chains, clusters and heights are to scale. An sc is a small cross if every size equals its estimate, and otherwise stands as high as it is. Picots, slip stitches and the key are always one size.
- If two dots would touch, even at one point, the one that's worked later moves, and nothing else does. It stays within about half a stitch width of its place, unless other dots fill all that room. A picot's own small dot is part of the picot.
- A round's number goes where there's most room beside its beginning. It's pale and lies under the symbols, so that it never hides one.
- The chart replaces any file of its name, unless the instructions are being printed to that file, which counts as a wrong option. If no doily is found nothing is written, and if the chart can't be saved no instructions are printed.
