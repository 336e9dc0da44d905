# Notes

## Open questions about the spec
- **Which stitch is measured?** We take the width and height to be a US double crochet's. The other stitches are estimated from it, and a chain is taken to be as long as a stitch is wide. Someone whose chains are much tighter than that would need a third measurement.
- **What is the flatness tolerance?** The spec gives no figure. We use 5% of the circumference, either way, and `--tolerance` changes it.
- **How exact is the diameter?** Rounds come in whole stitches, so we allow one stitch height either way.

## Rules that must always hold
1. Every round comes out even: a whole number of repeats takes me exactly once around.
2. I'm only ever told to work into a stitch or a space that the round before really made.
3. No round ruffles or cups: its estimated length is within the tolerance of the circle it lies on.
4. The chart and the written instructions have the same stitches in every round.
5. The doily is the size I asked for, or I'm told that there's none. I never get half a pattern.
