# Doilies That Lie Flat

Give it a diameter and the size of your stitches, and it composes an original crochet doily from fans, shells, chain arches and clusters. It saves a radial symbol chart as SVG, and prints matching instructions in US terms.

## Making a doily

Build it with `stet build`, which writes tmp/main. Then work a swatch of double crochet, measure ten stitches across and ten rows up, and divide each by ten.

    tmp/main --diameter 20cm --width 2mm --height 5mm --chart doily.svg > doily.txt

Lengths are in `mm`, `cm` or `in`. Each run makes a new design, and puts its number in the title. To make one again, give that number as `--seed`, with the same measurements and tolerance:

    tmp/main --diameter 8in --width 2mm --height 5mm --seed 7 --tolerance 4 --chart doily.svg

`--tolerance` is how far a round's length may be from its circle's, in percent, and is 5 by default. The chart is read counterclockwise, and its rounds alternate in color.

It exits with 1 if it finds no doily, 2 for a wrong option, and 3 if it can't write. It may find none for a doily under about ten stitch heights across or over about 200 rounds, for a tolerance of 3% or less, or for stitches that are no taller than they're wide.

## How flatness is estimated

| Part | Length along the round | Height |
|-|-|-|
| sc | one stitch width | 0.4 of a dc |
| dc, or a cluster of them | one stitch width | as measured |
| tr, or a cluster of them | one stitch width | 1.4 of a dc |
| chains between tall stitches | one stitch width each | none |
| an arch: chains next to an sc | 0.8 of a width each | an sc, plus 0.3 of a width for each chain |
| picot | none | none |

A round adds its highest part to the radius, and its length is compared with the circumference there. These are estimates. Nobody has yet checked them in thread.

## What's proved, and what's tested

Every round is checked as it's added. It's proved that no round gets into a doily unless:
- its repeats go around the round before a whole number of times
- in every repeat, it works only into stitches and spaces that the round before made, in order, and finds the same ones as in the first repeat
- its estimated length is within the tolerance of its circle

It's also proved that this check rejects no round that divides evenly, is anchored in a pattern that repeats with it, and is within the tolerance. The finished diameter is checked on every run to be within one stitch height of yours.

For each round, the marks that are laid out for the chart and the steps that are laid out for the instructions are proved to have the same number of each stitch, counting beginning chains and slip stitches. Turning those into SVG and English is only tested, as are the foundation ring, how many slip stitches a round needs to reach its start, and that the estimates follow the table above. The tests have a crocheter who knows only the printed words. She works generated patterns stitch by stitch, and her counts, anchors and measurements are compared with the chart and the rules.

That the search finds a doily, that it's symmetrical, and that stitches can reach their anchors are only tested. Where the symbols sit on the chart was checked by eye.

## The code

- `gauge` and `motif` describe stitches and their sizes. `round` and `doily` hold the rules.
- `vocabulary` and `bands` propose rounds, `fitting` chooses their chains, `layout` and `symmetry` weed out the ugly ones, and `composer` searches.
- `symbols` says what the hook makes. `script` and `instructions` write it, and `marks` and `chart` draw it.
