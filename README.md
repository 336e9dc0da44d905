# Doilies That Lie Flat

Give it a diameter and the size of your stitches, and it composes an original crochet doily from fans, shells, chain arches and clusters. It saves a radial symbol chart as SVG, and prints matching instructions in US terms.

## Making a doily

Build it with `stet build`, which writes tmp/main. Then measure the width and height of your double crochet, as the next section says.

    tmp/main --diameter 20cm --width 2mm --height 5mm --chart doily.svg > doily.txt

Lengths are in `mm`, `cm` or `in`. Each run makes a new design, and puts its number in the title. To make one again, give that number as `--seed`, with the rest of what the title says:

    tmp/main --diameter 8in --width 2mm --height 5mm --seed 7 --tolerance 4 --chart doily.svg

`--tolerance` is how far a round's length may be from its circle's, in percent, and is 5 by default. If it isn't 5, the title adds it after your sizes, as in `, tolerance 4`.

A title that goes on after the height is shrunk to fit the chart's page. One that ends at the height never is, so a very long one can run off the page.

The chart is read counterclockwise, and its rounds alternate in color. Each slip stitch is a dot of its own, beside the place where it's worked. Chains may not fill their gap, so count them, and don't go by the gap's length.

These limits compare lengths after dividing, and rounding to a micrometer:
- `--height` has to be more than `--width`, since a real dc is taller than it's wide. Otherwise you're told that they may be swapped.
- `--chain` and `--cluster-width` can be from half to twice `--width`.
- `--sc-height` has to be at least a fifth of `--height`, and less than it.
- `--tr-height` has to be more than `--height`, and at most twice it.
- `--diameter` can be at most 1500 stitch widths or 1500 chains, whichever is less. That's 300cm if both are 2mm.

It exits with 1 if it finds no doily, 2 for a wrong option or a measurement outside those limits, and 3 if it can't write. It may find none for a doily under about fifteen stitch heights across or over about 200 rounds, or for a tolerance under 5%. Whenever it finds none at such a tolerance, it tells you to try 5 or more.

## Working it without clusters

Add `--without-clusters` to get the same design with a dc in place of each cl, and a tr in place of each tr-cl, in both the chart and the instructions:

    tmp/main --diameter 20cm --width 2mm --height 5mm --seed 1 --without-clusters --chart doily.svg

The ring, the chains between stitches, the picots and the places that you work into stay as they are. The title ends with `, without clusters`, so give the option again to remake that pattern.

If your `--cluster-width` differs from your `--width`, plain stitches change a round's length. That often takes it outside the tolerance, and then you're told which round, nothing is written and the exit code is 1. Leave out `--cluster-width` for a design that suits plain stitches. Other seeds are often refused too: in the sizes above, 95 of 100 are with `--cluster-width 2.6cm/10`.

## Measuring your own hand

Only `--width` and `--height` are required, but chains make up over half of a doily's length, so they're well worth measuring too. Use the doily's thread and hook, dampen each swatch, and let it dry flat without stretching. Measure away from its edges, and give the length over the count, which is a whole number from 1 to 1000. So `--chain 5.1cm/30` is 30 chains in 5.1 cm. One stitch's size will do as well, and `--diameter` takes no count.

| Option | Make | Measure | If it's left out |
|-|-|-|-|
| `--width` | 12 rows of 15 dc | across 10 dc of a middle row, as in `2cm/10` | |
| `--height` | the same swatch | up 10 rows, as in `5cm/10` | |
| `--chain` | 35 chains | along 30 of them, lying straight, as in `5.1cm/30` | `--width` |
| `--cluster-width` | a row of 12 3-dc clusters with no chains between them, worked over a loose chain so that they can slide until they just touch | across 10 clusters, as in `2.6cm/10` | `--width` |
| `--sc-height` | 12 rows of 15 sc | up 10 rows, as in `2.5cm/10` | 0.4 of `--height` |
| `--tr-height` | 12 rows of 15 tr | up 10 rows, as in `7.5cm/10` | 1.4 of `--height` |

    tmp/main --diameter 30cm --width 2cm/10 --height 5cm/10 --chain 5.1cm/30 --sc-height 2.5cm/10 --chart doily.svg

The title has each size that you gave, for one stitch, as in `ch 0.17cm, sc 0.25cm`. If you gave any of the last four, the Gauge line has all six sizes.

A size that equals its estimate gives the same rounds as leaving it out, in any unit and over any count. After rounding, an `--sc-height` or `--tr-height` within 2 micrometers of its estimate, inclusive, counts as that estimate in the rounds, the chart and the Gauge line. Each is judged alone, against an estimate that's rounded down to a micrometer. The title still shows what you gave, and the Gauge line still has six sizes.

## How flatness is estimated

| Part | Length along the round | Height |
|-|-|-|
| sc | `--width` | `--sc-height` |
| dc | `--width` | `--height` |
| tr | `--width` | `--tr-height` |
| cl | `--cluster-width` | `--height` |
| tr-cl | `--cluster-width` | `--tr-height` |
| the ring, and chains between tall stitches | `--chain` for each | none |
| an arch: chains next to an sc | 0.8 of its chains' length | an sc, plus 0.3 of that length |
| picot | none | none |

A round adds its highest part to the radius, and its length is compared with the circumference there. Each size is rounded down to a micrometer, once for a whole arch. These are estimates. Nobody has yet checked them in thread.

## How reach is estimated

A round of the right length may still pucker if it drops farther than its thread reaches. So each place has a level:
- The ring is level all around.
- A stitch's level is that of the place it's worked into, plus its height in the table. A beginning chain or cluster counts as the stitch that it stands for.
- A space's level is midway between those of the stitches at its ends. If either end is an sc, it's at least that sc's level plus 0.3 of its chains' length.
- Picots are ignored, and sizes are rounded down to a micrometer.

The levels of a stitch and the next may differ by at most one dc height, since a stitch can lean, plus the length of the chains between them. So on level ground, a tr that's over a dc taller than your sc needs a chain beside it. A round that needs more is rejected, at any tolerance. This limit is an estimate too, which only thread could settle.

Levels play no part in lengths, circles or the diameter. A round's circle counts its highest part in full, even if that stands on a low place, so the two estimates can drift apart, and only thread could settle which is right. By its levels, seed 81 at 20cm in stitches of 2mm by 5mm is 18.4 cm across, not 19.5 cm, and its edging is 9% too long. So a doily may need stretching as it dries.

## What's proved, and what's tested

"Flat", "within reach" and the diameter all mean by the estimates above, in the sizes that you measured, with the estimate for an sc or tr height within 2 micrometers of it. No proof says how real thread will lie.

**Sizes that equal their estimates.** It's proved that exactly 0.4 or 1.4 of any dc height counts as the estimate, once both are rounded to a micrometer. That the search and the chart then give the same doily is only tested, and so is the same for a chain or a cluster that equals the width.

**The rounds.** Every round is checked as it's added. It's proved that no round gets into a doily unless:
- its repeats go around the round before a whole number of times
- it works only into stitches and spaces that the round before made, in order, and into the same kinds in every repeat
- its length is within the tolerance of its circle
- each stitch is within reach of the next, in every repeat and across the join

It's also proved that this check accepts every round that keeps those rules and repeats in step with the round before, though the search may pass one over for its looks. That just the chains next to an sc are measured as arches is checked for every round, and the program panics if they aren't.

**Without clusters.** The rules above hold for the plain rounds too. It's proved that:
- each cl becomes a dc and each tr-cl a tr, and the ring, the other stitches, the chains between them, the picots, the places worked into, the repeats and the circles stay the same
- a design is refused if one of its rounds would be outside the tolerance in plain stitches, and for no other reason
- no round has a cluster left, even where it begins

That plain stitches keep their places and reach is checked for every round, and the program panics if they don't.

**The command.** The finished diameter is checked on every run. Once the options have been read, it's proved that:
- the chart and the instructions are made from one doily, which has your sizes and tolerance, and is within one dc height of your diameter
- instructions are only printed once the chart is saved where you asked, and exit code 0 means that both were written without an error
- the chart isn't saved over the file that standard output was found to be going to
- if no doily is found, or it can't be worked without clusters as you asked, nothing is saved, no instructions are printed and the exit code is 1
- measurements that break a limit under "Making a doily", and no others, are refused before any search: a message is given, nothing is saved, no instructions are printed and the exit code is 2

Reading the options, dividing by a count, rounding and refusing a length under 0.1mm or over 10000cm are only tested. So are the title and what each message says.

**The stitches.** Each round is turned into a list of marks for the chart, and a list of steps for the instructions. It's proved that:
- both lists have the same number of each stitch as the round needs, counting beginning chains and slip stitches
- the steps slip just as far as the first place to work into, and skip just enough to get from each such place to the next

**The slip stitches.** It's proved that each slip stitch that's laid out gets a dot, and that no two of those dots touch. Collecting them from the rounds and drawing the dots at those spots are only tested, and so is that each stays beside its place, and only moves if it would touch another.

**Only tested.** The proofs stop at those lists and dots. They don't cover the order of the stitches in the lists, where the other marks stand, or the SVG and English that you get, including the ring, the keys and the printed counts and sizes. So it's only tested that those show every round, match each other, and have no cluster if you asked for none. The tests use generated patterns:
- A test crocheter, who knows only the printed words, works each pattern stitch by stitch. What she makes is compared with the rules, and with the printed counts, size, gauge and lengths.
- A test reader tells the chart's symbols apart by their shapes. They have to be her stitches, in her order, each standing on the place that she worked it into. The chart has to be to scale, symmetrical, numbered, on its page and true to its key. No number may be painted over a symbol, and a round's beginning chains have to be clear of the posts of the cluster that they lead up to. No two slip stitches may touch. Other symbols can overlap, and numbers can be crowded.

It's also only tested that:
- the search finds a doily, with a center and an edging
- the search passes over a fan that's too wide, a figure that leans far and a space that's overcrowded, which isn't judged again without clusters
- a title alone makes its pattern again
- a title fits the page, if it has an optional size or a tolerance, or is without clusters
- a seed gives the pattern that it always has, unless you add `--without-clusters`

Nothing proves that the program can't panic.

## The code

- `gauge` and `motif` describe stitches and their sizes. `levels` finds how high each place stands. `round` and `doily` hold the rules.
- `vocabulary` and `bands` propose rounds, `fitting` chooses their chains, `layout` and `symmetry` weed out the ugly ones, and `composer` searches.
- `symbols` says what the hook makes. `script` and `instructions` write it, and `marks` and `chart` draw it. `dots` keeps its slip stitches apart.
- `estimates` restates the estimates above for the proofs, `plain` restates what replacing clusters means, and `periods` has lemmas for them. `pattern.tests` checks whole patterns, with the help of `crocheter`, `reach`, `chart_reader` and `placement`.
