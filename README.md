# Doilies That Lie Flat

This program designs an original crochet doily to suit your own stitches, so that you don't find out halfway through that it ruffles. You give it a diameter and the size of your double crochet. It composes rounds of fans, shells, chain arches and clusters, saves a symbol chart as an SVG picture, and prints matching instructions.

Patterns use US terms: chain (ch), single crochet (sc), double crochet (dc), treble (tr), and clusters of three dc (cl) or three tr (tr-cl).

## Making a doily

First measure a swatch. With the doily's thread and hook, work 12 rows of 15 dc. Dampen it, and let it dry flat without stretching. Away from its edges, measure across 10 stitches and up 10 rows.

Say that those come to 2 cm and 5 cm, and that you want a doily 20 cm across. In this folder, build the program and run it:

    stet build
    tmp/main --diameter 20cm --width 2cm/10 --height 5cm/10 --seed 1 --chart doily.svg

It prints the instructions, of which these are a few lines:

    Doily no. 1: 20cm, in stitches of 0.2cm by 0.5cm

    Size: about 19.55 cm across, in 18 rounds.
    ...
    Ring: Ch 8, join with sl st in first ch.

    Rnd 1: Ch 2, beg-cl in ring, *ch 2, cl in ring; rep from * 6 more times, ch 2; join with sl st in top of beg-cl.
      Count: 8 cl, 8 ch-2 sps.
      Length: 4.8 cm, on a circle of 4.74 cm.

Add `> doily.txt` to the command to keep them in a file.

Open doily.svg in a web browser to see the chart. It's read counterclockwise, and its rounds alternate in color. Each slip stitch is a dot of its own, beside the place where it's worked. Chains may not fill their gap, so count them, and don't go by the gap's length.

## The options

Lengths are in `mm`, `cm` or `in`. You can give a stitch's size by itself, as in `2mm`, or as a length over a count of 1 to 1000 stitches, as in `2cm/10`. `--diameter` takes no count.

### Choosing a design

`--seed` is the number of a design. If you leave it out, each run makes a new one. The title has that number and every other option that shaped the pattern, so give what the title says to make a pattern again.

`--tolerance` is how far a round's length may be from its circle's, in percent. It can be from 1 to 99, and is 5 by default. If it isn't 5, the title adds it after your sizes, as in `, tolerance 4`.

A title that goes on after the height is shrunk to fit the chart's page. One that ends at the height never is, so a very long one can run off the page.

### Measuring more of your stitches

The program estimates your other stitches from your dc, unless you measure them too. Chains make up over half of a doily's length, so they're well worth measuring. Dampen, dry and measure each swatch as you did the first.

| Option | Make | Measure | If it's left out |
|-|-|-|-|
| `--width` | 12 rows of 15 dc | across 10 dc of a middle row, as in `2cm/10` | |
| `--height` | the same swatch | up 10 rows, as in `5cm/10` | |
| `--chain` | 35 chains | along 30 of them, lying straight, as in `5.1cm/30` | `--width` |
| `--cluster-width` | a row of 12 3-dc clusters with no chains between them, worked over a loose chain so that they can slide until they just touch | across 10 clusters, as in `2.6cm/10` | `--width` |
| `--sc-height` | 12 rows of 15 sc | up 10 rows, as in `2.5cm/10` | 0.4 of `--height` |
| `--tr-height` | 12 rows of 15 tr | up 10 rows, as in `7.5cm/10` | 1.4 of `--height` |

    tmp/main --diameter 30cm --width 2cm/10 --height 5cm/10 --chain 5.1cm/30 --sc-height 2.5cm/10 --chart doily.svg

The title has each size that you gave, for one stitch, as in `ch 0.17cm, sc 0.25cm`. If you gave any of the last four, the instructions' Gauge line has all six sizes. A size that equals its estimate gives the same rounds as leaving it out.

### Working it without clusters

Add `--without-clusters` to get the same design with a dc in place of each cl, and a tr in place of each tr-cl, in both the chart and the instructions:

    tmp/main --diameter 20cm --width 2mm --height 5mm --seed 1 --without-clusters --chart doily.svg

The ring, the chains between stitches, the picots and the places that you work into stay as they are. The title ends with `, without clusters`, so give the option again to remake that pattern.

If your `--cluster-width` differs from your `--width`, plain stitches change a round's length. That often takes it outside the tolerance, and then you're told which round, nothing is written and the exit code is 1. Leave out `--cluster-width` for a design that suits plain stitches. Other seeds are often refused too: in the sizes above, 95 of 100 are with `--cluster-width 2.6cm/10`.

## If you don't get a doily

A measurement outside these limits is taken for a slip, and is refused:
- `--height` has to be more than `--width`, since a real dc is taller than it's wide. Otherwise you're told that they may be swapped.
- `--chain` and `--cluster-width` can be from half to twice `--width`.
- `--sc-height` has to be at least a fifth of `--height`, and less than it.
- `--tr-height` has to be more than `--height`, and at most twice it.
- `--diameter` can be at most 1500 stitch widths or 1500 chains, whichever is less. That's 300cm if both are 2mm.

Within the limits, the program may still find no doily if yours is under about fifteen stitch heights across or over about 200 rounds, or if your tolerance is under 5%. Whenever it finds none at such a tolerance, it tells you to try 5 or more.

It exits with 1 if it finds no doily, 2 for a wrong option or a refused measurement, and 3 if it can't write.

## How flatness is estimated

A round ruffles if it's too long for its circle, and cups if it's too short. Its length and height are worked out from these sizes:

| Part | Length along the round | Height |
|-|-|-|
| sc | `--width` | `--sc-height` |
| dc | `--width` | `--height` |
| tr | `--width` | `--tr-height` |
| cl | `--cluster-width` | `--height` |
| tr-cl | `--cluster-width` | `--tr-height` |
| the ring, and chains between tall stitches | `--chain` for each | none |
| an arch: chains next to an sc | 0.8 of its chains' length | an sc, plus 0.3 of that length |
| picot | none | none |

A round adds its highest part to the radius, and its length is compared with the circumference there. Each size is rounded down to a micrometer, once for a whole arch. These are estimates. Nobody has yet checked them in thread.

## How reach is estimated

A round of the right length may still pucker if it drops farther than its thread reaches. So each place has a level:
- The ring is level all around.
- A stitch's level is that of the place it's worked into, plus its height in the table. A beginning chain or cluster counts as the stitch that it stands for.
- A space's level is midway between those of the stitches at its ends. If either end is an sc, it's at least that sc's level plus 0.3 of its chains' length.
- Picots are ignored, and sizes are rounded down to a micrometer.

The levels of a stitch and the next may differ by at most one dc height, since a stitch can lean, plus the length of the chains between them. So on level ground, a tr that's over a dc taller than your sc needs a chain beside it. A round that needs more is rejected, at any tolerance. This limit is an estimate too, which only thread could settle.

Levels play no part in lengths, circles or the diameter. A round's circle counts its highest part in full, even if that stands on a low place, so the two estimates can drift apart, and only thread could settle which is right. By its levels, seed 81 at 20cm in stitches of 2mm by 5mm is 18.4 cm across, not 19.5 cm, and its edging is 9% too long. So a doily may need stretching as it dries.

## What's proved, and what's tested

What's proved holds for every input, and `stet prove --thorough` checks it. What's only tested has been tried on chosen and generated cases, by `stet test --thorough --scripts`. "Flat", "within reach" and the diameter all mean by the estimates above, in your sizes. No proof says how real thread will lie.

**Your sizes.** Once the options have been read, it's proved that the doily takes each size from its own option, and uses the estimate just where you left a size out or gave one that equals it. An sc or tr height equals its estimate if it's within 2 micrometers, and it's proved that exactly 0.4 or 1.4 of any dc height still does once both are rounded to a micrometer. It's only tested that the width's length, written in another unit or over another count, is read as the same length.

**The rounds.** Every round is checked as it's added. It's proved that no round gets into a doily unless:
- its repeats go around the round before a whole number of times
- it works only into stitches and spaces that the round before made, in order, and into the same kinds in every repeat
- its length is within the tolerance of its circle
- each stitch is within reach of the next, in every repeat and across the join

It's also proved that this check accepts every round that keeps those rules and repeats in step with the round before, though the search may pass one over for its looks. That just the chains next to an sc are measured as arches is checked for every round, and the program panics if they aren't.

**Without clusters.** The rules above hold for the plain rounds too. It's proved that:
- each cl becomes a dc and each tr-cl a tr, and the ring, the other stitches, the chains between them, the picots, the places worked into, the repeats and the circles stay the same
- a design is refused if one of its rounds would be outside the tolerance in plain stitches, and for no other reason
- no round has a cluster left, even where it begins

That plain stitches keep their places and reach is checked for every round, and the program panics if they don't.

**The command.** The finished diameter is checked on every run. Once the options have been read, it's proved that:
- the chart and the instructions are made from one doily, which has your sizes and tolerance, and is within one dc height of your diameter
- instructions are only printed once the chart is saved where you asked, and exit code 0 means that both were written without an error
- the chart isn't saved over the file that standard output was found to be going to
- if no doily is found, or it can't be worked without clusters as you asked, nothing is saved, no instructions are printed and the exit code is 1
- measurements that break a limit under "If you don't get a doily", and no others, are refused before any search: a message is given, nothing is saved, no instructions are printed and the exit code is 2

Reading the options, dividing by a count, rounding and refusing a length under 0.1mm or over 10000cm are only tested. So are the title and what each message says.

**The stitches.** Each round is turned into a list of marks for the chart, and a list of steps for the instructions. It's proved that:
- both lists have the same number of each stitch as the round needs, counting beginning chains and slip stitches
- the steps slip just as far as the first place to work into, and skip just enough to get from each such place to the next

**The slip stitches.** It's proved that each slip stitch that's laid out gets a dot, and that no two of those dots touch. Collecting them from the rounds, putting them back and drawing them are only tested, and so is that each stays beside its place, and only moves if it would touch another.

**Only tested.** The proofs stop at those lists and dots. They don't cover the order of the stitches in the lists, where the other marks stand, or the SVG and English that you get, including the ring, the keys and the printed counts and sizes. So it's only tested that those show every round, match each other, and have no cluster if you asked for none. The tests use generated patterns:
- A test crocheter, who knows only the printed words, works each pattern stitch by stitch. What she makes is compared with the rules, and with the printed counts, size, gauge and lengths.
- A test reader tells the chart's symbols apart by their shapes. They have to be her stitches, in her order, each standing on the place that she worked it into. The chart has to be to scale, symmetrical, numbered, on its page and true to its key. No number may be painted over a symbol, and a round's beginning chains have to be clear of the posts of the cluster that they lead up to. No two slip stitches may touch. Other symbols can overlap, and numbers can be crowded.

It's also only tested that:
- the search finds a doily, with a center and an edging
- the search passes over a fan that's too wide, a figure that leans far and a space that's overcrowded, which isn't judged again without clusters
- a title alone makes its pattern again
- a title fits the page, if it has an optional size or a tolerance, or is without clusters
- a title goes on giving the same pattern

Nothing proves that the program can't panic.

## The code

The modules are in src/:
- `main` runs the command. `lengths` reads and shows lengths, and `options` turns the command line into a gauge. `refusals` holds the limits, `advice` says what to try if there's no doily, and `title` names the pattern.
- `gauge` and `motif` describe stitches and their sizes. `levels` finds how high each place stands. `round` and `doily` hold the rules.
- `vocabulary` and `bands` propose rounds, `fitting` chooses their chains, `layout` and `symmetry` weed out the ugly ones, and `composer` searches.
- `symbols` says what the hook makes, and `script` and `instructions` write it.
- `marks` lays out each round's symbols between the points of `spot`, with `outline` for each stitch or space and `cross` for an sc. `numbers` places the rounds' numbers, `dots` keeps the slip stitches apart, and `chart` draws it all.
- For the proofs, `asked` restates what the options ask for, `estimates` the estimates above, and `plain` what replacing clusters means. They're kept apart from the code that they check. `periods` has lemmas.

A module's tests are beside it, in a .tests file of its name. `pattern.tests` checks whole patterns, with the help of `crocheter`, `reach`, `chart_reader` and `placement`. `hands` has the tests' sizes, and `command` runs the program for them on a simulated machine.

The scripts in test/ run the built program. patterns.sh compares its instructions with those in test/patterns/ and checks their charts, seeds.sh checks larger patterns by their checksums, outputs.sh writes to real files and pipes, and run.sh tries the largest sizes.
