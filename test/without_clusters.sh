#!/bin/sh
# Whole patterns, word for word, with their clusters and without.
set -eu

expect_pattern() {
  "$PROGRAM" "$@" --chart doily.svg > doily.txt < /dev/null
  diff - doily.txt
}

# A design with clusters in every round
cat > clusters.txt <<'END'
Doily no. 1: 5cm, in stitches of 2mm by 5mm

Size: about 4.91 cm across, in 4 rounds.
Gauge: 10 dc or 10 ch are 2 cm long, and 10 rows of dc are 5 cm high.
Flatness: each round's estimated length is within 5% of its circle.

Stitches (US terms)
  ch         chain
  sl st      slip stitch
  sc         single crochet
  cl         3-dc cluster: keep each stitch's last loop on the hook, then draw through all loops
  tr-cl      3-tr cluster: keep each stitch's last loop on the hook, then draw through all loops
  beg-cl     2-dc cluster: keep each stitch's last loop on the hook, then draw through all loops
  beg-tr-cl  2-tr cluster: keep each stitch's last loop on the hook, then draw through all loops
  picot      ch-3 picot: ch 3, sl st in top of the stitch just made
  sp         the space under a chain

Don't turn the work. To reach the "next" space or stitch, pass over any of another kind.

Ring: Ch 8, join with sl st in first ch.

Rnd 1: Ch 2, beg-cl in ring, *ch 2, cl in ring; rep from * 6 more times, ch 2; join with sl st in top of beg-cl.
  Count: 8 cl, 8 ch-2 sps.
  Length: 4.8 cm, on a circle of 4.74 cm.

Rnd 2: Sl st in next ch, ch 2, beg-cl in same sp, *ch 4, cl in next ch-2 sp; rep from * 6 more times, ch 4; join with sl st in top of beg-cl.
  Count: 8 cl, 8 ch-4 sps.
  Length: 8 cm, on a circle of 7.88 cm.

Rnd 3: Sl st in next 2 ch, ch 3, (beg-tr-cl, ch 3, tr-cl) in same sp, *ch 3, (tr-cl, ch 3, tr-cl) in next ch-4 sp; rep from * 6 more times, ch 3; join with sl st in top of beg-tr-cl.
  Count: 16 tr-cl, 16 ch-3 sps.
  Length: 12.8 cm, on a circle of 12.28 cm.

Rnd 4: Sl st in next 2 ch, ch 2, (beg-cl, ch 3, cl, picot, ch 3, cl) in same sp, *sc in next ch-3 sp,** (cl, ch 3, cl, picot, ch 3, cl) in next ch-3 sp; rep from * 6 more times, then from * to ** once; join with sl st in top of beg-cl.
  Count: 24 cl, 8 picot, 8 sc, 16 ch-3 sps.
  Length: 16 cm, on a circle of 15.42 cm.

Fasten off and weave in the ends. Dampen the doily, and pin it out by its picots to dry.
END
expect_pattern --diameter 5cm --width 2mm --height 5mm --seed 1 < clusters.txt
expect_pattern --diameter 5cm --width 2mm --height 5mm --tolerance 5 --seed 1 < clusters.txt

# The same in plain stitches
expect_pattern --diameter 5cm --width 2mm --height 5mm --seed 1 --without-clusters <<'END'
Doily no. 1: 5cm, in stitches of 2mm by 5mm, without clusters

Size: about 4.91 cm across, in 4 rounds.
Gauge: 10 dc or 10 ch are 2 cm long, and 10 rows of dc are 5 cm high.
Flatness: each round's estimated length is within 5% of its circle.

Stitches (US terms)
  ch         chain
  sl st      slip stitch
  sc         single crochet
  dc         double crochet
  tr         treble crochet
  picot      ch-3 picot: ch 3, sl st in top of the stitch just made
  sp         the space under a chain

Don't turn the work. To reach the "next" space or stitch, pass over any of another kind.

Ring: Ch 8, join with sl st in first ch.

Rnd 1: Ch 3 (counts as dc), *ch 2, dc in ring; rep from * 6 more times, ch 2; join with sl st in top of beginning ch-3.
  Count: 8 dc, 8 ch-2 sps.
  Length: 4.8 cm, on a circle of 4.74 cm.

Rnd 2: Sl st in next ch, ch 3 (counts as dc), *ch 4, dc in next ch-2 sp; rep from * 6 more times, ch 4; join with sl st in top of beginning ch-3.
  Count: 8 dc, 8 ch-4 sps.
  Length: 8 cm, on a circle of 7.88 cm.

Rnd 3: Sl st in next 2 ch, ch 4 (counts as tr), (ch 3, tr) in same sp, *ch 3, (tr, ch 3, tr) in next ch-4 sp; rep from * 6 more times, ch 3; join with sl st in top of beginning ch-4.
  Count: 16 tr, 16 ch-3 sps.
  Length: 12.8 cm, on a circle of 12.28 cm.

Rnd 4: Sl st in next 2 ch, ch 3 (counts as dc), (ch 3, dc, picot, ch 3, dc) in same sp, *sc in next ch-3 sp,** (dc, ch 3, dc, picot, ch 3, dc) in next ch-3 sp; rep from * 6 more times, then from * to ** once; join with sl st in top of beginning ch-3.
  Count: 24 dc, 8 picot, 8 sc, 16 ch-3 sps.
  Length: 16 cm, on a circle of 15.42 cm.

Fasten off and weave in the ends. Dampen the doily, and pin it out by its picots to dry.
END

# A design that had none still says so in its title.
expect_pattern --without-clusters --diameter 5cm --width 2mm --height 5mm --seed 14 <<'END'
Doily no. 14: 5cm, in stitches of 2mm by 5mm, without clusters

Size: about 4.91 cm across, in 4 rounds.
Gauge: 10 dc or 10 ch are 2 cm long, and 10 rows of dc are 5 cm high.
Flatness: each round's estimated length is within 5% of its circle.

Stitches (US terms)
  ch         chain
  sl st      slip stitch
  sc         single crochet
  dc         double crochet
  tr         treble crochet
  picot      ch-3 picot: ch 3, sl st in top of the stitch just made
  sp         the space under a chain

Don't turn the work. To reach the "next" space or stitch, pass over any of another kind.

Ring: Ch 8, join with sl st in first ch.

Rnd 1: Ch 3 (counts as dc), 23 dc in ring; join with sl st in top of beginning ch-3.
  Count: 24 dc.
  Length: 4.8 cm, on a circle of 4.74 cm.

Rnd 2: Sl st in next dc, ch 3 (counts as dc), (ch 2, dc) in same st, *ch 1, skip 2 dc, (dc, ch 2, dc) in next dc; rep from * 6 more times, ch 1; join with sl st in top of beginning ch-3.
  Count: 16 dc, 8 ch-2 sps, 8 ch-1 sps.
  Length: 8 cm, on a circle of 7.88 cm.

Rnd 3: Sl st in next ch, ch 4 (counts as tr), (ch 2, tr) in same sp, *(tr, ch 2, tr) in next ch-1 sp,** (tr, ch 2, tr) in next ch-2 sp; rep from * 6 more times, then from * to ** once; join with sl st in top of beginning ch-4.
  Count: 32 tr, 16 ch-2 sps.
  Length: 12.8 cm, on a circle of 12.28 cm.

Rnd 4: Sl st in next ch, ch 3 (counts as dc), (ch 1, dc, picot, ch 1, dc, ch 1, dc, picot, ch 1, dc) in same sp, *sc in next ch-2 sp,** (dc, ch 1, dc, picot, ch 1, dc, ch 1, dc, picot, ch 1, dc) in next ch-2 sp; rep from * 6 more times, then from * to ** once; join with sl st in top of beginning ch-3.
  Count: 40 dc, 16 picot, 8 sc, 32 ch-1 sps.
  Length: 16 cm, on a circle of 15.42 cm.

Fasten off and weave in the ends. Dampen the doily, and pin it out by its picots to dry.
END

# In her own sizes
expect_pattern --diameter 2.5in --width 2mm --height 5mm --without-clusters --chain 1.7mm --tr-height 7.5mm --seed 1 <<'END'
Doily no. 1: 2.5in, in stitches of 2mm by 5mm, ch 1.7mm, tr 7.5mm, without clusters

Size: about 2.66 in across, in 6 rounds.
Gauge: 10 dc are 0.79 in long, 10 ch 0.67 in, and 10 cl 0.79 in. 10 rows of dc are 1.97 in high, of sc 0.79 in, and of tr 2.95 in.
Flatness: each round's estimated length is within 5% of its circle.

Stitches (US terms)
  ch         chain
  sl st      slip stitch
  sc         single crochet
  dc         double crochet
  tr         treble crochet
  picot      ch-3 picot: ch 3, sl st in top of the stitch just made
  sp         the space under a chain

Don't turn the work. To reach the "next" space or stitch, pass over any of another kind.

Ring: Ch 8, join with sl st in first ch.

Rnd 1: Ch 3 (counts as dc), *ch 2, dc in ring; rep from * 6 more times, ch 2; join with sl st in top of beginning ch-3.
  Count: 8 dc, 8 ch-2 sps.
  Length: 1.7 in, on a circle of 1.77 in.

Rnd 2: Sl st in next ch, ch 1, 2 sc in same sp, *ch 3, 2 sc in next ch-2 sp; rep from * 6 more times, ch 3; join with sl st in first sc.
  Count: 16 sc, 8 ch-3 sps.
  Length: 2.54 in, on a circle of 2.65 in.

Rnd 3: Sl st in next sc, sl st in next 2 ch, ch 4 (counts as tr), (ch 2, tr) in same sp, *ch 4, (tr, ch 2, tr) in next ch-3 sp; rep from * 6 more times, ch 4; join with sl st in top of beginning ch-4.
  Count: 16 tr, 8 ch-2 sps, 8 ch-4 sps.
  Length: 4.47 in, on a circle of 4.5 in.

Rnd 4: Sl st in next ch, ch 1, sc in same sp, *ch 1, (dc, ch 2, dc, ch 2, dc) in next ch-4 sp, ch 1,** sc in next ch-2 sp; rep from * 6 more times, then from * to ** once; join with sl st in first sc.
  Count: 8 sc, 24 dc, 16 ch-1 sps, 16 ch-2 sps.
  Length: 5.52 in, on a circle of 5.74 in.

Rnd 5: Sl st in next ch, sl st in next dc, sl st in next ch, ch 1, sc in same sp, *ch 7, sc in next ch-2 sp, ch 7,** skip 2 sp, sc in next ch-2 sp; rep from * 6 more times, then from * to ** once; join with sl st in first sc.
  Count: 16 sc, 16 ch-7 sps.
  Length: 7.26 in, on a circle of 7.12 in.

Rnd 6: Sl st in next 4 ch, ch 3 (counts as dc), (4 dc, picot, 4 dc) in same sp, *ch 2, sc in next ch-7 sp, ch 2,** (5 dc, picot, 4 dc) in next ch-7 sp; rep from * 6 more times, then from * to ** once; join with sl st in top of beginning ch-3.
  Count: 72 dc, 8 picot, 8 sc, 16 ch-2 sps.
  Length: 8.01 in, on a circle of 8.35 in.

Fasten off and weave in the ends. Dampen the doily, and pin it out by its picots to dry.
END

# At another tolerance
expect_pattern --diameter 5cm --width 2mm --height 5mm --without-clusters --tolerance 8 --chain 1.7mm --seed 1 <<'END'
Doily no. 1: 5cm, in stitches of 2mm by 5mm, ch 1.7mm, tolerance 8, without clusters

Size: about 4.94 cm across, in 4 rounds.
Gauge: 10 dc are 2 cm long, 10 ch 1.7 cm, and 10 cl 2 cm. 10 rows of dc are 5 cm high, of sc 2 cm, and of tr 7 cm.
Flatness: each round's estimated length is within 8% of its circle.

Stitches (US terms)
  ch         chain
  sl st      slip stitch
  sc         single crochet
  dc         double crochet
  tr         treble crochet
  picot      ch-3 picot: ch 3, sl st in top of the stitch just made
  sp         the space under a chain

Don't turn the work. To reach the "next" space or stitch, pass over any of another kind.

Ring: Ch 10, join with sl st in first ch.

Rnd 1: Ch 4 (counts as tr), 29 tr in ring; join with sl st in top of beginning ch-4.
  Count: 30 tr.
  Length: 6 cm, on a circle of 6.1 cm.

Rnd 2: Sl st in next tr, ch 1, sc in same st, *ch 2, skip 2 tr, (2 dc, ch 2, 2 dc) in next tr, ch 2,** skip 2 tr, sc in next tr; rep from * 3 more times, then from * to ** once; join with sl st in first sc.
  Count: 5 sc, 20 dc, 15 ch-2 sps.
  Length: 9.42 cm, on a circle of 9.24 cm.

Rnd 3: Sl st in next ch, ch 1, sc in same sp, *ch 2, (2 dc, ch 2, 2 dc) in next ch-2 sp, ch 2, sc in next ch-2 sp, ch 3,** sc in next ch-2 sp; rep from * 3 more times, then from * to ** once; join with sl st in first sc.
  Count: 10 sc, 20 dc, 15 ch-2 sps, 5 ch-3 sps.
  Length: 12.46 cm, on a circle of 12.38 cm.

Rnd 4: Sl st in next ch, ch 3 (counts as dc), (2 dc, picot, 2 dc) in same sp, *ch 1, sc in next ch-2 sp, ch 1, (3 dc, picot, 2 dc) in next ch-2 sp, ch 1, sc in next ch-3 sp, ch 1,** (3 dc, picot, 2 dc) in next ch-2 sp; rep from * 3 more times, then from * to ** once; join with sl st in top of beginning ch-3.
  Count: 50 dc, 10 picot, 10 sc, 20 ch-1 sps.
  Length: 14.72 cm, on a circle of 15.52 cm.

Fasten off and weave in the ends. Dampen the doily, and pin it out by its picots to dry.
END
