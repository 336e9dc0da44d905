#!/bin/sh
# Whole patterns, word for word, in sizes that are at or near their estimates.
set -eu

expect_pattern() {
  "$PROGRAM" "$@" --chart doily.svg > doily.txt < /dev/null
  diff - doily.txt
}

# Exactly 0.4 of the height, which rounds to a micrometer over its estimate
expect_pattern --diameter 8in --width 0.08in --height 0.18in --seed 1 --sc-height 0.072in <<'END'
Doily no. 1: 8in, in stitches of 0.08in by 0.18in, sc 0.07201in

Size: about 7.88 in across, in 19 rounds.
Gauge: 10 dc are 0.8 in long, 10 ch 0.8 in, and 10 cl 0.8 in. 10 rows of dc are 1.8 in high, of sc 0.72 in, and of tr 2.52 in.
Flatness: each round's estimated length is within 5% of its circle.

Stitches (US terms)
  ch         chain
  sl st      slip stitch
  sc         single crochet
  dc         double crochet
  tr         treble crochet
  cl         3-dc cluster: keep each stitch's last loop on the hook, then draw through all loops
  tr-cl      3-tr cluster: keep each stitch's last loop on the hook, then draw through all loops
  beg-cl     2-dc cluster: keep each stitch's last loop on the hook, then draw through all loops
  beg-tr-cl  2-tr cluster: keep each stitch's last loop on the hook, then draw through all loops
  picot      ch-3 picot: ch 3, sl st in top of the stitch just made
  sp         the space under a chain

Don't turn the work. To reach the "next" space or stitch, pass over any of another kind.

Ring: Ch 7, join with sl st in first ch.

Rnd 1: Ch 3, beg-tr-cl in ring, *ch 3, tr-cl in ring; rep from * 5 more times, ch 3; join with sl st in top of beg-tr-cl.
  Count: 7 tr-cl, 7 ch-3 sps.
  Length: 2.24 in, on a circle of 2.14 in.

Rnd 2: Sl st in next 2 ch, ch 3 (counts as dc), *ch 5, dc in next ch-3 sp; rep from * 5 more times, ch 5; join with sl st in top of beginning ch-3.
  Count: 7 dc, 7 ch-5 sps.
  Length: 3.36 in, on a circle of 3.27 in.

Rnd 3: Ch 3 (counts as dc), *7 dc in next ch-5 sp,** dc in next dc; rep from * 5 more times, then from * to ** once; join with sl st in top of beginning ch-3.
  Count: 56 dc.
  Length: 4.48 in, on a circle of 4.4 in.

Rnd 4: Ch 1, sc in same st, *ch 5, skip 3 dc, sc in next dc; rep from * 12 more times, ch 5; join with sl st in first sc.
  Count: 14 sc, 14 ch-5 sps.
  Length: 5.6 in, on a circle of 5.61 in.

Rnd 5: Sl st in next 3 ch, ch 3 (counts as dc), 4 dc in same sp, *ch 1, 5 dc in next ch-5 sp; rep from * 12 more times, ch 1; join with sl st in top of beginning ch-3.
  Count: 70 dc, 14 ch-1 sps.
  Length: 6.72 in, on a circle of 6.74 in.

Rnd 6: Sl st in next 2 dc, ch 1, sc in same st, *ch 3, sc in next ch-1 sp, ch 3,** skip 2 dc, sc in next dc; rep from * 12 more times, then from * to ** once; join with sl st in first sc.
  Count: 28 sc, 28 ch-3 sps.
  Length: 7.62 in, on a circle of 7.65 in.

Rnd 7: Sl st in next 2 ch, ch 4 (counts as tr), (ch 2, tr) in same sp, *(tr, ch 2, tr) in next ch-3 sp; rep from * 26 more times; join with sl st in top of beginning ch-4.
  Count: 56 tr, 28 ch-2 sps.
  Length: 8.96 in, on a circle of 9.23 in.

Rnd 8: Sl st in next ch, ch 4 (counts as tr), 2 tr in same sp, *ch 2, 3 tr in next ch-2 sp; rep from * 26 more times, ch 2; join with sl st in top of beginning ch-4.
  Count: 84 tr, 28 ch-2 sps.
  Length: 11.2 in, on a circle of 10.81 in.

Rnd 9: Sl st in next 2 tr, sl st in next ch, ch 2, (beg-cl, ch 3, cl) in same sp, *ch 3, sc in next ch-2 sp, ch 3,** (cl, ch 3, cl) in next ch-2 sp; rep from * 12 more times, then from * to ** once; join with sl st in top of beg-cl.
  Count: 28 cl, 14 sc, 42 ch-3 sps.
  Length: 12.1 in, on a circle of 11.94 in.

Rnd 10: Sl st in next 2 ch, ch 2, (beg-cl, ch 3, cl) in same sp, *ch 1, sc in next ch-3 sp, ch 4, sc in next ch-3 sp, ch 1,** (cl, ch 3, cl) in next ch-3 sp; rep from * 12 more times, then from * to ** once; join with sl st in top of beg-cl.
  Count: 28 cl, 28 sc, 14 ch-3 sps, 28 ch-1 sps, 14 ch-4 sps.
  Length: 13.22 in, on a circle of 13.07 in.

Rnd 11: Sl st in next 2 ch, ch 3 (counts as dc), 3 dc in same sp, *ch 5, skip 1 sp, sc in next ch-4 sp, ch 5,** skip 1 sp, 4 dc in next ch-3 sp; rep from * 12 more times, then from * to ** once; join with sl st in top of beginning ch-3.
  Count: 56 dc, 14 sc, 28 ch-5 sps.
  Length: 14.56 in, on a circle of 14.28 in.

Rnd 12: Ch 4 (counts as tr), *[ch 1, tr in next dc] 3 times, ch 1, sc in next ch-5 sp, ch 5, sc in next ch-5 sp, ch 1,** tr in next dc; rep from * 12 more times, then from * to ** once; join with sl st in top of beginning ch-4.
  Count: 56 tr, 28 sc, 70 ch-1 sps, 14 ch-5 sps.
  Length: 16.35 in, on a circle of 15.86 in.

Rnd 13: Sl st in next ch, ch 3, beg-tr-cl in same sp, *[ch 2, tr-cl in next ch-1 sp] 2 times, ch 5, skip 1 sp, sc in next ch-5 sp, ch 5,** skip 1 sp, tr-cl in next ch-1 sp; rep from * 12 more times, then from * to ** once; join with sl st in top of beg-tr-cl.
  Count: 42 tr-cl, 14 sc, 28 ch-2 sps, 28 ch-5 sps.
  Length: 17.92 in, on a circle of 17.45 in.

Rnd 14: Sl st in next ch, ch 3 (counts as dc), (ch 2, dc) in same sp, *(dc, ch 2, dc) in next ch-2 sp, [(dc, ch 2, dc) in next ch-5 sp] 2 times,** (dc, ch 2, dc) in next ch-2 sp; rep from * 12 more times, then from * to ** once; join with sl st in top of beginning ch-3.
  Count: 112 dc, 56 ch-2 sps.
  Length: 17.92 in, on a circle of 18.58 in.

Rnd 15: Sl st in next ch, ch 1, sc in same sp, *ch 4, sc in next ch-2 sp; rep from * 54 more times, ch 4; join with sl st in first sc.
  Count: 56 sc, 56 ch-4 sps.
  Length: 18.82 in, on a circle of 19.63 in.

Rnd 16: Sl st in next 2 ch, ch 3 (counts as dc), 6 dc in same sp, *ch 2, skip 1 sp, 7 dc in next ch-4 sp; rep from * 26 more times, ch 2; join with sl st in top of beginning ch-3.
  Count: 196 dc, 28 ch-2 sps.
  Length: 20.16 in, on a circle of 20.76 in.

Rnd 17: Sl st in next 3 dc, ch 1, sc in same st, *ch 5, sc in next ch-2 sp, ch 5,** skip 3 dc, sc in next dc; rep from * 26 more times, then from * to ** once; join with sl st in first sc.
  Count: 56 sc, 56 ch-5 sps.
  Length: 22.4 in, on a circle of 21.97 in.

Rnd 18: Sl st in next 3 ch, ch 1, sc in same sp, *ch 5, sc in next ch-5 sp; rep from * 54 more times, ch 5; join with sl st in first sc.
  Count: 56 sc, 56 ch-5 sps.
  Length: 22.4 in, on a circle of 23.18 in.

Rnd 19: Sl st in next 3 ch, ch 4 (counts as tr), (4 tr, picot, 4 tr) in same sp, *ch 1, sc in next ch-5 sp, ch 1,** (5 tr, picot, 4 tr) in next ch-5 sp; rep from * 26 more times, then from * to ** once; join with sl st in top of beginning ch-4.
  Count: 252 tr, 28 picot, 28 sc, 56 ch-1 sps.
  Length: 25.98 in, on a circle of 24.76 in.

Fasten off and weave in the ends. Dampen the doily, and pin it out by its picots to dry.
END

# Exactly 1.4 of the height, which rounds to two over
expect_pattern --diameter 4in --width 0.08in --height 1.5in/8 --seed 1 --tr-height 2.1in/8 <<'END'
Doily no. 1: 4in, in stitches of 0.08in by 0.18748in, tr 0.26252in

Size: about 3.97 in across, in 10 rounds.
Gauge: 10 dc are 0.8 in long, 10 ch 0.8 in, and 10 cl 0.8 in. 10 rows of dc are 1.87 in high, of sc 0.75 in, and of tr 2.62 in.
Flatness: each round's estimated length is within 5% of its circle.

Stitches (US terms)
  ch         chain
  sl st      slip stitch
  sc         single crochet
  dc         double crochet
  tr-cl      3-tr cluster: keep each stitch's last loop on the hook, then draw through all loops
  beg-tr-cl  2-tr cluster: keep each stitch's last loop on the hook, then draw through all loops
  picot      ch-3 picot: ch 3, sl st in top of the stitch just made
  sp         the space under a chain

Don't turn the work. To reach the "next" space or stitch, pass over any of another kind.

Ring: Ch 10, join with sl st in first ch.

Rnd 1: Ch 3, beg-tr-cl in ring, *ch 2, tr-cl in ring; rep from * 8 more times, ch 2; join with sl st in top of beg-tr-cl.
  Count: 10 tr-cl, 10 ch-2 sps.
  Length: 2.4 in, on a circle of 2.45 in.

Rnd 2: Sl st in next ch, ch 1, sc in same sp, *ch 4, sc in next ch-2 sp; rep from * 8 more times, ch 4; join with sl st in first sc.
  Count: 10 sc, 10 ch-4 sps.
  Length: 3.36 in, on a circle of 3.52 in.

Rnd 3: Sl st in next 2 ch, ch 1, sc in same sp, *ch 3, (2 dc, ch 2, 2 dc) in next ch-4 sp, ch 3,** sc in next ch-4 sp; rep from * 3 more times, then from * to ** once; join with sl st in first sc.
  Count: 5 sc, 20 dc, 10 ch-3 sps, 5 ch-2 sps.
  Length: 4.72 in, on a circle of 4.7 in.

Rnd 4: Sl st in next 2 ch, ch 1, sc in same sp, *ch 2, (2 dc, ch 2, 2 dc) in next ch-2 sp, ch 2, sc in next ch-3 sp, ch 4,** sc in next ch-3 sp; rep from * 3 more times, then from * to ** once; join with sl st in first sc.
  Count: 10 sc, 20 dc, 15 ch-2 sps, 5 ch-4 sps.
  Length: 5.76 in, on a circle of 5.88 in.

Rnd 5: Sl st in next ch, ch 1, sc in same sp, *ch 1, (2 dc, ch 2, 2 dc) in next ch-2 sp, ch 1, sc in next ch-2 sp, ch 4, sc in next ch-4 sp, ch 4,** sc in next ch-2 sp; rep from * 3 more times, then from * to ** once; join with sl st in first sc.
  Count: 15 sc, 20 dc, 10 ch-1 sps, 5 ch-2 sps, 10 ch-4 sps.
  Length: 6.8 in, on a circle of 7.06 in.

Rnd 6: Sl st in next ch, sl st in next 2 dc, sl st in next ch, ch 3 (counts as dc), (dc, ch 2, 2 dc) in same sp, *ch 5, skip 1 sp, sc in next ch-4 sp, ch 5, sc in next ch-4 sp, ch 5,** skip 1 sp, (2 dc, ch 2, 2 dc) in next ch-2 sp; rep from * 3 more times, then from * to ** once; join with sl st in top of beginning ch-3.
  Count: 20 dc, 10 sc, 5 ch-2 sps, 15 ch-5 sps.
  Length: 8 in, on a circle of 8.28 in.

Rnd 7: Sl st in next dc, sl st in next ch, ch 3 (counts as dc), (ch 3, dc) in same sp, *[ch 1, (dc, ch 3, dc) in next ch-5 sp] 3 times, ch 1,** (dc, ch 3, dc) in next ch-2 sp; rep from * 3 more times, then from * to ** once; join with sl st in top of beginning ch-3.
  Count: 40 dc, 20 ch-3 sps, 20 ch-1 sps.
  Length: 9.6 in, on a circle of 9.46 in.

Rnd 8: Sl st in next 2 ch, ch 1, sc in same sp, *ch 3, sc in next ch-1 sp, ch 3,** sc in next ch-3 sp; rep from * 18 more times, then from * to ** once; join with sl st in first sc.
  Count: 40 sc, 40 ch-3 sps.
  Length: 10.88 in, on a circle of 10.38 in.

Rnd 9: Sl st in next 2 ch, ch 1, sc in same sp, *ch 3, sc in next ch-3 sp; rep from * 38 more times, ch 3; join with sl st in first sc.
  Count: 40 sc, 40 ch-3 sps.
  Length: 10.88 in, on a circle of 11.31 in.

Rnd 10: Sl st in next 2 ch, ch 1, sc in same sp, *(4 dc, picot, 3 dc) in next ch-3 sp,** sc in next ch-3 sp; rep from * 18 more times, then from * to ** once; join with sl st in first sc.
  Count: 20 sc, 140 dc, 20 picot.
  Length: 12.8 in, on a circle of 12.48 in.

Fasten off and weave in the ends. Dampen the doily, and pin it out by its picots to dry.
END

# Two micrometers under, and two over
expect_pattern --diameter 10cm --width 2mm --height 5mm --seed 1 --sc-height 1.998mm --tr-height 7.002mm <<'END'
Doily no. 1: 10cm, in stitches of 2mm by 5mm, sc 1.998mm, tr 7.002mm

Size: about 10.03 cm across, in 9 rounds.
Gauge: 10 dc are 2 cm long, 10 ch 2 cm, and 10 cl 2 cm. 10 rows of dc are 5 cm high, of sc 2 cm, and of tr 7 cm.
Flatness: each round's estimated length is within 5% of its circle.

Stitches (US terms)
  ch         chain
  sl st      slip stitch
  sc         single crochet
  dc         double crochet
  cl         3-dc cluster: keep each stitch's last loop on the hook, then draw through all loops
  tr-cl      3-tr cluster: keep each stitch's last loop on the hook, then draw through all loops
  beg-cl     2-dc cluster: keep each stitch's last loop on the hook, then draw through all loops
  beg-tr-cl  2-tr cluster: keep each stitch's last loop on the hook, then draw through all loops
  picot      ch-3 picot: ch 3, sl st in top of the stitch just made
  sp         the space under a chain

Don't turn the work. To reach the "next" space or stitch, pass over any of another kind.

Ring: Ch 8, join with sl st in first ch.

Rnd 1: Ch 2, beg-cl in ring, *ch 2, cl in ring; rep from * 6 more times, ch 2; join with sl st in top of beg-cl.
  Count: 8 cl, 8 ch-2 sps.
  Length: 4.8 cm, on a circle of 4.74 cm.

Rnd 2: Sl st in next ch, ch 1, sc in same sp, *ch 5, sc in next ch-2 sp; rep from * 6 more times, ch 5; join with sl st in first sc.
  Count: 8 sc, 8 ch-5 sps.
  Length: 8 cm, on a circle of 7.88 cm.

Rnd 3: Sl st in next 3 ch, ch 2, (beg-cl, ch 2, cl) in same sp, *ch 3, (cl, ch 2, cl) in next ch-5 sp; rep from * 6 more times, ch 3; join with sl st in top of beg-cl.
  Count: 16 cl, 8 ch-2 sps, 8 ch-3 sps.
  Length: 11.2 cm, on a circle of 11.02 cm.

Rnd 4: Sl st in next ch, ch 2, (beg-cl, ch 3, cl) in same sp, *ch 2, sc in next ch-3 sp, ch 2,** (cl, ch 3, cl) in next ch-2 sp; rep from * 6 more times, then from * to ** once; join with sl st in top of beg-cl.
  Count: 16 cl, 8 sc, 8 ch-3 sps, 16 ch-2 sps.
  Length: 14.72 cm, on a circle of 14.17 cm.

Rnd 5: Sl st in next 2 ch, ch 2, (beg-cl, ch 3, cl) in same sp, *ch 1, sc in next ch-2 sp, ch 3, sc in next ch-2 sp, ch 1,** (cl, ch 3, cl) in next ch-3 sp; rep from * 6 more times, then from * to ** once; join with sl st in top of beg-cl.
  Count: 16 cl, 16 sc, 16 ch-3 sps, 16 ch-1 sps.
  Length: 17.6 cm, on a circle of 17.31 cm.

Rnd 6: Sl st in next 2 ch, ch 2, (beg-cl, ch 3, cl) in same sp, *ch 4, skip 1 sp, sc in next ch-3 sp, ch 4,** skip 1 sp, (cl, ch 3, cl) in next ch-3 sp; rep from * 6 more times, then from * to ** once; join with sl st in top of beg-cl.
  Count: 16 cl, 8 sc, 8 ch-3 sps, 16 ch-4 sps.
  Length: 19.84 cm, on a circle of 20.45 cm.

Rnd 7: Sl st in next 2 ch, ch 2, (beg-cl, ch 3, cl) in same sp, *ch 2, sc in next ch-4 sp, ch 6, sc in next ch-4 sp, ch 2,** (cl, ch 3, cl) in next ch-3 sp; rep from * 6 more times, then from * to ** once; join with sl st in top of beg-cl.
  Count: 16 cl, 16 sc, 8 ch-3 sps, 16 ch-2 sps, 8 ch-6 sps.
  Length: 24 cm, on a circle of 23.97 cm.

Rnd 8: Sl st in next 2 ch, ch 3, (beg-tr-cl, ch 2, tr-cl) in same sp, *ch 5, skip 1 sp, (tr-cl, ch 2, tr-cl) in next ch-6 sp, ch 5,** skip 1 sp, (tr-cl, ch 2, tr-cl) in next ch-3 sp; rep from * 6 more times, then from * to ** once; join with sl st in top of beg-tr-cl.
  Count: 32 tr-cl, 16 ch-2 sps, 16 ch-5 sps.
  Length: 28.8 cm, on a circle of 28.37 cm.

Rnd 9: Sl st in next ch, ch 1, sc in same sp, *(dc, ch 1, dc, picot, ch 1, dc, ch 1, dc, picot, ch 1, dc) in next ch-5 sp,** sc in next ch-2 sp; rep from * 14 more times, then from * to ** once; join with sl st in first sc.
  Count: 16 sc, 80 dc, 32 picot, 64 ch-1 sps.
  Length: 32 cm, on a circle of 31.51 cm.

Fasten off and weave in the ends. Dampen the doily, and pin it out by its picots to dry.
END

# Three over is a size of her own.
expect_pattern --diameter 10cm --width 2mm --height 5mm --seed 1 --sc-height 2.003mm <<'END'
Doily no. 1: 10cm, in stitches of 2mm by 5mm, sc 2.003mm

Size: about 10.31 cm across, in 10 rounds.
Gauge: 10 dc are 2 cm long, 10 ch 2 cm, and 10 cl 2 cm. 10 rows of dc are 5 cm high, of sc 2 cm, and of tr 7 cm.
Flatness: each round's estimated length is within 5% of its circle.

Stitches (US terms)
  ch         chain
  sl st      slip stitch
  sc         single crochet
  dc         double crochet
  tr         treble crochet
  cl         3-dc cluster: keep each stitch's last loop on the hook, then draw through all loops
  beg-cl     2-dc cluster: keep each stitch's last loop on the hook, then draw through all loops
  picot      ch-3 picot: ch 3, sl st in top of the stitch just made
  sp         the space under a chain

Don't turn the work. To reach the "next" space or stitch, pass over any of another kind.

Ring: Ch 8, join with sl st in first ch.

Rnd 1: Ch 2, beg-cl in ring, *ch 2, cl in ring; rep from * 6 more times, ch 2; join with sl st in top of beg-cl.
  Count: 8 cl, 8 ch-2 sps.
  Length: 4.8 cm, on a circle of 4.74 cm.

Rnd 2: Sl st in next ch, ch 3 (counts as dc), (ch 3, dc) in same sp, *(dc, ch 3, dc) in next ch-2 sp; rep from * 6 more times; join with sl st in top of beginning ch-3.
  Count: 16 dc, 8 ch-3 sps.
  Length: 8 cm, on a circle of 7.88 cm.

Rnd 3: Sl st in next 2 ch, ch 3 (counts as dc), 4 dc in same sp, *ch 2, 5 dc in next ch-3 sp; rep from * 6 more times, ch 2; join with sl st in top of beginning ch-3.
  Count: 40 dc, 8 ch-2 sps.
  Length: 11.2 cm, on a circle of 11.02 cm.

Rnd 4: Sl st in next 2 dc, ch 1, sc in same st, *ch 4, sc in next ch-2 sp, ch 4,** skip 2 dc, sc in next dc; rep from * 6 more times, then from * to ** once; join with sl st in first sc.
  Count: 16 sc, 16 ch-4 sps.
  Length: 13.44 cm, on a circle of 13.79 cm.

Rnd 5: Sl st in next 2 ch, ch 1, 2 sc in same sp, *ch 4, 2 sc in next ch-4 sp; rep from * 14 more times, ch 4; join with sl st in first sc.
  Count: 32 sc, 16 ch-4 sps.
  Length: 16.64 cm, on a circle of 16.56 cm.

Rnd 6: Sl st in next sc, sl st in next 2 ch, ch 3 (counts as dc), (dc, ch 2, 2 dc) in same sp, *ch 3, sc in next ch-4 sp, ch 3,** (2 dc, ch 2, 2 dc) in next ch-4 sp; rep from * 6 more times, then from * to ** once; join with sl st in top of beginning ch-3.
  Count: 32 dc, 8 sc, 8 ch-2 sps, 16 ch-3 sps.
  Length: 18.88 cm, on a circle of 19.7 cm.

Rnd 7: Sl st in next dc, sl st in next ch, ch 3 (counts as dc), (dc, ch 2, 2 dc) in same sp, *ch 2, sc in next ch-3 sp, ch 4, sc in next ch-3 sp, ch 2,** (2 dc, ch 2, 2 dc) in next ch-2 sp; rep from * 6 more times, then from * to ** once; join with sl st in top of beginning ch-3.
  Count: 32 dc, 16 sc, 24 ch-2 sps, 8 ch-4 sps.
  Length: 23.04 cm, on a circle of 22.84 cm.

Rnd 8: Sl st in next dc, sl st in next ch, ch 1, sc in same sp, *ch 4, sc in next ch-2 sp, ch 4, sc in next ch-4 sp, ch 4, sc in next ch-2 sp, ch 4,** sc in next ch-2 sp; rep from * 6 more times, then from * to ** once; join with sl st in first sc.
  Count: 32 sc, 32 ch-4 sps.
  Length: 26.88 cm, on a circle of 25.61 cm.

Rnd 9: Sl st in next 2 ch, ch 1, 2 sc in same sp, *ch 3, 2 sc in next ch-4 sp; rep from * 30 more times, ch 3; join with sl st in first sc.
  Count: 64 sc, 32 ch-3 sps.
  Length: 28.16 cm, on a circle of 28 cm.

Rnd 10: Sl st in next sc, sl st in next 2 ch, ch 1, sc in same sp, *(tr, ch 1, tr, picot, ch 1, tr, ch 1, tr, picot, ch 1, tr) in next ch-3 sp,** sc in next ch-3 sp; rep from * 14 more times, then from * to ** once; join with sl st in first sc.
  Count: 16 sc, 80 tr, 32 picot, 64 ch-1 sps.
  Length: 32 cm, on a circle of 32.39 cm.

Fasten off and weave in the ends. Dampen the doily, and pin it out by its picots to dry.
END
