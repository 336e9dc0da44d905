Doily no. 1: 8in, in stitches of 0.08in by 0.18in, sc 0.07201in

Size: about 7.88 in across, in 19 rounds.
Gauge: 10 dc are 0.8 in long, 10 ch 0.8 in, and 10 cl 0.8 in. 10 rows of dc are 1.8 in high, of sc 0.72 in, and of tr 2.52 in.
Flatness: each round's estimated length is within 5% of its circle.

Stitches (US terms)
  ch         chain
  sl st      slip stitch
  sc         single crochet
  dc         double crochet
  tr         treble crochet
  cl         3-dc cluster: keep each stitch's last loop on the hook, then draw through all loops
  tr-cl      3-tr cluster: keep each stitch's last loop on the hook, then draw through all loops
  beg-cl     2-dc cluster: keep each stitch's last loop on the hook, then draw through all loops
  beg-tr-cl  2-tr cluster: keep each stitch's last loop on the hook, then draw through all loops
  picot      ch-3 picot: ch 3, sl st in top of the stitch just made
  sp         the space under a chain

Don't turn the work. To reach the "next" space or stitch, pass over any of another kind.

Ring: Ch 7, join with sl st in first ch.

Rnd 1: Ch 3, beg-tr-cl in ring, *ch 3, tr-cl in ring; rep from * 5 more times, ch 3; join with sl st in top of beg-tr-cl.
  Count: 7 tr-cl, 7 ch-3 sps.
  Length: 2.24 in, on a circle of 2.14 in.

Rnd 2: Sl st in next 2 ch, ch 3 (counts as dc), *ch 5, dc in next ch-3 sp; rep from * 5 more times, ch 5; join with sl st in top of beginning ch-3.
  Count: 7 dc, 7 ch-5 sps.
  Length: 3.36 in, on a circle of 3.27 in.

Rnd 3: Ch 3 (counts as dc), *7 dc in next ch-5 sp,** dc in next dc; rep from * 5 more times, then from * to ** once; join with sl st in top of beginning ch-3.
  Count: 56 dc.
  Length: 4.48 in, on a circle of 4.4 in.

Rnd 4: Ch 1, sc in same st, *ch 5, skip 3 dc, sc in next dc; rep from * 12 more times, ch 5; join with sl st in first sc.
  Count: 14 sc, 14 ch-5 sps.
  Length: 5.6 in, on a circle of 5.61 in.

Rnd 5: Sl st in next 3 ch, ch 3 (counts as dc), 4 dc in same sp, *ch 1, 5 dc in next ch-5 sp; rep from * 12 more times, ch 1; join with sl st in top of beginning ch-3.
  Count: 70 dc, 14 ch-1 sps.
  Length: 6.72 in, on a circle of 6.74 in.

Rnd 6: Sl st in next 2 dc, ch 1, sc in same st, *ch 3, sc in next ch-1 sp, ch 3,** skip 2 dc, sc in next dc; rep from * 12 more times, then from * to ** once; join with sl st in first sc.
  Count: 28 sc, 28 ch-3 sps.
  Length: 7.62 in, on a circle of 7.65 in.

Rnd 7: Sl st in next 2 ch, ch 4 (counts as tr), (ch 2, tr) in same sp, *(tr, ch 2, tr) in next ch-3 sp; rep from * 26 more times; join with sl st in top of beginning ch-4.
  Count: 56 tr, 28 ch-2 sps.
  Length: 8.96 in, on a circle of 9.23 in.

Rnd 8: Sl st in next ch, ch 4 (counts as tr), 2 tr in same sp, *ch 2, 3 tr in next ch-2 sp; rep from * 26 more times, ch 2; join with sl st in top of beginning ch-4.
  Count: 84 tr, 28 ch-2 sps.
  Length: 11.2 in, on a circle of 10.81 in.

Rnd 9: Sl st in next 2 tr, sl st in next ch, ch 2, (beg-cl, ch 3, cl) in same sp, *ch 3, sc in next ch-2 sp, ch 3,** (cl, ch 3, cl) in next ch-2 sp; rep from * 12 more times, then from * to ** once; join with sl st in top of beg-cl.
  Count: 28 cl, 14 sc, 42 ch-3 sps.
  Length: 12.1 in, on a circle of 11.94 in.

Rnd 10: Sl st in next 2 ch, ch 2, (beg-cl, ch 3, cl) in same sp, *ch 1, sc in next ch-3 sp, ch 4, sc in next ch-3 sp, ch 1,** (cl, ch 3, cl) in next ch-3 sp; rep from * 12 more times, then from * to ** once; join with sl st in top of beg-cl.
  Count: 28 cl, 28 sc, 14 ch-3 sps, 28 ch-1 sps, 14 ch-4 sps.
  Length: 13.22 in, on a circle of 13.07 in.

Rnd 11: Sl st in next 2 ch, ch 3 (counts as dc), 3 dc in same sp, *ch 5, skip 1 sp, sc in next ch-4 sp, ch 5,** skip 1 sp, 4 dc in next ch-3 sp; rep from * 12 more times, then from * to ** once; join with sl st in top of beginning ch-3.
  Count: 56 dc, 14 sc, 28 ch-5 sps.
  Length: 14.56 in, on a circle of 14.28 in.

Rnd 12: Ch 4 (counts as tr), *[ch 1, tr in next dc] 3 times, ch 1, sc in next ch-5 sp, ch 5, sc in next ch-5 sp, ch 1,** tr in next dc; rep from * 12 more times, then from * to ** once; join with sl st in top of beginning ch-4.
  Count: 56 tr, 28 sc, 70 ch-1 sps, 14 ch-5 sps.
  Length: 16.35 in, on a circle of 15.86 in.

Rnd 13: Sl st in next ch, ch 3, beg-tr-cl in same sp, *[ch 2, tr-cl in next ch-1 sp] 2 times, ch 5, skip 1 sp, sc in next ch-5 sp, ch 5,** skip 1 sp, tr-cl in next ch-1 sp; rep from * 12 more times, then from * to ** once; join with sl st in top of beg-tr-cl.
  Count: 42 tr-cl, 14 sc, 28 ch-2 sps, 28 ch-5 sps.
  Length: 17.92 in, on a circle of 17.45 in.

Rnd 14: Sl st in next ch, ch 3 (counts as dc), (ch 2, dc) in same sp, *(dc, ch 2, dc) in next ch-2 sp, [(dc, ch 2, dc) in next ch-5 sp] 2 times,** (dc, ch 2, dc) in next ch-2 sp; rep from * 12 more times, then from * to ** once; join with sl st in top of beginning ch-3.
  Count: 112 dc, 56 ch-2 sps.
  Length: 17.92 in, on a circle of 18.58 in.

Rnd 15: Sl st in next ch, ch 1, sc in same sp, *ch 4, sc in next ch-2 sp; rep from * 54 more times, ch 4; join with sl st in first sc.
  Count: 56 sc, 56 ch-4 sps.
  Length: 18.82 in, on a circle of 19.63 in.

Rnd 16: Sl st in next 2 ch, ch 3 (counts as dc), 6 dc in same sp, *ch 2, skip 1 sp, 7 dc in next ch-4 sp; rep from * 26 more times, ch 2; join with sl st in top of beginning ch-3.
  Count: 196 dc, 28 ch-2 sps.
  Length: 20.16 in, on a circle of 20.76 in.

Rnd 17: Sl st in next 3 dc, ch 1, sc in same st, *ch 5, sc in next ch-2 sp, ch 5,** skip 3 dc, sc in next dc; rep from * 26 more times, then from * to ** once; join with sl st in first sc.
  Count: 56 sc, 56 ch-5 sps.
  Length: 22.4 in, on a circle of 21.97 in.

Rnd 18: Sl st in next 3 ch, ch 1, sc in same sp, *ch 5, sc in next ch-5 sp; rep from * 54 more times, ch 5; join with sl st in first sc.
  Count: 56 sc, 56 ch-5 sps.
  Length: 22.4 in, on a circle of 23.18 in.

Rnd 19: Sl st in next 3 ch, ch 4 (counts as tr), (4 tr, picot, 4 tr) in same sp, *ch 1, sc in next ch-5 sp, ch 1,** (5 tr, picot, 4 tr) in next ch-5 sp; rep from * 26 more times, then from * to ** once; join with sl st in top of beginning ch-4.
  Count: 252 tr, 28 picot, 28 sc, 56 ch-1 sps.
  Length: 25.98 in, on a circle of 24.76 in.

Fasten off and weave in the ends. Dampen the doily, and pin it out by its picots to dry.
