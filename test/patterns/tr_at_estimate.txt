Doily no. 1: 4in, in stitches of 0.08in by 0.18748in, tr 0.26252in

Size: about 3.97 in across, in 10 rounds.
Gauge: 10 dc are 0.8 in long, 10 ch 0.8 in, and 10 cl 0.8 in. 10 rows of dc are 1.87 in high, of sc 0.75 in, and of tr 2.62 in.
Flatness: each round's estimated length is within 5% of its circle.

Stitches (US terms)
  ch         chain
  sl st      slip stitch
  sc         single crochet
  dc         double crochet
  tr-cl      3-tr cluster: keep each stitch's last loop on the hook, then draw through all loops
  beg-tr-cl  2-tr cluster: keep each stitch's last loop on the hook, then draw through all loops
  picot      ch-3 picot: ch 3, sl st in top of the stitch just made
  sp         the space under a chain

Don't turn the work. To reach the "next" space or stitch, pass over any of another kind.

Ring: Ch 10, join with sl st in first ch.

Rnd 1: Ch 3, beg-tr-cl in ring, *ch 2, tr-cl in ring; rep from * 8 more times, ch 2; join with sl st in top of beg-tr-cl.
  Count: 10 tr-cl, 10 ch-2 sps.
  Length: 2.4 in, on a circle of 2.45 in.

Rnd 2: Sl st in next ch, ch 1, sc in same sp, *ch 4, sc in next ch-2 sp; rep from * 8 more times, ch 4; join with sl st in first sc.
  Count: 10 sc, 10 ch-4 sps.
  Length: 3.36 in, on a circle of 3.52 in.

Rnd 3: Sl st in next 2 ch, ch 1, sc in same sp, *ch 3, (2 dc, ch 2, 2 dc) in next ch-4 sp, ch 3,** sc in next ch-4 sp; rep from * 3 more times, then from * to ** once; join with sl st in first sc.
  Count: 5 sc, 20 dc, 10 ch-3 sps, 5 ch-2 sps.
  Length: 4.72 in, on a circle of 4.7 in.

Rnd 4: Sl st in next 2 ch, ch 1, sc in same sp, *ch 2, (2 dc, ch 2, 2 dc) in next ch-2 sp, ch 2, sc in next ch-3 sp, ch 4,** sc in next ch-3 sp; rep from * 3 more times, then from * to ** once; join with sl st in first sc.
  Count: 10 sc, 20 dc, 15 ch-2 sps, 5 ch-4 sps.
  Length: 5.76 in, on a circle of 5.88 in.

Rnd 5: Sl st in next ch, ch 1, sc in same sp, *ch 1, (2 dc, ch 2, 2 dc) in next ch-2 sp, ch 1, sc in next ch-2 sp, ch 4, sc in next ch-4 sp, ch 4,** sc in next ch-2 sp; rep from * 3 more times, then from * to ** once; join with sl st in first sc.
  Count: 15 sc, 20 dc, 10 ch-1 sps, 5 ch-2 sps, 10 ch-4 sps.
  Length: 6.8 in, on a circle of 7.06 in.

Rnd 6: Sl st in next ch, sl st in next 2 dc, sl st in next ch, ch 3 (counts as dc), (dc, ch 2, 2 dc) in same sp, *ch 5, skip 1 sp, sc in next ch-4 sp, ch 5, sc in next ch-4 sp, ch 5,** skip 1 sp, (2 dc, ch 2, 2 dc) in next ch-2 sp; rep from * 3 more times, then from * to ** once; join with sl st in top of beginning ch-3.
  Count: 20 dc, 10 sc, 5 ch-2 sps, 15 ch-5 sps.
  Length: 8 in, on a circle of 8.28 in.

Rnd 7: Sl st in next dc, sl st in next ch, ch 3 (counts as dc), (ch 3, dc) in same sp, *[ch 1, (dc, ch 3, dc) in next ch-5 sp] 3 times, ch 1,** (dc, ch 3, dc) in next ch-2 sp; rep from * 3 more times, then from * to ** once; join with sl st in top of beginning ch-3.
  Count: 40 dc, 20 ch-3 sps, 20 ch-1 sps.
  Length: 9.6 in, on a circle of 9.46 in.

Rnd 8: Sl st in next 2 ch, ch 1, sc in same sp, *ch 3, sc in next ch-1 sp, ch 3,** sc in next ch-3 sp; rep from * 18 more times, then from * to ** once; join with sl st in first sc.
  Count: 40 sc, 40 ch-3 sps.
  Length: 10.88 in, on a circle of 10.38 in.

Rnd 9: Sl st in next 2 ch, ch 1, sc in same sp, *ch 3, sc in next ch-3 sp; rep from * 38 more times, ch 3; join with sl st in first sc.
  Count: 40 sc, 40 ch-3 sps.
  Length: 10.88 in, on a circle of 11.31 in.

Rnd 10: Sl st in next 2 ch, ch 1, sc in same sp, *(4 dc, picot, 3 dc) in next ch-3 sp,** sc in next ch-3 sp; rep from * 18 more times, then from * to ** once; join with sl st in first sc.
  Count: 20 sc, 140 dc, 20 picot.
  Length: 12.8 in, on a circle of 12.48 in.

Fasten off and weave in the ends. Dampen the doily, and pin it out by its picots to dry.
