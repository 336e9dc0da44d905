Doily no. 1: 2.5in, in stitches of 2mm by 5mm, ch 1.7mm, tr 7.5mm, without clusters

Size: about 2.66 in across, in 6 rounds.
Gauge: 10 dc are 0.79 in long, 10 ch 0.67 in, and 10 cl 0.79 in. 10 rows of dc are 1.97 in high, of sc 0.79 in, and of tr 2.95 in.
Flatness: each round's estimated length is within 5% of its circle.

Stitches (US terms)
  ch         chain
  sl st      slip stitch
  sc         single crochet
  dc         double crochet
  tr         treble crochet
  picot      ch-3 picot: ch 3, sl st in top of the stitch just made
  sp         the space under a chain

Don't turn the work. To reach the "next" space or stitch, pass over any of another kind.

Ring: Ch 8, join with sl st in first ch.

Rnd 1: Ch 3 (counts as dc), *ch 2, dc in ring; rep from * 6 more times, ch 2; join with sl st in top of beginning ch-3.
  Count: 8 dc, 8 ch-2 sps.
  Length: 1.7 in, on a circle of 1.77 in.

Rnd 2: Sl st in next ch, ch 1, 2 sc in same sp, *ch 3, 2 sc in next ch-2 sp; rep from * 6 more times, ch 3; join with sl st in first sc.
  Count: 16 sc, 8 ch-3 sps.
  Length: 2.54 in, on a circle of 2.65 in.

Rnd 3: Sl st in next sc, sl st in next 2 ch, ch 4 (counts as tr), (ch 2, tr) in same sp, *ch 4, (tr, ch 2, tr) in next ch-3 sp; rep from * 6 more times, ch 4; join with sl st in top of beginning ch-4.
  Count: 16 tr, 8 ch-2 sps, 8 ch-4 sps.
  Length: 4.47 in, on a circle of 4.5 in.

Rnd 4: Sl st in next ch, ch 1, sc in same sp, *ch 1, (dc, ch 2, dc, ch 2, dc) in next ch-4 sp, ch 1,** sc in next ch-2 sp; rep from * 6 more times, then from * to ** once; join with sl st in first sc.
  Count: 8 sc, 24 dc, 16 ch-1 sps, 16 ch-2 sps.
  Length: 5.52 in, on a circle of 5.74 in.

Rnd 5: Sl st in next ch, sl st in next dc, sl st in next ch, ch 1, sc in same sp, *ch 7, sc in next ch-2 sp, ch 7,** skip 2 sp, sc in next ch-2 sp; rep from * 6 more times, then from * to ** once; join with sl st in first sc.
  Count: 16 sc, 16 ch-7 sps.
  Length: 7.26 in, on a circle of 7.12 in.

Rnd 6: Sl st in next 4 ch, ch 3 (counts as dc), (4 dc, picot, 4 dc) in same sp, *ch 2, sc in next ch-7 sp, ch 2,** (5 dc, picot, 4 dc) in next ch-7 sp; rep from * 6 more times, then from * to ** once; join with sl st in top of beginning ch-3.
  Count: 72 dc, 8 picot, 8 sc, 16 ch-2 sps.
  Length: 8.01 in, on a circle of 8.35 in.

Fasten off and weave in the ends. Dampen the doily, and pin it out by its picots to dry.
