Doily no. 1: 5cm, in stitches of 2mm by 5mm, ch 1.7mm, tolerance 8, without clusters

Size: about 4.94 cm across, in 4 rounds.
Gauge: 10 dc are 2 cm long, 10 ch 1.7 cm, and 10 cl 2 cm. 10 rows of dc are 5 cm high, of sc 2 cm, and of tr 7 cm.
Flatness: each round's estimated length is within 8% of its circle.

Stitches (US terms)
  ch         chain
  sl st      slip stitch
  sc         single crochet
  dc         double crochet
  tr         treble crochet
  picot      ch-3 picot: ch 3, sl st in top of the stitch just made
  sp         the space under a chain

Don't turn the work. To reach the "next" space or stitch, pass over any of another kind.

Ring: Ch 10, join with sl st in first ch.

Rnd 1: Ch 4 (counts as tr), 29 tr in ring; join with sl st in top of beginning ch-4.
  Count: 30 tr.
  Length: 6 cm, on a circle of 6.1 cm.

Rnd 2: Sl st in next tr, ch 1, sc in same st, *ch 2, skip 2 tr, (2 dc, ch 2, 2 dc) in next tr, ch 2,** skip 2 tr, sc in next tr; rep from * 3 more times, then from * to ** once; join with sl st in first sc.
  Count: 5 sc, 20 dc, 15 ch-2 sps.
  Length: 9.42 cm, on a circle of 9.24 cm.

Rnd 3: Sl st in next ch, ch 1, sc in same sp, *ch 2, (2 dc, ch 2, 2 dc) in next ch-2 sp, ch 2, sc in next ch-2 sp, ch 3,** sc in next ch-2 sp; rep from * 3 more times, then from * to ** once; join with sl st in first sc.
  Count: 10 sc, 20 dc, 15 ch-2 sps, 5 ch-3 sps.
  Length: 12.46 cm, on a circle of 12.38 cm.

Rnd 4: Sl st in next ch, ch 3 (counts as dc), (2 dc, picot, 2 dc) in same sp, *ch 1, sc in next ch-2 sp, ch 1, (3 dc, picot, 2 dc) in next ch-2 sp, ch 1, sc in next ch-3 sp, ch 1,** (3 dc, picot, 2 dc) in next ch-2 sp; rep from * 3 more times, then from * to ** once; join with sl st in top of beginning ch-3.
  Count: 50 dc, 10 picot, 10 sc, 20 ch-1 sps.
  Length: 14.72 cm, on a circle of 15.52 cm.

Fasten off and weave in the ends. Dampen the doily, and pin it out by its picots to dry.
