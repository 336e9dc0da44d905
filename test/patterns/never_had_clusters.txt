Doily no. 14: 5cm, in stitches of 2mm by 5mm, without clusters

Size: about 4.91 cm across, in 4 rounds.
Gauge: 10 dc or 10 ch are 2 cm long, and 10 rows of dc are 5 cm high.
Flatness: each round's estimated length is within 5% of its circle.

Stitches (US terms)
  ch         chain
  sl st      slip stitch
  sc         single crochet
  dc         double crochet
  tr         treble crochet
  picot      ch-3 picot: ch 3, sl st in top of the stitch just made
  sp         the space under a chain

Don't turn the work. To reach the "next" space or stitch, pass over any of another kind.

Ring: Ch 8, join with sl st in first ch.

Rnd 1: Ch 3 (counts as dc), 23 dc in ring; join with sl st in top of beginning ch-3.
  Count: 24 dc.
  Length: 4.8 cm, on a circle of 4.74 cm.

Rnd 2: Sl st in next dc, ch 3 (counts as dc), (ch 2, dc) in same st, *ch 1, skip 2 dc, (dc, ch 2, dc) in next dc; rep from * 6 more times, ch 1; join with sl st in top of beginning ch-3.
  Count: 16 dc, 8 ch-2 sps, 8 ch-1 sps.
  Length: 8 cm, on a circle of 7.88 cm.

Rnd 3: Sl st in next ch, ch 4 (counts as tr), (ch 2, tr) in same sp, *(tr, ch 2, tr) in next ch-1 sp,** (tr, ch 2, tr) in next ch-2 sp; rep from * 6 more times, then from * to ** once; join with sl st in top of beginning ch-4.
  Count: 32 tr, 16 ch-2 sps.
  Length: 12.8 cm, on a circle of 12.28 cm.

Rnd 4: Sl st in next ch, ch 3 (counts as dc), (ch 1, dc, picot, ch 1, dc, ch 1, dc, picot, ch 1, dc) in same sp, *sc in next ch-2 sp,** (dc, ch 1, dc, picot, ch 1, dc, ch 1, dc, picot, ch 1, dc) in next ch-2 sp; rep from * 6 more times, then from * to ** once; join with sl st in top of beginning ch-3.
  Count: 40 dc, 16 picot, 8 sc, 32 ch-1 sps.
  Length: 16 cm, on a circle of 15.42 cm.

Fasten off and weave in the ends. Dampen the doily, and pin it out by its picots to dry.
