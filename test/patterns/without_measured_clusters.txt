Doily no. 1: 5cm, in stitches of 2mm by 5mm, cl 2.01mm, without clusters

Size: about 5.37 cm across, in 4 rounds.
Gauge: 10 dc are 2 cm long, 10 ch 2 cm, and 10 cl 2.01 cm. 10 rows of dc are 5 cm high, of sc 2 cm, and of tr 7 cm.
Flatness: each round's estimated length is within 5% of its circle.

Stitches (US terms)
  ch         chain
  sl st      slip stitch
  sc         single crochet
  dc         double crochet
  tr         treble crochet
  picot      ch-3 picot: ch 3, sl st in top of the stitch just made
  sp         the space under a chain

Don't turn the work. To reach the "next" space or stitch, pass over any of another kind.

Ring: Ch 7, join with sl st in first ch.

Rnd 1: Ch 4 (counts as tr), *ch 3, tr in ring; rep from * 5 more times, ch 3; join with sl st in top of beginning ch-4.
  Count: 7 tr, 7 ch-3 sps.
  Length: 5.6 cm, on a circle of 5.8 cm.

Rnd 2: Sl st in next 2 ch, ch 1, 2 sc in same sp, *ch 6, 2 sc in next ch-3 sp; rep from * 5 more times, ch 6; join with sl st in first sc.
  Count: 14 sc, 7 ch-6 sps.
  Length: 9.52 cm, on a circle of 9.32 cm.

Rnd 3: Sl st in next sc, sl st in next 3 ch, ch 4 (counts as tr), (ch 4, tr) in same sp, *ch 4, (tr, ch 4, tr) in next ch-6 sp; rep from * 5 more times, ch 4; join with sl st in top of beginning ch-4.
  Count: 14 tr, 14 ch-4 sps.
  Length: 14 cm, on a circle of 13.71 cm.

Rnd 4: Sl st in next 2 ch, ch 3 (counts as dc), (ch 1, dc, picot, ch 1, dc, ch 1, dc, picot, ch 1, dc) in same sp, *ch 1, sc in next ch-4 sp, ch 1,** (dc, ch 1, dc, picot, ch 1, dc, ch 1, dc, picot, ch 1, dc) in next ch-4 sp; rep from * 5 more times, then from * to ** once; join with sl st in top of beginning ch-3.
  Count: 35 dc, 14 picot, 7 sc, 42 ch-1 sps.
  Length: 16.24 cm, on a circle of 16.86 cm.

Fasten off and weave in the ends. Dampen the doily, and pin it out by its picots to dry.
