Doily no. -9223372036854775808: 6cm, in stitches of 2mm by 5mm, tolerance 4

Size: about 5.91 cm across, in 5 rounds.
Gauge: 10 dc or 10 ch are 2 cm long, and 10 rows of dc are 5 cm high.
Flatness: each round's estimated length is within 4% of its circle.

Stitches (US terms)
  ch         chain
  sl st      slip stitch
  sc         single crochet
  dc         double crochet
  tr-cl      3-tr cluster: keep each stitch's last loop on the hook, then draw through all loops
  beg-tr-cl  2-tr cluster: keep each stitch's last loop on the hook, then draw through all loops
  picot      ch-3 picot: ch 3, sl st in top of the stitch just made
  sp         the space under a chain

Don't turn the work. To reach the "next" space or stitch, pass over any of another kind.

Ring: Ch 8, join with sl st in first ch.

Rnd 1: Ch 3 (counts as dc), 23 dc in ring; join with sl st in top of beginning ch-3.
  Count: 24 dc.
  Length: 4.8 cm, on a circle of 4.74 cm.

Rnd 2: Sl st in next dc, ch 3 (counts as dc), (ch 3, dc) in same st, *skip 2 dc, (dc, ch 3, dc) in next dc; rep from * 6 more times; join with sl st in top of beginning ch-3.
  Count: 16 dc, 8 ch-3 sps.
  Length: 8 cm, on a circle of 7.88 cm.

Rnd 3: Sl st in next 2 ch, ch 3 (counts as dc), 2 dc in same sp, *ch 4, 3 dc in next ch-3 sp; rep from * 6 more times, ch 4; join with sl st in top of beginning ch-3.
  Count: 24 dc, 8 ch-4 sps.
  Length: 11.2 cm, on a circle of 11.02 cm.

Rnd 4: Sl st in next 2 dc, sl st in next 2 ch, ch 3 (counts as dc), (ch 4, dc) in same sp, *ch 3, (dc, ch 4, dc) in next ch-4 sp; rep from * 6 more times, ch 3; join with sl st in top of beginning ch-3.
  Count: 16 dc, 8 ch-4 sps, 8 ch-3 sps.
  Length: 14.4 cm, on a circle of 14.17 cm.

Rnd 5: Sl st in next 2 ch, ch 3, (beg-tr-cl, ch 2, tr-cl, picot, ch 2, tr-cl) in same sp, *ch 2, sc in next ch-3 sp, ch 2,** (tr-cl, ch 2, tr-cl, picot, ch 2, tr-cl) in next ch-4 sp; rep from * 6 more times, then from * to ** once; join with sl st in top of beg-tr-cl.
  Count: 24 tr-cl, 8 picot, 8 sc, 32 ch-2 sps.
  Length: 17.92 cm, on a circle of 18.56 cm.

Fasten off and weave in the ends. Dampen the doily, and pin it out by its picots to dry.
