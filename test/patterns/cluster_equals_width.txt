Doily no. 1: 6cm, in stitches of 2mm by 5mm, cl 0.07874in

Size: about 5.91 cm across, in 5 rounds.
Gauge: 10 dc are 2 cm long, 10 ch 2 cm, and 10 cl 2 cm. 10 rows of dc are 5 cm high, of sc 2 cm, and of tr 7 cm.
Flatness: each round's estimated length is within 5% of its circle.

Stitches (US terms)
  ch         chain
  sl st      slip stitch
  sc         single crochet
  dc         double crochet
  tr         treble crochet
  cl         3-dc cluster: keep each stitch's last loop on the hook, then draw through all loops
  beg-cl     2-dc cluster: keep each stitch's last loop on the hook, then draw through all loops
  picot      ch-3 picot: ch 3, sl st in top of the stitch just made
  sp         the space under a chain

Don't turn the work. To reach the "next" space or stitch, pass over any of another kind.

Ring: Ch 8, join with sl st in first ch.

Rnd 1: Ch 2, beg-cl in ring, *ch 2, cl in ring; rep from * 6 more times, ch 2; join with sl st in top of beg-cl.
  Count: 8 cl, 8 ch-2 sps.
  Length: 4.8 cm, on a circle of 4.74 cm.

Rnd 2: Sl st in next ch, ch 3 (counts as dc), (ch 2, dc) in same sp, *ch 1, (dc, ch 2, dc) in next ch-2 sp; rep from * 6 more times, ch 1; join with sl st in top of beginning ch-3.
  Count: 16 dc, 8 ch-2 sps, 8 ch-1 sps.
  Length: 8 cm, on a circle of 7.88 cm.

Rnd 3: Sl st in next ch, ch 4 (counts as tr), 2 tr in same sp, *ch 1, 3 tr in next ch-1 sp, ch 1,** 3 tr in next ch-2 sp; rep from * 6 more times, then from * to ** once; join with sl st in top of beginning ch-4.
  Count: 48 tr, 16 ch-1 sps.
  Length: 12.8 cm, on a circle of 12.28 cm.

Rnd 4: Sl st in next 2 tr, sl st in next ch, ch 1, sc in same sp, *ch 5, sc in next ch-1 sp; rep from * 14 more times, ch 5; join with sl st in first sc.
  Count: 16 sc, 16 ch-5 sps.
  Length: 16 cm, on a circle of 15.42 cm.

Rnd 5: Sl st in next 3 ch, ch 1, sc in same sp, *ch 1, (cl, ch 3, cl, picot, ch 3, cl) in next ch-5 sp, ch 1,** sc in next ch-5 sp; rep from * 6 more times, then from * to ** once; join with sl st in first sc.
  Count: 8 sc, 24 cl, 8 picot, 16 ch-1 sps, 16 ch-3 sps.
  Length: 18.56 cm, on a circle of 18.56 cm.

Fasten off and weave in the ends. Dampen the doily, and pin it out by its picots to dry.
