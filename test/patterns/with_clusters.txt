Doily no. 1: 5cm, in stitches of 2mm by 5mm

Size: about 4.91 cm across, in 4 rounds.
Gauge: 10 dc or 10 ch are 2 cm long, and 10 rows of dc are 5 cm high.
Flatness: each round's estimated length is within 5% of its circle.

Stitches (US terms)
  ch         chain
  sl st      slip stitch
  sc         single crochet
  cl         3-dc cluster: keep each stitch's last loop on the hook, then draw through all loops
  tr-cl      3-tr cluster: keep each stitch's last loop on the hook, then draw through all loops
  beg-cl     2-dc cluster: keep each stitch's last loop on the hook, then draw through all loops
  beg-tr-cl  2-tr cluster: keep each stitch's last loop on the hook, then draw through all loops
  picot      ch-3 picot: ch 3, sl st in top of the stitch just made
  sp         the space under a chain

Don't turn the work. To reach the "next" space or stitch, pass over any of another kind.

Ring: Ch 8, join with sl st in first ch.

Rnd 1: Ch 2, beg-cl in ring, *ch 2, cl in ring; rep from * 6 more times, ch 2; join with sl st in top of beg-cl.
  Count: 8 cl, 8 ch-2 sps.
  Length: 4.8 cm, on a circle of 4.74 cm.

Rnd 2: Sl st in next ch, ch 2, beg-cl in same sp, *ch 4, cl in next ch-2 sp; rep from * 6 more times, ch 4; join with sl st in top of beg-cl.
  Count: 8 cl, 8 ch-4 sps.
  Length: 8 cm, on a circle of 7.88 cm.

Rnd 3: Sl st in next 2 ch, ch 3, (beg-tr-cl, ch 3, tr-cl) in same sp, *ch 3, (tr-cl, ch 3, tr-cl) in next ch-4 sp; rep from * 6 more times, ch 3; join with sl st in top of beg-tr-cl.
  Count: 16 tr-cl, 16 ch-3 sps.
  Length: 12.8 cm, on a circle of 12.28 cm.

Rnd 4: Sl st in next 2 ch, ch 2, (beg-cl, ch 3, cl, picot, ch 3, cl) in same sp, *sc in next ch-3 sp,** (cl, ch 3, cl, picot, ch 3, cl) in next ch-3 sp; rep from * 6 more times, then from * to ** once; join with sl st in top of beg-cl.
  Count: 24 cl, 8 picot, 8 sc, 16 ch-3 sps.
  Length: 16 cm, on a circle of 15.42 cm.

Fasten off and weave in the ends. Dampen the doily, and pin it out by its picots to dry.
