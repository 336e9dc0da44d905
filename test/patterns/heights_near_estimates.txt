Doily no. 1: 10cm, in stitches of 2mm by 5mm, sc 1.998mm, tr 7.002mm

Size: about 10.03 cm across, in 9 rounds.
Gauge: 10 dc are 2 cm long, 10 ch 2 cm, and 10 cl 2 cm. 10 rows of dc are 5 cm high, of sc 2 cm, and of tr 7 cm.
Flatness: each round's estimated length is within 5% of its circle.

Stitches (US terms)
  ch         chain
  sl st      slip stitch
  sc         single crochet
  dc         double crochet
  cl         3-dc cluster: keep each stitch's last loop on the hook, then draw through all loops
  tr-cl      3-tr cluster: keep each stitch's last loop on the hook, then draw through all loops
  beg-cl     2-dc cluster: keep each stitch's last loop on the hook, then draw through all loops
  beg-tr-cl  2-tr cluster: keep each stitch's last loop on the hook, then draw through all loops
  picot      ch-3 picot: ch 3, sl st in top of the stitch just made
  sp         the space under a chain

Don't turn the work. To reach the "next" space or stitch, pass over any of another kind.

Ring: Ch 8, join with sl st in first ch.

Rnd 1: Ch 2, beg-cl in ring, *ch 2, cl in ring; rep from * 6 more times, ch 2; join with sl st in top of beg-cl.
  Count: 8 cl, 8 ch-2 sps.
  Length: 4.8 cm, on a circle of 4.74 cm.

Rnd 2: Sl st in next ch, ch 1, sc in same sp, *ch 5, sc in next ch-2 sp; rep from * 6 more times, ch 5; join with sl st in first sc.
  Count: 8 sc, 8 ch-5 sps.
  Length: 8 cm, on a circle of 7.88 cm.

Rnd 3: Sl st in next 3 ch, ch 2, (beg-cl, ch 2, cl) in same sp, *ch 3, (cl, ch 2, cl) in next ch-5 sp; rep from * 6 more times, ch 3; join with sl st in top of beg-cl.
  Count: 16 cl, 8 ch-2 sps, 8 ch-3 sps.
  Length: 11.2 cm, on a circle of 11.02 cm.

Rnd 4: Sl st in next ch, ch 2, (beg-cl, ch 3, cl) in same sp, *ch 2, sc in next ch-3 sp, ch 2,** (cl, ch 3, cl) in next ch-2 sp; rep from * 6 more times, then from * to ** once; join with sl st in top of beg-cl.
  Count: 16 cl, 8 sc, 8 ch-3 sps, 16 ch-2 sps.
  Length: 14.72 cm, on a circle of 14.17 cm.

Rnd 5: Sl st in next 2 ch, ch 2, (beg-cl, ch 3, cl) in same sp, *ch 1, sc in next ch-2 sp, ch 3, sc in next ch-2 sp, ch 1,** (cl, ch 3, cl) in next ch-3 sp; rep from * 6 more times, then from * to ** once; join with sl st in top of beg-cl.
  Count: 16 cl, 16 sc, 16 ch-3 sps, 16 ch-1 sps.
  Length: 17.6 cm, on a circle of 17.31 cm.

Rnd 6: Sl st in next 2 ch, ch 2, (beg-cl, ch 3, cl) in same sp, *ch 4, skip 1 sp, sc in next ch-3 sp, ch 4,** skip 1 sp, (cl, ch 3, cl) in next ch-3 sp; rep from * 6 more times, then from * to ** once; join with sl st in top of beg-cl.
  Count: 16 cl, 8 sc, 8 ch-3 sps, 16 ch-4 sps.
  Length: 19.84 cm, on a circle of 20.45 cm.

Rnd 7: Sl st in next 2 ch, ch 2, (beg-cl, ch 3, cl) in same sp, *ch 2, sc in next ch-4 sp, ch 6, sc in next ch-4 sp, ch 2,** (cl, ch 3, cl) in next ch-3 sp; rep from * 6 more times, then from * to ** once; join with sl st in top of beg-cl.
  Count: 16 cl, 16 sc, 8 ch-3 sps, 16 ch-2 sps, 8 ch-6 sps.
  Length: 24 cm, on a circle of 23.97 cm.

Rnd 8: Sl st in next 2 ch, ch 3, (beg-tr-cl, ch 2, tr-cl) in same sp, *ch 5, skip 1 sp, (tr-cl, ch 2, tr-cl) in next ch-6 sp, ch 5,** skip 1 sp, (tr-cl, ch 2, tr-cl) in next ch-3 sp; rep from * 6 more times, then from * to ** once; join with sl st in top of beg-tr-cl.
  Count: 32 tr-cl, 16 ch-2 sps, 16 ch-5 sps.
  Length: 28.8 cm, on a circle of 28.37 cm.

Rnd 9: Sl st in next ch, ch 1, sc in same sp, *(dc, ch 1, dc, picot, ch 1, dc, ch 1, dc, picot, ch 1, dc) in next ch-5 sp,** sc in next ch-2 sp; rep from * 14 more times, then from * to ** once; join with sl st in first sc.
  Count: 16 sc, 80 dc, 32 picot, 64 ch-1 sps.
  Length: 32 cm, on a circle of 31.51 cm.

Fasten off and weave in the ends. Dampen the doily, and pin it out by its picots to dry.
