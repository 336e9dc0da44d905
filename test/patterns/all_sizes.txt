Doily no. 3: 70mm, in stitches of 2mm by 5mm, ch 0.17cm, cl 0.26cm, sc 2.5mm, tr 0.75cm

Size: about 70.99 mm across, in 6 rounds.
Gauge: 10 dc are 20 mm long, 10 ch 17 mm, and 10 cl 26 mm. 10 rows of dc are 50 mm high, of sc 25 mm, and of tr 75 mm.
Flatness: each round's estimated length is within 5% of its circle.

Stitches (US terms)
  ch         chain
  sl st      slip stitch
  sc         single crochet
  dc         double crochet
  tr         treble crochet
  cl         3-dc cluster: keep each stitch's last loop on the hook, then draw through all loops
  beg-cl     2-dc cluster: keep each stitch's last loop on the hook, then draw through all loops
  picot      ch-3 picot: ch 3, sl st in top of the stitch just made
  sp         the space under a chain

Don't turn the work. To reach the "next" space or stitch, pass over any of another kind.

Ring: Ch 9, join with sl st in first ch.

Rnd 1: Ch 3 (counts as dc), *ch 2, dc in ring; rep from * 7 more times, ch 2; join with sl st in top of beginning ch-3.
  Count: 9 dc, 9 ch-2 sps.
  Length: 48.6 mm, on a circle of 46.72 mm.

Rnd 2: Sl st in next ch, ch 3 (counts as dc), *ch 4, dc in next ch-2 sp; rep from * 7 more times, ch 4; join with sl st in top of beginning ch-3.
  Count: 9 dc, 9 ch-4 sps.
  Length: 79.2 mm, on a circle of 78.13 mm.

Rnd 3: Ch 3 (counts as dc), *5 dc in next ch-4 sp,** dc in next dc; rep from * 7 more times, then from * to ** once; join with sl st in top of beginning ch-3.
  Count: 54 dc.
  Length: 108 mm, on a circle of 109.55 mm.

Rnd 4: Ch 4 (counts as tr), *ch 4, skip 2 dc, tr in next dc; rep from * 16 more times, ch 4; join with sl st in top of beginning ch-4.
  Count: 18 tr, 18 ch-4 sps.
  Length: 158.4 mm, on a circle of 156.67 mm.

Rnd 5: Sl st in next 2 ch, ch 1, sc in same sp, *ch 6, sc in next ch-4 sp; rep from * 16 more times, ch 6; join with sl st in first sc.
  Count: 18 sc, 18 ch-6 sps.
  Length: 182.88 mm, on a circle of 191.61 mm.

Rnd 6: Sl st in next 3 ch, ch 2, (beg-cl, ch 3, cl, picot, ch 3, cl) in same sp, *ch 2, sc in next ch-6 sp, ch 2,** (cl, ch 3, cl, picot, ch 3, cl) in next ch-6 sp; rep from * 7 more times, then from * to ** once; join with sl st in top of beg-cl.
  Count: 27 cl, 9 picot, 9 sc, 18 ch-3 sps, 18 ch-2 sps.
  Length: 228.96 mm, on a circle of 223.02 mm.

Fasten off and weave in the ends. Dampen the doily, and pin it out by its picots to dry.
