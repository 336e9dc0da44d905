Doily no. 1: 10cm, in stitches of 2mm by 5mm, sc 2.003mm

Size: about 10.31 cm across, in 10 rounds.
Gauge: 10 dc are 2 cm long, 10 ch 2 cm, and 10 cl 2 cm. 10 rows of dc are 5 cm high, of sc 2 cm, and of tr 7 cm.
Flatness: each round's estimated length is within 5% of its circle.

Stitches (US terms)
  ch         chain
  sl st      slip stitch
  sc         single crochet
  dc         double crochet
  tr         treble crochet
  cl         3-dc cluster: keep each stitch's last loop on the hook, then draw through all loops
  beg-cl     2-dc cluster: keep each stitch's last loop on the hook, then draw through all loops
  picot      ch-3 picot: ch 3, sl st in top of the stitch just made
  sp         the space under a chain

Don't turn the work. To reach the "next" space or stitch, pass over any of another kind.

Ring: Ch 8, join with sl st in first ch.

Rnd 1: Ch 2, beg-cl in ring, *ch 2, cl in ring; rep from * 6 more times, ch 2; join with sl st in top of beg-cl.
  Count: 8 cl, 8 ch-2 sps.
  Length: 4.8 cm, on a circle of 4.74 cm.

Rnd 2: Sl st in next ch, ch 3 (counts as dc), (ch 3, dc) in same sp, *(dc, ch 3, dc) in next ch-2 sp; rep from * 6 more times; join with sl st in top of beginning ch-3.
  Count: 16 dc, 8 ch-3 sps.
  Length: 8 cm, on a circle of 7.88 cm.

Rnd 3: Sl st in next 2 ch, ch 3 (counts as dc), 4 dc in same sp, *ch 2, 5 dc in next ch-3 sp; rep from * 6 more times, ch 2; join with sl st in top of beginning ch-3.
  Count: 40 dc, 8 ch-2 sps.
  Length: 11.2 cm, on a circle of 11.02 cm.

Rnd 4: Sl st in next 2 dc, ch 1, sc in same st, *ch 4, sc in next ch-2 sp, ch 4,** skip 2 dc, sc in next dc; rep from * 6 more times, then from * to ** once; join with sl st in first sc.
  Count: 16 sc, 16 ch-4 sps.
  Length: 13.44 cm, on a circle of 13.79 cm.

Rnd 5: Sl st in next 2 ch, ch 1, 2 sc in same sp, *ch 4, 2 sc in next ch-4 sp; rep from * 14 more times, ch 4; join with sl st in first sc.
  Count: 32 sc, 16 ch-4 sps.
  Length: 16.64 cm, on a circle of 16.56 cm.

Rnd 6: Sl st in next sc, sl st in next 2 ch, ch 3 (counts as dc), (dc, ch 2, 2 dc) in same sp, *ch 3, sc in next ch-4 sp, ch 3,** (2 dc, ch 2, 2 dc) in next ch-4 sp; rep from * 6 more times, then from * to ** once; join with sl st in top of beginning ch-3.
  Count: 32 dc, 8 sc, 8 ch-2 sps, 16 ch-3 sps.
  Length: 18.88 cm, on a circle of 19.7 cm.

Rnd 7: Sl st in next dc, sl st in next ch, ch 3 (counts as dc), (dc, ch 2, 2 dc) in same sp, *ch 2, sc in next ch-3 sp, ch 4, sc in next ch-3 sp, ch 2,** (2 dc, ch 2, 2 dc) in next ch-2 sp; rep from * 6 more times, then from * to ** once; join with sl st in top of beginning ch-3.
  Count: 32 dc, 16 sc, 24 ch-2 sps, 8 ch-4 sps.
  Length: 23.04 cm, on a circle of 22.84 cm.

Rnd 8: Sl st in next dc, sl st in next ch, ch 1, sc in same sp, *ch 4, sc in next ch-2 sp, ch 4, sc in next ch-4 sp, ch 4, sc in next ch-2 sp, ch 4,** sc in next ch-2 sp; rep from * 6 more times, then from * to ** once; join with sl st in first sc.
  Count: 32 sc, 32 ch-4 sps.
  Length: 26.88 cm, on a circle of 25.61 cm.

Rnd 9: Sl st in next 2 ch, ch 1, 2 sc in same sp, *ch 3, 2 sc in next ch-4 sp; rep from * 30 more times, ch 3; join with sl st in first sc.
  Count: 64 sc, 32 ch-3 sps.
  Length: 28.16 cm, on a circle of 28 cm.

Rnd 10: Sl st in next sc, sl st in next 2 ch, ch 1, sc in same sp, *(tr, ch 1, tr, picot, ch 1, tr, ch 1, tr, picot, ch 1, tr) in next ch-3 sp,** sc in next ch-3 sp; rep from * 14 more times, then from * to ** once; join with sl st in first sc.
  Count: 16 sc, 80 tr, 32 picot, 64 ch-1 sps.
  Length: 32 cm, on a circle of 32.39 cm.

Fasten off and weave in the ends. Dampen the doily, and pin it out by its picots to dry.
