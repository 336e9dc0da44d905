const sc = Part.stitch(:single)
const dc = Part.stitch(:double)

test "chains are an arch if there's a single crochet at either end, even in the next repeat" {
  (before, after) = (each(sc, dc), each(sc, dc))
  is_arch = before == sc or after == sc
  expect has_true_arches([after, before, :arch(3)]) == is_arch
  expect has_true_arches([after, before, :chain(3)]) != is_arch
}
