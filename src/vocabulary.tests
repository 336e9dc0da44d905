import ./hands { thread }

const sc = Part.stitch(:single)
const dc = Part.stitch(:double)

// Each draft's span and anchors.
fn anchors(recipe: Recipe, parts: [Part]) -> List<Text> {
  drafts = recipe.drafts(Edge { parts, repeats: 12, radius: 30_000 }, thread)
  drafts.map(draft => "{draft.motif.span}: {draft.motif.groups.map(group => group.anchor)}")
}

test "fans are spaced out over a net, whatever repeat it was worked in" {
  net = [sc, Part.arch(5)].repeat(each(1, 3))
  expect anchors(:spaced(fan(:double, 7), 1, 2), net)
    == ["4: [1, 3]", "4: [1, 3]", "6: [1, 3, 5]", "6: [1, 3, 5]", "6: [1, 3, 5]"]
  expect anchors(:apart(fan(:double, 7)), net) == ["4: [1]", "4: [3]"]
}

test "a solid edge is worked into at even spacings" {
  expected = [2, 3, 4, 5].flat_map(stride => List.filled_by(stride, at => "{stride}: [{at}]"))
  expect anchors(:each(fan(:single, 1)), [dc, dc]) == expected
}

test "a fan's middle is an opening, and an arch that lies low isn't" {
  expect anchors(:each(fan(:single, 1)), fan(:treble, 5) + [:arch(2), sc, :arch(2)]) == ["8: [2]"]
}

test "shells stack in each other's eyes, while the net between them grows or shrinks" {
  spoke = shell(:double, 2, 2)
  expect anchors(:crown(spoke), spoke + [:arch(3), sc, :arch(5), sc, :arch(3)])
    == ["10: [2, 5, 7, 9]", "10: [2, 7]"]
  expect anchors(:crown(spoke), [sc, :arch(5)]) == []
}

test "a petal tapers to a cluster" {
  expect anchors(:taper, fan(:double, 5) + [:arch(3), sc, :arch(3)])
    == ["8: [1, 2, 3, 5, 7]", "8: [1, 2, 3]"]
  expect tapered([dc, dc, dc, :chain(2)], 1) == fan(:cluster, 1)
}

test "only straight chains are filled" {
  expect anchors(:fill, [dc, :chain(1)]).size == 3
  expect anchors(:fill, [sc, :arch(5)]) == []
}

test "a figure isn't crowded into a small space" {
  expect anchors(:each(trefoil(:cluster, 3)), [dc, :chain(2)]) == []
  expect anchors(:each(trefoil(:cluster, 3)), [dc, :chain(3)]) == ["2: [1]"]
}

test "a figure isn't crowded into a stitch" {
  expect anchors(:each(fan(:double, 7)), [dc]) != []
  expect anchors(:each(fan(:double, 8)), [dc]) == []
}

test "a run of single crochet needs a chain for each" {
  run = Recipe.each(fan(:single, 3))
  expect anchors(run, [dc, :chain(3)]) == ["2: [1]"]
  expect anchors(run, [dc, :chain(2)]) == [] and anchors(run, [dc]) == []
}

test "a picot follows the middle stitch" { expect tipped(fan(:double, 3)) == [dc, dc, :picot, dc] }
