// A band is a few rounds that build on each other. Bands are what make a doily look designed.
import random { Rng }
import ./gauge { Stitch }
import ./motif { Chains, Figure }
import ./vocabulary { Recipe, fan, picot_fan, shell, tipped, trefoil }

// `appeal` is how likely a band is to be tried first. The simple ones fit most easily, so they're
// kept for when nothing else does.
pub table Band | appeal: F64 {
  petals       | 8.0
  sunbursts    | 8.0
  spokes       | 5.0
  blossoms     | 3.0
  collar       | 2.0
  fans         | 1.0
  lattice      | 0.5
  net          | 0.3
  loops        | 0.2
}

fn pick<T: Copy>(edit rng: Rng, choices: [T]) -> T { choices[rng.below(choices.size)] }

fn any_tall(edit rng: Rng) -> Stitch { pick(edit rng, [Stitch.double, :double, :treble]) }

fn any_cluster(edit rng: Rng) -> Stitch { pick(edit rng, [Stitch.cluster, :treble_cluster]) }

fn any_eye(edit rng: Rng, most: Chains) -> Chains { Chains(rng.between(2, most)) }

fn arches() -> Recipe { :each(fan(:single, 1)) }

// One way to work this band, with a recipe for each round.
pub fn Band.recipes(self, edit rng: Rng) -> List<Recipe> {
  tall = any_tall(edit rng)
  cluster = any_cluster(edit rng)
  match self {
    :petals => {
      tapers = pick(edit rng, [2, 3, 3, 3, 4, 4, 4])
      [Recipe.spaced(fan(:double, 2 * tapers + 1), 1, 2)] + List.filled(tapers, Recipe.taper)
    }
    :sunbursts => [
      :spaced(fan(tall, rng.between(4, 7)), 1, 2),
      :spread(any_tall(edit rng)),
      :crown(fan(cluster, 1)),
    ]
    :spokes => {
      spoke = pick(edit rng, [shell(:double, 2, 2), shell(tall, 3, 2), shell(cluster, 1, 3)])
      [Recipe.spaced(spoke, 1, 2)] + List.filled(rng.between(1, 3), Recipe.crown(spoke))
    }
    :blossoms => [:spaced(trefoil(cluster, any_eye(edit rng, 3)), 1, 2), arches()]
    :collar => [:each(fan(:double, 1)), :fill, :each(fan(pick(edit rng, [Stitch.single, tall]), 1))]
    :fans => {
      figure = fan(tall, pick(edit rng, [5, 7]))
      [pick(edit rng, [Recipe.apart(figure), :spaced(figure, 0, 2)]), arches()]
    }
    :lattice => [:each(shell(pick(edit rng, [tall, cluster]), 1, any_eye(edit rng, 4)))]
    :net => [pick(edit rng, [arches(), arches(), :each(fan(cluster, 1)), :each(fan(tall, 3))])]
    :loops => [:each(fan(:single, rng.between(2, 3)))]
  }
}

// The first round, which is worked into the ring.
pub fn center(edit rng: Rng) -> List<Recipe> {
  stitches = fan(any_tall(edit rng), rng.between(1, 4))
  cluster = fan(any_cluster(edit rng), 1)
  [:each(pick(edit rng, [stitches, cluster]))]
}

// The last round, which has picots, and perhaps some arches that lead up to it.
pub fn edging(edit rng: Rng) -> List<Recipe> {
  scallops: List<Figure> = [
    tipped(fan(any_tall(edit rng), pick(edit rng, [5, 7, 7, 9, 9]))),
    picot_fan(any_tall(edit rng), 2),
    tipped(trefoil(any_cluster(edit rng), any_eye(edit rng, 3))),
  ]
  List.filled(rng.between(0, 1), arches()) + [:scallops(pick(edit rng, scallops))]
}
