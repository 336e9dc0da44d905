// Follows README.md's levels through a printed pattern, one stitch at a time.
import ./composer { Request }
import ./crocheter { PrintedRound, Worked }
import ./gauge { Gauge }
import ./hands { Hand, UsualHeight, Width, thread }
import ./instructions
import ./round { Tolerance }

// A stitch's height, as she measured it or else as it's estimated.
fn height_of(place: Str, size: Gauge) -> Int? {
  match place {
    "sc" => size.sc_height else (size.height * 4 / 10)
    "dc" | "cl" => size.height
    "tr" | "tr-cl" => size.tr_height else (size.height * 14 / 10)
    else => none
  }
}

// Returns the level of each of a round's places, and each drop that its thread can't reach across.
fn survey(worked: Worked, below: [Int], size: Gauge) -> (List<Int>, List<Text>) {
  var levels = worked.footings.map(footing => below[footing]), stitches = List<Int>()
  for at, place in worked.places {
    height = height_of(place, size) else continue
    levels[at] += height
    stitches.push(at)
  }

  chain = size.chain else size.width
  var drops = List<Text>()
  for index, from in stitches {
    end = stitches.get(index + 1) else worked.places.size
    to = end % worked.places.size  // The last stitch leads across the join to the first.
    spaces = worked.places[from + 1..end].filter(place => place != "picot")
    chains = spaces.sum(space => crocheter.chains_in(space) else panic("it's a space"))
    drop = (levels[from] - levels[to]).abs()
    if drop > size.height + chains * chain { drops.push_unique("{drop} microns on {chains} ch") }

    var level = (levels[from] + levels[to]) / 2
    for side in [from, to].filter(at => worked.places[at] == "sc") {
      level = max(level, levels[side] + 3 * chains * chain / 10)
    }

    for at in from + 1..end { levels[at] = level }
  }

  (levels, drops)
}

// The drops in a pattern that are more than a dc's height and the chains that lead down them.
pub fn steep_drops(rounds: [PrintedRound], size: Gauge) -> List<Text> {
  // She got as far as the edging.
  expect rounds.last() is some(last) and last.worked.places.has("picot")

  var below: List<Int> = [0], found = List<Text>()
  for at, printed in rounds {
    (levels, drops) = survey(printed.worked, below, size)
    found.append(drops.map(drop => "Rnd {at + 1}: {drop}"))
    below = levels
  }

  found
}

fn expect_within_reach(request: Request) {
  text = instructions.write(composer.compose(request), "", :cm, lists_every_size: false)
  expect steep_drops(crocheter.work_pattern(text), request.gauge) == []
}

test "the thread reaches from a treble cluster down to a single crochet" {
  (diameter, seed) = each((200_000, 1), (300_000, 26))
  expect_within_reach(Request { diameter, gauge: thread, tolerance: 5, seed })
}

// A diameter, in dc heights. Levels take some rounds to drift apart.
type ManyHeightsAcross = Int where 40 <= it <= 80

test "the thread reaches from every stitch to the next, in any stitches and at any tolerance" (
  width: Width,
  percent: UsualHeight,
  across: ManyHeightsAcross,
  tolerance: Tolerance,
  seed: Int,
) {
  set_time_limit(120s)
  size = Gauge { width, height: width * percent / 100 }
  request = Request { diameter: size.height * across, gauge: size, tolerance, seed }
  expect_within_reach(request) catch composer.NothingFits {} { expect tolerance < 5 }
}

test "the thread reaches from every stitch to the next in the sizes that she measured" (
  hand: Hand,
  across: ManyHeightsAcross,
  tolerance: Tolerance,
  seed: Int,
) {
  set_time_limit(120s)
  size = hand.gauge()
  request = Request { diameter: size.height * across, gauge: size, tolerance, seed }
  expect_within_reach(request) catch composer.NothingFits {} {}
}
