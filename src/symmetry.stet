// Keeps every round lined up with the center, so that the doily looks the same when it's turned by
// one sector or seen in a mirror.
//
// A mirror line is given as a sum: it swaps the parts of an edge whose indexes add up to that.
import ./doily { Doily }
import ./motif { Motif }

// How many times the whole design goes around. A large ring is divided into pairs of chains.
pub fn sectors(piece: Doily) -> Int {
  if piece.ring_chains is 10 | 12 { piece.ring_chains / 2 } else { piece.ring_chains }
}

// Whether the doily would still be symmetrical with this motif as its next round. Only the figures
// matter, since the links follow from them.
pub fn is_kept(piece: Doily, next: Motif) -> Bool {
  if piece.edge().size() % (sectors(piece) * next.span) != 0 { return false }

  var line = 0
  for worked in piece.rounds { line = carried_through(worked.motif, line) }
  next.groups.all(group => {
    group_at(next, line - group.anchor) is some(twin) and next.groups[twin].figure == group.figure
  })
}

// Which group, in whatever repeat, is worked into this part of the edge below.
fn group_at(worked: Motif, place: Int) -> Size? {
  worked.groups.find_where(group => group.anchor == place.floor_mod(worked.span))
}

// The same mirror line, on the edge that the motif leaves. It swaps the round's first part with the
// last part of the first figure's twin.
fn carried_through(worked: Motif, line: Int) -> Int {
  place = line - worked.groups[0].anchor
  twin = group_at(worked, place) else panic("the rounds so far are symmetrical")
  before = worked.groups[..twin].sum(group => group.parts().size)
  place.floor_div(worked.span) * worked.parts().size + before + worked.groups[twin].figure.size - 1
}
