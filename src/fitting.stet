// Chooses the chains between a round's figures, so that it keeps pace with the growing circle.
import ./doily { Doily }
import ./layout
import ./motif { Chains, Group, Motif, Part }
import ./round { Round }

// The numbers of chains to try in a gap. With 0, the figures touch.
pub data Gap { fewest: Int, most: Int }

// A motif whose groups have no links yet, and the chains to try in each kind of gap.
pub data Draft { motif: Motif, bars: Gap, slopes: Gap, arches: Gap }

// Every gap of one kind gets the same chain, which keeps a round symmetrical and easy to remember.
type GapKind =
  | bar    // between tall stitches
  | slope  // between a tall stitch and a single crochet
  | arch   // between single crochets

// A figure may stand this many stitch widths to the side of its anchor.
const max_strain = 1.3

fn gap_kinds(groups: [Group]) -> List<GapKind> {
  List.filled_by(groups.size, at => {
    match (groups[at].figure[0].is_tall(), groups[(at + 1) % groups.size].figure[0].is_tall()) {
      (true, true) => GapKind.bar
      (false, false) => GapKind.arch
      else => GapKind.slope
    }
  })
}

fn Draft.gap(self, kind: GapKind) -> Gap {
  match kind {
    :bar => @bars
    :slope => @slopes
    :arch => @arches
  }
}

fn link(kind: GapKind, chains: Int) -> Part? {
  if chains == 0 {
    none
  } else if kind is :bar {
    :chain(Chains(chains))
  } else {
    :arch(Chains(chains))
  }
}

// Every way to link the draft's figures.
fn linkings(draft: Draft) -> List<Motif> {
  kinds = gap_kinds(draft.motif.groups)
  var motifs: List<Motif> = [draft.motif]
  for kind in GapKind.all {
    if not kinds.has(kind) { continue }
    gap = draft.gap(kind)
    motifs = motifs.flat_map(partial => List.filled_by(gap.most - gap.fewest + 1, extra => {
      var linked = copy partial
      for at, each in kinds {
        if each == kind { linked.groups[at].link = link(kind, gap.fewest + extra) }
      }

      linked
    }))
  }

  motifs
}

// A round is as high as its highest part, which is only a fair estimate if no arch towers over the
// tall stitches beside it.
fn is_level(worked: Round) -> Bool {
  height = worked.radius - worked.below.radius
  worked.motif.parts()
    .all(part => not part.is_tall() or 5 * part.height(worked.gauge) >= 4 * height)
}

// Returns the linking that lies flattest as the doily's next round, or none if all are rejected.
pub fn best_fit(piece: Doily, draft: Draft) -> Motif? {
  below = piece.edge()
  fits = linkings(draft).filter_map(linked => {
    worked = Round(below, linked, piece.gauge, piece.tolerance) catch _ { return none }
    strain = try layout.strain(worked)
    if strain > max_strain or not is_level(worked) { return none }

    // Being 10% too long counts the same as leaning by a whole stitch.
    (linked, 10.0 * worked.ease().abs() + strain)
  })

  (try fits.min_by(fit => fit.1)).0
}
