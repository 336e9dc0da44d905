// The two ways to draw a single crochet. Distances are in stitch widths.
import ./gauge { Gauge }
import ./outline { foot_gap }
import ./spot { Spot }

pub type Cross =
  | small                  // one size whatever its height, with only estimates to go by
  | to_scale(height: F64)  // as high as the stitch, if she has any size of her own

pub fn Cross.new(size: Gauge) -> Cross {
  if size.has_own_sizes() { :to_scale(size.in_widths(size.height_of(:single))) } else { :small }
}

const small_length = 0.65

// However low the stitch is, the gap under its foot takes only this share of its height.
const max_gap_share = 0.25

// How high it stands, compared with a small one.
pub fn Cross.stretch(self) -> F64 {
  match self {
    :small => 1.0
    :to_scale(height) => height / (foot_gap + small_length)
  }
}

// Its foot and top, if it's worked in at `anchor` and its place in its own round is at `angle`.
pub fn Cross.ends(self, anchor: Spot, angle: F64) -> (Spot, Spot) {
  match self {
    :small => {
      foot = anchor.moved(0.0, foot_gap)
      (foot, foot.moved(0.0, small_length))
    }
    :to_scale(height) => {
      // It leans to its own angle, or a short arch beside it could be drawn clear of the next
      // round's feet.
      foot = anchor.moved(0.0, min(foot_gap, max_gap_share * height))
      (foot, Spot { angle, radius: anchor.radius + height })
    }
  }
}
