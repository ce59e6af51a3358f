// What the picture of a mark covers, in its tile's own coordinates.
import ./plane { Vec }
import ./spine

// A line with round ends, such as a leg or a toe.
pub data Limb { spots: List<Vec>, width: Int }

// `outline` goes round a part that's filled in, and back to its start. A plain line has none.
pub data Silhouette { outline: List<Vec> = [], limbs: List<Limb> }

// It's 0 for a spot that's covered.
pub fn Silhouette.distance_to(self, spot: Vec) -> F64 {
  if @surrounds(spot) { return 0.0 }
  var nearest = spine.distance_to(@outline, spot)
  for limb in @limbs {
    nearest = min(nearest, spine.distance_to(limb.spots, spot) - F64(limb.width) / 2.0)
  }

  max(nearest, 0.0)
}

// Whether any point of a straight step is covered.
pub fn Silhouette.is_passed(self, from: Vec, to: Vec) -> Bool {
  @surrounds(from)
    or comes_within(@outline, 0.0, from, to)
    or @limbs.any(limb => comes_within(limb.spots, F64(limb.width) / 2.0, from, to))
}

fn comes_within(spots: [Vec], reach: F64, from: Vec, to: Vec) -> Bool {
  for i in 1..spots.size {
    if plane.distance_between(spots[i - 1], spots[i], from, to) <= reach { return true }
  }

  false
}

// The turns that the outline makes round the spot are counted, since a lizard may cross itself.
fn Silhouette.surrounds(self, spot: Vec) -> Bool {
  var turns = 0
  for i in 1..@outline.size {
    (from, to) = (@outline[i - 1] - spot, @outline[i] - spot)
    side = from.perpendicular().dot(to)
    if from.y <= 0.0 and to.y > 0.0 and side > 0.0 { turns += 1 }
    if to.y <= 0.0 and from.y > 0.0 and side < 0.0 { turns -= 1 }
  }

  turns != 0
}
