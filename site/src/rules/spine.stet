// The smooth curve down the middle of a mark.
import ./edges
import ./marks { Mark }
import ./plane { Vec }
import ./tile { Kind }

// The curve is given as points that are about this far apart.
const spacing = 22.0

// A line keeps a corner where it turns by more than the angle with this cosine.
const corner_cosine = 0.5

pub fn of(mark: Mark) -> List<Vec> {
  knots = [mark.start.spot()] + mark.bends.map(plane.of) + [mark.finish.spot()]
  var curve: List<Vec> = [knots[0]]
  for i in 1..knots.size {
    (from, to) = (knots[i - 1], knots[i])
    (setting_out, coming_in) = (direction(mark, knots, i - 1), direction(mark, knots, i))
    reach = (to - from).length() * handle_share(setting_out, coming_in)
    leave = kept_inside(mark.kind, from, from + setting_out * reach)
    arrive = kept_inside(mark.kind, to, to - coming_in * reach)
    count = max(2, ((to - from).length() / spacing).to_int_clamped())
    for step in 1..=count {
      curve.push(bezier(from, leave, arrive, to, F64(step) / F64(count)))
    }
  }

  curve
}

// How long a Bézier curve's handles are, for each unit between its ends. This makes an even turn
// from one direction to the other into an arc of a circle.
fn handle_share(before: Vec, after: Vec) -> F64 {
  half_turn_cosine = (max(0.0, 1.0 + before.dot(after)) / 2.0).sqrt()
  2.0 / (3.0 * (1.0 + half_turn_cosine))
}

// Shortens a handle that pokes out of the tile. A Bézier curve stays between its ends and handles,
// so then the mark can't swing out over a neighbor.
fn kept_inside(kind: Kind, knot: Vec, handle: Vec) -> Vec {
  var share = 1.0
  for edge in edges.edges_of(kind) {
    (room, left) = (max(marks.depth(edge, knot), 0.0), marks.depth(edge, handle))
    if left < -1.0 { share = min(share, room / (room - left)) }
  }

  knot.mix(handle, share)
}

// Which way the curve runs at one of its knots. It's zero at a corner.
fn direction(mark: Mark, knots: [Vec], index: Int) -> Vec {
  // Marks that cross their edges squarely flow into whichever ones they meet. A line that was drawn
  // by hand has bends, and keeps its own angle.
  if mark.brush == :lizard or mark.bends.is_empty() {
    if index == 0 and mark.start is :at_gate(gate) { return marks.inward(gate.edge) }
    if index == knots.size - 1 and mark.finish is :at_gate(gate) { return -marks.inward(gate.edge) }
  }

  if index == 0 or index == knots.size - 1 { return Vec.zero() }
  before = (knots[index] - knots[index - 1]).normalize_or_zero()
  after = (knots[index + 1] - knots[index]).normalize_or_zero()
  if mark.brush == :line and before.dot(after) < corner_cosine { return Vec.zero() }
  (before + after).normalize_or_zero()
}

pub fn bezier(from: Vec, leave: Vec, arrive: Vec, to: Vec, t: F64) -> Vec {
  middle = leave.mix(arrive, t)
  from.mix(leave, t).mix(middle, t).mix(middle.mix(arrive.mix(to, t), t), t)
}

pub fn length(curve: [Vec]) -> F64 {
  var total = 0.0
  for i in 1..curve.size { total += (curve[i] - curve[i - 1]).length() }

  total
}

// The point that's this far along a curve, or its nearer end.
pub fn spot_along(curve: [Vec], distance: F64) -> Vec {
  var left = max(distance, 0.0)
  for i in 1..curve.size {
    gap = (curve[i] - curve[i - 1]).length()
    if left < gap { return curve[i - 1].mix(curve[i], left / gap) }
    left -= gap
  }

  curve[curve.size - 1]
}

pub fn distance_to(curve: [Vec], spot: Vec) -> F64 {
  var nearest = F64.infinity()
  for i in 1..curve.size {
    nearest = min(nearest, plane.distance_to_segment(spot, curve[i - 1], curve[i]))
  }

  nearest
}

// The position of the curve's point that's nearest to a spot.
pub fn place_nearest(curve: [Vec], spot: Vec) -> Int {
  var nearest = 0
  for i, point in curve {
    if (point - spot).length() < (curve[nearest] - spot).length() { nearest = i }
  }

  nearest
}
