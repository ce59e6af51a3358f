// Bends a mark's curve after a point that's been moved, and keeps it within its tile.
import ./edges
import ./grid { Point }
import ./marks { End, Gate, Mark }
import ./plane { Vec, vec }
import ./runs
import ./shaping
import ./spine
import ./tile { Kind }

// The bends are worked out afresh each time, to within this of the curve, so they never pile up.
const tolerance = 1.5

// A curve would bow between bends that were farther apart, even where it should be straight.
const widest_gap = 120.0

// A stretch is bent as at least this many points, since a short one may be pulled across the tile.
const fewest_points = 64.0

// However long a scribble is, a turn at its end is spread over no more than this.
const longest_handle = 400.0

// A curve that's pressed against an edge begins to give way this far from it, so it gets no kink.
const cushion = 50.0

// This far from its ends, a mark keeps its whole width inside the tile.
const run_up = 120.0

// A lizard has no bend this near to an end on an edge, so that it has room to cross that squarely.
const neck = 90.0

// Where one end of a stretch goes, and which way the curve then leaves it.
data Pin { spot: Vec, way: Way }
type Way = free | as_before | toward(Vec)

// A point of the curve, and where it's being taken.
data Move { from: Vec, to: Vec }

// The mark with the point of its body that's nearest to `held` moved by `shift`.
pub fn pulled(mark: Mark, held: Vec, shift: Vec) -> Mark {
  claim result == Mark { ..mark, bends: result.bends }

  if plane.rounded(shift) == (Point {}) { return mark }
  curve = spine.of(mark)
  at = spine.place_nearest(curve, held).clamp(1, curve.size - 2)
  middle = Pin { spot: nearest_within(mark.kind, curve[at] + shift), way: :as_before }
  path = kept_inside(
    mark,
    bent(curve[..at + 1], pin(mark, mark.start, mark.start), middle)
      + bent(curve[at..], middle, pin(mark, mark.finish, mark.finish)),
  )

  // A straight line may have been pulled along itself, or a curve against the edge that it's by.
  looks_the_same = spine.length(path).is_near(spine.length(curve), tolerance)
    and path.all(spot => spine.distance_to(curve, spot) <= tolerance)
  if looks_the_same { mark } else { Mark { ..mark, bends: bends_along(mark, path) } }
}

// The mark with these ends, and a curve that has followed them.
pub fn with_ends(mark: Mark, start: End, finish: End) -> Mark {
  require start.is_on(mark.kind) and finish.is_on(mark.kind)
  claim result == Mark { ..mark, start, bends: result.bends, finish }
  claim if start == mark.start and finish == mark.finish { result == mark }

  moved = Mark { ..mark, start, finish }

  // The curve of a mark with no bends depends on its ends alone.
  if moved == mark or mark.bends.is_empty() { return moved }
  curve = spine.of(mark)
  stays_straight = mark.brush == :line
    and curve.all(
      spot => plane.distance_to_segment(spot, mark.start.spot(), mark.finish.spot())
        <= 2.0 * tolerance
    )
  moves = if stays_straight {
    bent(curve, Pin { spot: start.spot(), way: :free }, Pin { spot: finish.spot(), way: :free })
  } else {
    bent(curve, pin(mark, mark.start, start), pin(mark, mark.finish, finish))
  }

  Mark { ..moved, bends: bends_along(moved, kept_inside(moved, moves)) }
}

// An end that stays on its edge keeps its angle, so that it still flows into the mark beyond.
fn pin(mark: Mark, before: End, after: End) -> Pin {
  way: Way = match after {
    :at_gate(gate) if before.gate()?.edge == gate.edge => :as_before
    :at_gate(gate) if mark.brush == :lizard => :toward(marks.inward(gate.edge))
    else => :free
  }

  Pin { spot: after.spot(), way }
}

// Adds a Bézier curve of shifts to a stretch, so that it keeps its own wiggles. If its ends come
// closer, it's shrunk first, or it would have to fold.
fn bent(stretch: [Vec], first: Pin, last: Pin) -> List<Move> {
  before = subdivided(stretch, max(spine.length(stretch), 1.0) / fewest_points)
  span = (before[before.size - 1] - before[0]).length()
  gain = (last.spot - first.spot).length() - span

  // The ends of a loop are too close together to say how large it should be.
  scale = (1.0 + gain / max(span, spine.length(before) / 3.0 + 1.0)).clamp(0.01, 1.0)
  spots = before.map(spot => spot * scale)
  (start, finish) = (spots[0], spots[spots.size - 1])
  length = max(spine.length(spots), 1e-9)
  (handle, growth) = (min(length / 3.0, longest_handle), max(gain, 0.0) / 3.0)
  (opening, closing) = (first.spot - start, last.spot - finish)
  leave = first.handle_shift(start, spots[1], handle, growth)
  arrive = last.handle_shift(finish, spots[spots.size - 2], handle, growth)

  // A free end doesn't curl, so its handle is halfway to the other.
  second = leave else opening.mix(arrive else opening.mix(closing, 2.0 / 3.0), 0.5)
  third = arrive else closing.mix(second, 0.5)

  var moves = List<Move>(), gone = 0.0
  for i, spot in spots {
    if i > 0 { gone += (spot - spots[i - 1]).length() }
    shift = spine.bezier(opening, second, third, closing, gone / length)
    moves.push(Move { from: before[i], to: spot + shift })
  }

  moves
}

// How far the tip of an end's handle moves, where `next` is the point that the curve left it for.
fn Pin.handle_shift(self, end: Vec, next: Vec, handle: F64, growth: F64) -> Vec? {
  before = (next - end).normalize_or_zero()
  after = match @way {
    :free => return none
    :as_before => before
    :toward(way) => way
  }

  @spot - end + after * (handle + growth) - before * handle
}

fn subdivided(curve: [Vec], gap: F64) -> List<Vec> {
  var spots: List<Vec> = [curve[0]]
  for i in 1..curve.size {
    parts = ((curve[i] - curve[i - 1]).length() / gap).ceil().to_int_clamped(low: 1)
    for part in 1..=parts {
      spots.push(curve[i - 1].mix(curve[i], F64(part) / F64(parts)))
    }
  }

  spots
}

fn nearest_within(kind: Kind, spot: Vec) -> Vec {
  if runs.nearest_border(kind, spot).1 >= 0.0 { return spot }
  edges.edges_of(kind)
      .map(edge => runs.gate_nearest(edge, spot).spot())
      .min_by(border => (border - spot).length().ordered_bits())
    else panic("a tile has edges")
}

// A point is placed by its depths from the two edges at the tile's anchor, so that holding it back
// from one edge never pushes it over another.
fn kept_inside(mark: Mark, moves: [Move]) -> List<Vec> {
  [one, _, _, other] = edges.edges_of(mark.kind)
  slant = plane.rotated(vec(1.0, 0.0), F64(mark.kind.spread) * 36.0)
  width = F64(grid.side) * slant.y
  (start, finish) = (mark.start.spot(), mark.finish.spot())
  moves.map(move => {
    share = min(1.0, min((move.to - start).length(), (move.to - finish).length()) / run_up)
    [up, across] = [one, other].map(
      edge => eased(
        marks.depth(edge, move.from).clamp(0.0, width),
        marks.depth(edge, move.to),
        width,
        mark.brush.half_width * share,
        cushion * share,
      )
    ) else panic("there are two depths")
    (vec(across, 0.0) + slant * up) / slant.y
  })
}

// Goes from one depth toward another, and slows to a stop at `margin` from either side.
fn eased(from: F64, to: F64, width: F64, margin: F64, give: F64) -> F64 {
  room = max(0.0, (if to > from { width - from } else { from }) - margin)
  braking = min(give, room)
  over = (to - from).abs() - (room - braking)
  if over <= 0.0 { return to }
  from + (to - from).sign() * (room - braking * (-over / max(braking, 1e-9)).exp())
}

fn bends_along(mark: Mark, path: [Vec]) -> List<Point> {
  knots = [path[0]] + shaping.line_bends(path, tolerance) + [path[path.size - 1]]
  spare = marks.most_bends + 2 - knots.size
  spots = subdivided(knots, max(widest_gap, spine.length(knots) / (F64(spare) + 0.5)))
  necks = if mark.brush == :lizard { mark.gates() } else { List<Gate>() }
  spots[1..spots.size - 1]
    .filter(bend => necks.all(gate => (bend - gate.spot()).length() > neck))
    .map(plane.rounded)
}
