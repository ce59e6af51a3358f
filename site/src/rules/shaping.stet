// Smooths the spots that a pen passed over into the few bends of a mark.
import ./marks { Brush, End, Gate, Ink, Mark }
import ./plane { Vec }
import ./runs { Run }
import ./spine
import ./tile { Kind, Tile }

// When an end is pulled aside, this much of the line behind it follows.
const give = 450.0

// A lizard's body can't follow small wobbles, or bend right beside an end.
const lizard_tolerance = 42.0
const lizard_clearance = 190.0

// A head or a tail is stretched to this length, so that there's room to draw it.
const shortest_head = 290.0

// Rounding its ends to whole numbers can take up to this much off a mark.
const rounding = 1.5

// The mark for a run whose ends have been moved to these gates. An end with none stays inside. A
// line keeps to within `tolerance` of the pen.
pub fn mark(run: Run, entry: Gate?, exit: Gate?, brush: Brush, ink: Ink, tolerance: F64) -> Mark {
  claim (result.kind, result.brush, result.ink) == (run.kind, brush, ink)
  claim result.start.gate() == entry and result.finish.gate() == exit

  var path = List<Vec>()
  if run.entry is some(gate) { path.push(gate.spot()) }
  path.extend(run.spots)
  if run.exit is some(gate) { path.push(gate.spot()) }
  path = ending_at(ending_at(path, exit).reversed(), entry).reversed()
  if brush == :lizard { path = with_room_for_head(path, entry, exit) }

  bends = if brush == :lizard { lizard_bends(path) } else { line_bends(path, tolerance) }
  made = Mark {
    kind: run.kind,
    brush,
    ink,
    start: end_at(entry, path[0]),
    bends: bends.map(plane.rounded),
    finish: end_at(exit, path[path.size - 1]),
  }

  has_tip = brush == :lizard and (entry is none or exit is none)
  is_short = has_tip and spine.length(spine.of(made)) < shortest_head - rounding
  if is_short { uncurled(made, run.spots) } else { made }
}

// A curl that's too tight to keep its bends leaves its ends close together, however far the pen
// went. So the lizard is laid straight across it, from its end on an edge or else from its tail.
fn uncurled(lizard: Mark, curl: [Vec]) -> Mark {
  moves_tail = lizard.finish is :at_gate(_)
  root = if moves_tail { lizard.finish.spot() } else { lizard.start.spot() }
  farthest = curl.max_by(spot => (spot - root).length().ordered_bits())
    else panic("a run with no spots has been stretched already")
  tip = tip_within(lizard.kind, root, farthest - root, shortest_head, 0.0)
  if moves_tail { Mark { ..lizard, start: tip } } else { Mark { ..lizard, finish: tip } }
}

fn end_at(gate: Gate?, spot: Vec) -> End {
  if gate is some(found) { :at_gate(found) } else { :inside(plane.rounded(spot)) }
}

// Bends the last part of a path over to a gate.
fn ending_at(path: [Vec], gate: Gate?) -> List<Vec> {
  shift = (gate else return path).spot() - path[path.size - 1]
  span = spine.length(path).clamp(1.0, give)
  var moved = List<Vec>(), behind = 0.0
  for i, spot in reverse path {
    moved.push(spot + shift * max(0.0, 1.0 - behind / span))
    if i > 0 { behind += (spot - path[i - 1]).length() }
  }

  moved.reversed()
}

fn with_room_for_head(path: [Vec], entry: Gate?, exit: Gate?) -> List<Vec> {
  if spine.length(path) >= shortest_head { return path }
  (first, last) = (path[0], path[path.size - 1])
  match (entry, exit) {
    (some(gate), none) => [first, stretched(gate, last)]
    (none, some(gate)) => [stretched(gate, first), last]
    (none, none) => [first, first + (last - first).normalize_or_zero() * shortest_head]
    (some(_), some(_)) => path
  }
}

fn stretched(gate: Gate, tip: Vec) -> Vec {
  way = (tip - gate.spot()).normalize_or_zero() + marks.inward(gate.edge)
  gate.spot() + way.normalize_or_zero() * shortest_head
}

// An end that's `length` from a spot, in the direction `way` if that leaves it `margin` inside the
// tile, and otherwise toward the tile's middle.
pub fn tip_within(kind: Kind, from: Vec, way: Vec, length: F64, margin: F64) -> End {
  aimed = from + way.normalize_or_zero() * length
  if runs.nearest_border(kind, aimed).1 >= margin { return :inside(plane.rounded(aimed)) }
  :inside(
    plane.rounded(from + (plane.middle_of(Tile { kind }) - from).normalize_or_zero() * length)
  )
}

fn lizard_bends(path: [Vec]) -> List<Vec> {
  ends = [path[0], path[path.size - 1]]
  few_bends(path, lizard_tolerance)
    .filter(bend => ends.all(end => (bend - end).length() > lizard_clearance))
}

// A straight line gets one bend too, since a mark with none curves to cross its edges squarely.
pub fn line_bends(path: [Vec], tolerance: F64) -> List<Vec> {
  bends = few_bends(path, tolerance)
  if bends.is_empty() { [path[0].mix(path[path.size - 1], 0.5)] } else { bends }
}

fn few_bends(path: [Vec], tolerance: F64) -> List<Vec> {
  bends = needed_bends(path, tolerance)
  if bends.size <= marks.most_bends { bends } else { few_bends(path, tolerance * 1.5 + 1.0) }
}

// Douglas and Peucker's way to simplify a line. The two ends aren't in the result.
fn needed_bends(path: [Vec], tolerance: F64) -> List<Vec> {
  var farthest = 0, distance = tolerance
  for i in 1..path.size - 1 {
    off = plane.distance_to_segment(path[i], path[0], path[path.size - 1])
    if off > distance { (farthest, distance) = (i, off) }
  }

  if farthest == 0 { return [] }
  needed_bends(path[..farthest + 1], tolerance)
    + [path[farthest]]
    + needed_bends(path[farthest..], tolerance)
}
