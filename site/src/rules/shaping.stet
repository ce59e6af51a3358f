// Smooths the spots that a pen passed over into the few bends of a mark.
import ./marks { Brush, End, Gate, Ink, Mark }
import ./plane { Vec }
import ./runs { Run }
import ./spine
import ./tips

// When an end is pulled aside, this much of the line behind it follows.
const give = 450.0

// A lizard's body can't follow small wobbles, or bend right beside an end.
const lizard_tolerance = 42.0
const lizard_clearance = 190.0

// The mark for a run whose ends have been moved to these gates. An end with none stays inside. A
// line keeps to within `tolerance` of the pen.
pub fn mark(run: Run, entry: Gate?, exit: Gate?, brush: Brush, ink: Ink, tolerance: F64) -> Mark {
  claim (result.kind, result.brush, result.ink) == (run.kind, brush, ink)
  claim result.start.gate() == entry and result.finish.gate() == exit

  var path = List<Vec>()
  if run.entry is some(gate) { path.push(gate.spot()) }
  path.extend(run.spots)
  if run.exit is some(gate) { path.push(gate.spot()) }
  path = ending_at(ending_at(path, exit).reversed(), entry).reversed()

  bends = if brush == :lizard { lizard_bends(path) } else { line_bends(path, tolerance) }
  made = Mark {
    kind: run.kind,
    brush,
    ink,
    start: end_at(entry, path[0]),
    bends: bends.map(plane.rounded),
    finish: end_at(exit, path[path.size - 1]),
  }

  if brush == :lizard { tips.long_enough(made, path, run.spots) } else { made }
}

fn end_at(gate: Gate?, spot: Vec) -> End {
  if gate is some(found) { :at_gate(found) } else { :inside(plane.rounded(spot)) }
}

// Bends the last part of a path over to a gate.
fn ending_at(path: [Vec], gate: Gate?) -> List<Vec> {
  shift = (gate else return path).spot() - path[path.size - 1]
  span = spine.length(path).clamp(1.0, give)
  var moved = List<Vec>(), behind = 0.0
  for i, spot in reverse path {
    moved.push(spot + shift * max(0.0, 1.0 - behind / span))
    if i > 0 { behind += (spot - path[i - 1]).length() }
  }

  moved.reversed()
}

fn lizard_bends(path: [Vec]) -> List<Vec> {
  ends = [path[0], path[path.size - 1]]
  few_bends(path, lizard_tolerance)
    .filter(bend => ends.all(end => (bend - end).length() > lizard_clearance))
}

// A straight line gets one bend too, since a mark with none curves to cross its edges squarely.
pub fn line_bends(path: [Vec], tolerance: F64) -> List<Vec> {
  bends = few_bends(path, tolerance)
  if bends.is_empty() { [path[0].mix(path[path.size - 1], 0.5)] } else { bends }
}

fn few_bends(path: [Vec], tolerance: F64) -> List<Vec> {
  bends = needed_bends(path, tolerance)
  if bends.size <= marks.most_bends { bends } else { few_bends(path, tolerance * 1.5 + 1.0) }
}

// Douglas and Peucker's way to simplify a line. The two ends aren't in the result.
fn needed_bends(path: [Vec], tolerance: F64) -> List<Vec> {
  var farthest = 0, distance = tolerance
  for i in 1..path.size - 1 {
    off = plane.distance_to_segment(path[i], path[0], path[path.size - 1])
    if off > distance { (farthest, distance) = (i, off) }
  }

  if farthest == 0 { return [] }
  needed_bends(path[..farthest + 1], tolerance)
    + [path[farthest]]
    + needed_bends(path[farthest..], tolerance)
}
