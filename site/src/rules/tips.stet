// Placing a tip, which is an end inside a tile, such as a lizard's snout or the end of its tail.
import ./marks { Brush, End, Gate, Mark }
import ./plane { Vec }
import ./runs
import ./spine
import ./tile { Kind, Tile }

// A lizard with a tip is at least this long from end to end, to make room for a head or a tail.
const shortest_lizard = 290.0

// Rounding its ends to whole numbers can take up to this much off a mark.
const rounding = 1.5

// How far from its gate a tip is put when there's no stroke to go by.
const usual_length = 400.0

// Every tip is placed some way along one of these. Only the direction of `way` counts.
data Ray { from: Vec, way: Vec }

fn Ray.toward(from: Vec, target: Vec) -> Ray { Ray { from, way: target - from } }

// A mark leaves its edge squarely, so from a gate it turns only halfway toward the target.
fn Ray.from_gate(gate: Gate, target: Vec) -> Ray {
  Ray {
    from: gate.spot(),
    way: (target - gate.spot()).normalize_or_zero() + marks.inward(gate.edge),
  }
}

fn Ray.spot_at(self, length: F64) -> Vec { @from + @way.normalize_or_zero() * length }

// It turns toward the tile's middle if the spot wouldn't be `margin` inside the tile.
fn Ray.spot_within(self, kind: Kind, length: F64, margin: F64) -> Vec {
  aimed = @spot_at(length)
  if runs.nearest_border(kind, aimed).1 >= margin { return aimed }
  Ray.toward(@from, plane.middle_of(Tile { kind })).spot_at(length)
}

// The tip of a mark that sets off from a gate toward the middle of its tile.
pub fn inward_from(gate: Gate, brush: Brush = :lizard) -> End {
  kind = gate.edge.kind
  ray = Ray.from_gate(gate, plane.middle_of(Tile { kind }))
  :inside(plane.rounded(ray.spot_within(kind, usual_length, brush.half_width)))
}

// Moves the tip of a lizard that's too short. `path` is what it was made from, and `spots` are
// those that the pen passed over before its ends were pulled.
//
// 1. If the path itself is too short, the lizard is stretched the way that it was drawn, even over
//    an edge.
// 2. If it's too short after that, the pen drew a curl, which was too tight to keep its bends or
//    ended where it began. The lizard is then laid straight across the curl, within its tile.
pub fn long_enough(lizard: Mark, path: [Vec], spots: [Vec]) -> Mark {
  claim keeps_gates(lizard, result)

  if lizard.start is :at_gate(_) and lizard.finish is :at_gate(_) { return lizard }
  made = if spine.length(path) < shortest_lizard { stretched(lizard, path) } else { lizard }
  is_curled = spine.length(spine.of(made)) < shortest_lizard - rounding
  if is_curled { uncurled(made, spots) } else { made }
}

pub spec fn keeps_gates(before: Mark, after: Mark) -> Bool {
  (after.kind, after.brush, after.ink) == (before.kind, before.brush, before.ink)
    and after.start.gate() == before.start.gate()
    and after.finish.gate() == before.finish.gate()
}

fn stretched(lizard: Mark, path: [Vec]) -> Mark {
  (first, last) = (path[0], path[path.size - 1])
  ray = match (lizard.start, lizard.finish) {
    (_, :at_gate(gate)) => Ray.from_gate(gate, first)
    (:at_gate(gate), _) => Ray.from_gate(gate, last)
    else => Ray.toward(first, last)
  }

  with_tip(lizard, ray.spot_at(shortest_lizard))
}

fn uncurled(lizard: Mark, curl: [Vec]) -> Mark {
  root = if moves_tail(lizard) { lizard.finish.spot() } else { lizard.start.spot() }
  farthest = curl.max_by(spot => (spot - root).length().ordered_bits())
    else panic("a run with no spots has been stretched already")
  with_tip(lizard, Ray.toward(root, farthest).spot_within(lizard.kind, shortest_lizard, 0.0))
}

// It's the head that moves, if there is one.
fn moves_tail(lizard: Mark) -> Bool { lizard.finish is :at_gate(_) }

fn with_tip(lizard: Mark, spot: Vec) -> Mark {
  tip = End.inside(plane.rounded(spot))
  if moves_tail(lizard) { Mark { ..lizard, start: tip } } else { Mark { ..lizard, finish: tip } }
}
