// Sliding an end along its edge, with all the ends that are joined to it.
import ./bending
import ./edges { can_meet }
import ./marks { Along, Brush, End, Gate, Mark }
import ./snap
import ./stroke { Pen }

// Whether two ends are at the same point of one edge, or of edges that meet.
pub fn are_joined(one: Gate, other: Gate) -> Bool {
  one.along == other.along and (one.edge == other.edge or can_meet(one.edge, other.edge))
}

// Whether a chain of these ends leads from one gate to another. Only four edges have each arrow, so
// no chain needs more than three links.
pub spec fn slides_with(ends: [Gate], held: Gate, gate: Gate) -> Bool {
  ends.has(gate) and any second in ends {
    are_joined(held, second)
      and any third in ends { are_joined(second, third) and are_joined(third, gate) }
  }
}

// The ends that slide when one is held.
fn group_of(ends: [Gate], held: Gate) -> List<Gate> {
  claim every gate: Gate { result.has(gate) == slides_with(ends, held, gate) }

  // None is left behind.
  claim every gate in result {
    every other in ends {
      if are_joined(gate, other) { result.has(other) }
    }
  }

  joined_to_any(ends, joined_to_any(ends, joined_to_any(ends, [held])))
}

fn joined_to_any(ends: [Gate], group: [Gate]) -> List<Gate> {
  claim every gate: Gate {
    result.has(gate) == (ends.has(gate) and any one in group { are_joined(one, gate) })
  }

  ends.filter(gate => group.any(one => are_joined(one, gate)))
}

// Whether an end stays where it is, and would meet one of the group if that came level with it.
spec fn is_match(ends: [Gate], group: [Gate], gate: Gate) -> Bool {
  ends.has(gate) and not group.has(gate) and any one in group { can_meet(one.edge, gate.edge) }
}

// Where a group that's dropped at a point ends up.
fn landing(ends: [Gate], group: [Gate], dropped: Along, reach: Int) -> Along {
  claim if any gate in ends {
    is_match(ends, group, gate) and (gate.along - dropped).abs() <= reach
  } {
    any found in ends {
      found.along == result and is_match(ends, group, found) and every gate in ends {
        if is_match(ends, group, gate) { (result - dropped).abs() <= (gate.along - dropped).abs() }
      }
    }
  } else {
    result == dropped
  }

  matches =
    ends.filter(gate => not group.has(gate) and group.any(one => can_meet(one.edge, gate.edge)))
  nearest = matches.min_by(gate => (gate.along - dropped).abs()) else return dropped
  if (nearest.along - dropped).abs() <= reach { nearest.along } else { dropped }
}

// The marks once the end at `held` has been dragged to `aimed`.
pub fn slid(drawn: [Mark], held: Gate, aimed: Along, fingertip: Int) -> List<Mark> {
  ends = snap.ends_of(drawn)
  group = group_of(ends, held)

  // A lizard needs more room than a line, whichever of them is held.
  has_lizard = drawn.any(mark => mark.brush == :lizard and group.any(gate => mark.ends_at(gate)))
  pen = Pen.of(if has_lizard { Brush.lizard } else { Brush.line }, :jade, fingertip)
  along = landing(ends, group, pen.clear_of_corners(Gate { ..held, along: aimed }), pen.reach)
  drawn.map(
    mark => bending.with_ends(
      mark,
      moved(mark.start, group, along),
      moved(mark.finish, group, along),
    )
  )
}

fn moved(end: End, group: [Gate], along: Along) -> End {
  if end is :at_gate(gate) and group.has(gate) { :at_gate(Gate { ..gate, along }) } else { end }
}
