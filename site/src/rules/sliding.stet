// Sliding an end along its edge, with all the ends that are joined to it.
import ./bending
import ./edges { can_meet }
import ./marks { Along, Brush, End, Gate, Mark, Side }
import ./snap
import ./stroke { Pen }

// Whether two ends are at the same point of one edge, or of edges that meet.
pub fn are_joined(one: Gate, other: Gate) -> Bool {
  one.along == other.along and (one.edge == other.edge or can_meet(one.edge, other.edge))
}

// Whether a chain of these ends leads from one gate to another. Only four edges have each arrow, so
// no chain needs more than three links.
pub spec fn slides_with(ends: [Gate], held: Gate, gate: Gate) -> Bool {
  opaque

  claim if result { ends.has(gate) and gate.along == held.along }
  claim if ends.has(held) and gate == held { result }

  ends.has(gate) and any second in ends {
    are_joined(held, second)
      and any third in ends { are_joined(second, third) and are_joined(third, gate) }
  }
}

// The ends that slide when one is held.
fn group_of(ends: [Gate], held: Gate) -> List<Gate> {
  claim every gate: Gate { result.has(gate) == slides_with(ends, held, gate) }

  // None is left behind.
  claim every gate in result {
    every other in ends {
      if are_joined(gate, other) { result.has(other) }
    }
  }

  joined_to_any(ends, joined_to_any(ends, joined_to_any(ends, [held])))
}

fn joined_to_any(ends: [Gate], group: [Gate]) -> List<Gate> {
  claim every gate: Gate {
    result.has(gate) == (ends.has(gate) and any one in group { are_joined(one, gate) })
  }

  ends.filter(gate => group.any(one => are_joined(one, gate)))
}

// Whether an end stays where it is, and would meet one that slides if that came level with it.
spec fn is_match(ends: [Gate], held: Gate, gate: Gate) -> Bool {
  ends.has(gate) and not slides_with(ends, held, gate) and any one in ends {
    slides_with(ends, held, one) and can_meet(one.edge, gate.edge)
  }
}

// Whether `along` is where ends that are dropped at a point should go. That's level with the
// nearest match in reach, or with none, where they were dropped.
spec fn is_landing(ends: [Gate], held: Gate, dropped: Along, reach: Int, along: Along) -> Bool {
  if any gate in ends {
    is_match(ends, held, gate) and (gate.along - dropped).abs() <= reach
  } {
    any found in ends {
      found.along == along and is_match(ends, held, found) and every gate in ends {
        if is_match(ends, held, gate) { (along - dropped).abs() <= (gate.along - dropped).abs() }
      }
    }
  } else {
    along == dropped
  }
}

fn landing(ends: [Gate], held: Gate, dropped: Along, reach: Int) -> Along {
  claim is_landing(ends, held, dropped, reach, result)

  group = group_of(ends, held)
  matches =
    ends.filter(gate => not group.has(gate) and group.any(one => can_meet(one.edge, gate.edge)))
  prove every gate: Gate { matches.has(gate) == is_match(ends, held, gate) }
  nearest = matches.min_by(gate => (gate.along - dropped).abs()) else return dropped
  if (nearest.along - dropped).abs() <= reach { nearest.along } else { dropped }
}

// A lizard needs more room than a line, whichever of them is held.
fn pen_for(drawn: [Mark], held: Gate, fingertip: Int) -> Pen {
  group = group_of(snap.ends_of(drawn), held)
  has_lizard = drawn.any(mark => mark.brush == :lizard and group.any(gate => mark.ends_at(gate)))
  Pen.of(if has_lizard { Brush.lizard } else { Brush.line }, :jade, fingertip)
}

pub spec fn is_sliding(drawn: [Mark], held: Gate, end: End) -> Bool {
  end is :at_gate(gate) and slides_with(snap.ends_in(drawn), held, gate)
}

// Whether the ends that slide with one are now at `along` on their own edges, and no other has
// moved.
pub spec fn have_slid(before: [Mark], after: [Mark], held: Gate, along: Along) -> Bool {
  after.size == before.size and every i, mark in before {
    every side: Side {
      after[i].end(side)
        == if mark.end(side) is :at_gate(gate) and is_sliding(before, held, mark.end(side)) {
          End.at_gate(Gate { ..gate, along })
        } else {
          mark.end(side)
        }
    }
  }
}

// The marks once the end at `held` has been dragged to `aimed`.
pub fn slid(drawn: [Mark], held: Gate, aimed: Along, fingertip: Int) -> List<Mark> {
  spec widest = pen_for(drawn, held, fingertip)
  spec dropped = widest.clear_of_corners(Gate { ..held, along: aimed })
  claim any along: Along {
    is_landing(snap.ends_in(drawn), held, dropped, widest.reach, along)
      and have_slid(drawn, result, held, along)
  }

  claim result.size == drawn.size and every i, mark in drawn {
    (result[i].kind, result[i].brush, result[i].ink) == (mark.kind, mark.brush, mark.ink)
      and (result[i] == mark
        or is_sliding(drawn, held, mark.start)
        or is_sliding(drawn, held, mark.finish))
  }

  // An end that's joined to one that slides goes with it.
  claim every one in snap.ends_in(drawn) {
    every other in snap.ends_in(drawn) {
      if are_joined(one, other) {
        slides_with(snap.ends_in(drawn), held, one) == slides_with(snap.ends_in(drawn), held, other)
      }
    }
  }

  (ends, pen) = (snap.ends_of(drawn), pen_for(drawn, held, fingertip))
  group = group_of(ends, held)
  along = landing(ends, held, pen.clear_of_corners(Gate { ..held, along: aimed }), pen.reach)
  drawn.map(
    mark => bending.with_ends(
      mark,
      moved(mark.start, group, along),
      moved(mark.finish, group, along),
    )
  )
}

fn moved(end: End, group: [Gate], along: Along) -> End {
  if end is :at_gate(gate) and group.has(gate) { :at_gate(Gate { ..gate, along }) } else { end }
}
