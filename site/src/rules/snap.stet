// Pulling a loose end to a point where it will meet another mark.
import ./edges { Edge, can_meet }
import ./marks { Along, End, Gate, Mark }

// The ends that these marks have on edges.
pub spec fn ends_in(drawn: [Mark]) -> [Gate] {
  claim every gate: Gate {
    result.has(gate) == any mark in drawn { mark.ends_at(gate) }
  }

  drawn.flat_map(mark => on_edge(mark.start) + on_edge(mark.finish))
}

pub spec fn on_edge(end: End) -> [Gate] {
  if end is :at_gate(gate) { [gate] } else { [] }
}

pub fn ends_of(drawn: [Mark]) -> List<Gate> {
  claim result == ends_in(drawn)

  var ends = List<Gate>()
  for mark in drawn {
    if mark.start is :at_gate(gate) { ends.push(gate) }
    if mark.finish is :at_gate(gate) { ends.push(gate) }
  }

  ends
}

// The ends that can come up against this edge from its other side.
fn matches(ends: [Gate], edge: Edge) -> List<Gate> {
  claim every gate: Gate { result.has(gate) == is_match(ends, edge, gate) }

  ends.filter(gate => can_meet(edge, gate.edge))
}

pub spec fn is_match(ends: [Gate], edge: Edge, gate: Gate) -> Bool {
  can_meet(edge, gate.edge) and ends.has(gate)
}

// Whether one of these ends is at the same point as a gate, on an edge that meets the gate's.
pub spec fn is_met(ends: [Gate], gate: Gate) -> Bool {
  any other: Gate {
    other.along == gate.along and is_match(ends, gate.edge, other)
  }
}

fn gap(one: Gate, other: Gate) -> Int {
  claim min(one.along, other.along) + result == max(one.along, other.along)

  (one.along - other.along).abs()
}

// The end that a loose one is pulled to meet, if there's one within reach.
pub fn pull(ends: [Gate], loose: Gate, reach: Int) -> Gate? {
  claim if result is some(found) {
    is_match(ends, loose.edge, found) and gap(found, loose) <= reach
  }

  claim every gate: Gate {
    if is_match(ends, loose.edge, gate) and gap(gate, loose) <= reach {
      result is some(found) and gap(found, loose) <= gap(gate, loose)
    }
  }

  // The arrows alone would allow these two, and a mark that counted on them would never be joined.
  claim if result is some(found) {
    (loose.edge, found.edge) != (:e, :h) and (loose.edge, found.edge) != (:h, :e)
  }

  nearest = try matches(ends, loose.edge).min_by(gate => gap(gate, loose))
  if gap(nearest, loose) <= reach { nearest } else { none }
}

spec fn suits_crossing(ends: [Gate], exit: Gate, entry: Edge, gate: Gate) -> Bool {
  is_match(ends, exit.edge, gate) or is_match(ends, entry, gate)
}

// A line that crosses from one tile to the next makes an end on each, and they move together.
pub fn pull_crossing(ends: [Gate], exit: Gate, entry: Edge, reach: Int) -> Gate? {
  claim if result is some(found) {
    suits_crossing(ends, exit, entry, found) and gap(found, exit) <= reach
  }

  claim every gate: Gate {
    if suits_crossing(ends, exit, entry, gate) and gap(gate, exit) <= reach {
      result is some(found) and gap(found, exit) <= gap(gate, exit)
    }
  }

  ahead = pull(ends, exit, reach)
  closer = if ahead is some(found) { gap(found, exit) - 1 } else { reach }
  behind = pull(ends, Gate { edge: entry, along: exit.along }, closer)
  if behind is none { ahead } else { behind }
}

// Whether `along` is where an end that's aimed at a gate should go. That's level with the nearest
// match in reach, for its own edge or the one `beyond` it. With no such match it's `unpulled`.
pub spec fn is_snapped(
  ends: [Gate],
  aimed: Gate,
  beyond: Edge,
  reach: Int,
  unpulled: Along,
  along: Along,
) -> Bool {
  if any gate: Gate {
    suits_crossing(ends, aimed, beyond, gate) and gap(gate, aimed) <= reach
  } {
    any found: Gate {
      found.along == along and suits_crossing(ends, aimed, beyond, found) and every gate: Gate {
        if suits_crossing(ends, aimed, beyond, gate) { gap(found, aimed) <= gap(gate, aimed) }
      }
    }
  } else {
    along == unpulled
  }
}

spec fn is_open(drawn: [Mark], gate: Gate) -> Bool {
  is_met(ends_in(drawn), gate) and every mark in drawn { not mark.ends_at(gate) }
}

// The points where a mark on a neighboring tile ends, and nothing carries it on.
pub fn open_gates(drawn: [Mark]) -> List<Gate> {
  claim every gate: Gate { result.has(gate) == is_open(drawn, gate) }

  ends = ends_of(drawn)
  var open = List<Gate>()
  for i, edge in Edge.all {
    others = matches(ends, edge)
    for j, other in others {
      invariant every gate in open { Int(gate.edge) <= i and is_open(drawn, gate) }
      invariant every gate: Gate {
        if Int(gate.edge) < i and is_open(drawn, gate) { open.has(gate) }
      }

      invariant every done in others[..j] {
        if is_open(drawn, Gate { edge, along: done.along }) {
          open.has(Gate { edge, along: done.along })
        }
      }

      gate = Gate { edge, along: other.along }
      if not ends.has(gate) { open.push_unique(gate) }
    }
  }

  open
}
