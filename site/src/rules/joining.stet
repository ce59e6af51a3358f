// Works out the marks that would leave no loose end anywhere on the floor.
import ./edges { Edge }
import ./marks { Brush, End, Gate, Ink, Mark }
import ./tips

// Two ends make the most graceful curve when they're about this far apart.
const best_span = 620.0

// A gate that a mark has to come in by or go out by.
data Need { gate: Gate, is_entry: Bool, brush: Brush, ink: Ink }

pub fn missing_marks(drawn: [Mark]) -> List<Mark> {
  entries = needs(drawn).filter(need => need.is_entry)
  var exits = needs(drawn).filter(need => not need.is_entry)
  var made = List<Mark>()
  for entry in entries {
    exit = exits
      .filter(other => can_link(entry, other))
      .min_by(other => awkwardness(entry, other).ordered_bits())
    exits.retain(other => other != exit)
    finish = if exit is some(other) {
      End.at_gate(other.gate)
    } else {
      tips.inward_from(entry.gate, brush: entry.brush)
    }

    made.push(entry.mark(:at_gate(entry.gate), finish))
  }

  made + exits.map(
    exit => exit.mark(tips.inward_from(exit.gate, brush: exit.brush), :at_gate(exit.gate))
  )
}

// A new end opens gates of its own, until all four edges with its arrow have an end at that point.
// Lizards go out by the edges on one side of the arrow and in by the others, so that they all face
// the same way along a creature.
fn needs(drawn: [Mark]) -> List<Need> {
  var found = List<Need>()
  for mark in drawn {
    for taken in mark.gates() {
      for edge in Edge.all.filter(edge => edge.arrow == taken.edge.arrow) {
        gate = Gate { edge, along: taken.along }
        if drawn.any(other => other.ends_at(gate)) or found.any(need => need.gate == gate) {
          continue
        }

        is_same_side = edge.is_clockwise() == taken.edge.is_clockwise()
        is_entry = (mark.start == :at_gate(taken)) == is_same_side
        found.push(Need { gate, is_entry, brush: mark.brush, ink: mark.ink })
      }
    }
  }

  found
}

fn can_link(entry: Need, exit: Need) -> Bool {
  entry.gate.edge.kind == exit.gate.edge.kind and entry.brush == exit.brush
}

fn awkwardness(entry: Need, exit: Need) -> F64 {
  doubling_back = if entry.gate.edge == exit.gate.edge { best_span } else { 0.0 }
  ((entry.gate.spot() - exit.gate.spot()).length() - best_span).abs() + doubling_back
}

fn Need.mark(self, start: End, finish: End) -> Mark {
  Mark { kind: @gate.edge.kind, brush: @brush, ink: @ink, start, finish }
}
