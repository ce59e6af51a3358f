// A knot is a mark and all that are joined to it within their tile. A shape that comes in by one of
// a knot's gates can leave by any other.
import ./creatures { Joints }
import ./edges { Edge }
import ./marks { Gate }

// A knot is named by the first of its marks, and `size` counts them.
pub data Knot { first: Size, size: Int, gates: List<Gate> }

// Whether a shape could come in by an edge and leave by the opposite one.
pub fn Knot.passes(self, edge: Edge) -> Bool {
  [edge, edges.opposite(edge)].all(side => @gates.any(gate => gate.edge == side))
}

pub data Knots { of_mark: List<Knot>, at_gate: Map<Gate, Size> }

pub fn Knots.of(joints: Joints) -> Knots {
  var of_mark = List<Knot>(), at_gate = Map<Gate, Size>()
  for mark in 0..joints.gates.size {
    var members: List<Size> = [mark], gates = List<Gate>(), done = 0
    while members.get(done) is some(member) {
      for end in [joints.gates[member].0, joints.gates[member].1] {
        if end is some(gate) { gates.push_unique(gate) }
      }

      for other in joints.on_same_tile[member] { members.push_unique(other) }
      done += 1
    }

    first = members.sorted()[0]
    for gate in gates { at_gate[gate] = first }
    of_mark.push(Knot { first, size: members.size, gates })
  }

  Knots { of_mark, at_gate }
}

// The knot that carries on from a gate, where the tile beside it has this edge there.
pub fn Knots.facing(self, gate: Gate, edge: Edge) -> Size? { @at_gate.get(Gate { ..gate, edge }) }

// The gates from which every way soon ends or comes back to the same knot, whichever tiles lie
// beyond.
pub fn Knots.dead_ends(self) -> Set<Gate> {
  var found = Set<Gate>()
  while @at_gate.keys().first_where(gate => not found.has(gate) and @leads_only_to(gate, found))
      is some(gate) {
    found.add(gate)
  }

  found
}

fn Knots.leads_only_to(self, gate: Gate, exits: Set<Gate>) -> Bool {
  edges.partners(gate.edge).all(edge => {
    next = @facing(gate, edge) else return true
    @of_mark[next].gates.all(
      exit => exits.has(exit) or (exit.edge == edge and @facing(exit, gate.edge) == @at_gate[gate])
    )
  })
}
