// A knot is a mark and all that are joined to it within their tile. A shape that comes in by one of
// a knot's gates can leave by any other.
import ../creatures { Joints }
import ../edges { Edge }
import ../marks { Gate }

// A knot is named by the first of its marks, and `size` counts them.
pub data Knot { first: Size, size: Int, gates: List<Gate> }

// Whether it has just two gates, which are on opposite edges.
pub fn Knot.is_straight(self) -> Bool {
  @gates is [one, other] and other.edge == edges.opposite(one.edge)
}

pub data Knots { of_mark: List<Knot>, at_gate: Map<Gate, Size> }

pub fn Knots.of(joints: Joints) -> Knots {
  var of_mark = List<Knot>(), at_gate = Map<Gate, Size>()
  for mark in 0..joints.gates.size {
    var members: List<Size> = [mark], gates = List<Gate>(), done = 0
    while members.get(done) is some(member) {
      for end in [joints.gates[member].0, joints.gates[member].1] {
        if end is some(gate) { gates.push_unique(gate) }
      }

      for other in joints.on_same_tile[member] { members.push_unique(other) }
      done += 1
    }

    first = members.sorted()[0]
    for gate in gates { at_gate[gate] = first }
    of_mark.push(Knot { first, size: members.size, gates })
  }

  Knots { of_mark, at_gate }
}

// The knot that carries on from a gate, where the tile beside it has this edge there.
pub fn Knots.facing(self, gate: Gate, edge: Edge) -> Size? { @at_gate.get(Gate { ..gate, edge }) }

// One of each pair of opposite edges that the knot with this name has gates on.
pub fn Knots.ways_through(self, mark: Size) -> List<Edge> {
  knot = @of_mark[mark]
  if knot.first != mark { return [] }
  [Edge.a, :b, :e, :f].filter(
    edge => [edge, edges.opposite(edge)].all(side => knot.gates.any(gate => gate.edge == side))
  )
}
