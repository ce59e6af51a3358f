// Short ways for tests to write ends, marks and touches.
import ./creatures { Piece }
import ./edges { Edge }
import ./grid { Point }
import ./marks { Along, Brush, End, Gate, Mark }
import ./paint { Paint, Touch }
import ./plane { Vec }
import ./spine
import ./tile { Kind, Tile }

pub fn gate(edge: Edge, along: Along) -> Gate { Gate { edge, along } }

// Where that gate is in its tile.
pub fn spot_on(edge: Edge, along: Along) -> Vec { gate(edge, along).spot() }

// An end that's on an edge.
pub fn at(edge: Edge, along: Along) -> End { :at_gate(gate(edge, along)) }

// An end that's inside its tile.
pub fn inside(x: Int, y: Int) -> End { :inside(Point { x, y }) }

// An end that's some tenths of the way along another mark.
pub fn on(mark: Mark, tenths: Int) -> End {
  curve = spine.of(mark)
  :inside(plane.rounded(curve[curve.size * tenths / 10]))
}

// A mark is on the tile that has its edges. `kind` is for one that has both of its ends inside.
pub fn between(start: End, finish: End, brush: Brush, kind: Kind = :thick) -> Mark {
  Mark {
    kind: start.gate()?.edge.kind else finish.gate()?.edge.kind else kind,
    brush,
    start,
    finish,
  }
}

pub fn line(start: End, finish: End, kind: Kind = :thick) -> Mark {
  between(start, finish, :line, kind: kind)
}

pub fn lizard(start: End, finish: End) -> Mark { between(start, finish, :lizard) }

// A level line that reaches no edge.
pub fn dash(y: Int, from: Int = 400, to: Int = 900, kind: Kind = :thick) -> Mark {
  line(inside(from, y), inside(to, y), kind: kind)
}

// A tail, whose other end is on an edge.
pub fn ending_at(edge: Edge, along: Along) -> Mark { lizard(inside(200, 300), at(edge, along)) }

// Lines between opposite edges, which end at these points of the single and the double arrows.
pub fn lane(single: Along, double: Along) -> List<Mark> {
  [(Edge.a, Edge.c), (:d, :b), (:e, :g), (:h, :f)].map(
    ((from, to)) => line(at(from, single), at(to, double))
  )
}

// Six lines between the middles of edges, which make one net over the whole floor.
pub const net: List<Mark> = [
  (Edge.a, Edge.b),
  (:b, :c),
  (:c, :d),
  (:e, :f),
  (:f, :g),
  (:g, :h),
].map(((from, to)) => line(at(from, 500), at(to, 500)))

// A touch on a mark of the first tile of the middle star.
pub fn touch_on(mark: Size, paint: Paint) -> Touch {
  Touch { piece: Piece { tile: Tile { kind: :thick }, mark }, paint }
}
