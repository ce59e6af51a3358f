// A mark is a line on one kind of tile, in that tile's own coordinates. It doesn't say which tile
// of that kind it's on, since it's on all of them.
import ./edges { Edge }
import ./grid { Area, Point }
import ./plane { Vec }
import ./tile { Kind, Tile }

pub table Brush | label: Str | half_width: F64 {
  lizard        | "Lizard"   | 52.0
  line          | "Line"     | 19.0
}

pub table Ink | label: Str | color: Literal {
  jade        | "Jade"     | "#3f9c83"
  moss        | "Moss"     | "#86a05a"
  slate       | "Slate"    | "#5b8bb0"
  heath       | "Heath"    | "#917fb3"
  clay        | "Clay"     | "#b3806a"
  bone        | "Bone"     | "#b9b9a3"
}

// How far along an edge's arrow a point is. Edges that meet have their arrows pointing the same
// way, so equal numbers on the two are the same point of the floor.
pub type Along = Int where 0 <= it <= grid.side

// A point of an edge, where a mark may pass to the next tile.
pub data Gate { edge: Edge, along: Along }

pub type End = inside(Point) | at_gate(Gate)

pub type Side = start | finish

pub const most_bends = 120

// A lizard runs from its `start` to its `finish`. If those are inside, they're its tail and head.
pub data Mark {
  kind: Kind,
  brush: Brush = :lizard,
  ink: Ink = :jade,
  start: End,
  bends: List<Point> = [],
  finish: End,
}
  where start.is_on(kind)
    and finish.is_on(kind)
    and bends.size <= most_bends
    and bends.all(is_near_tile)

fn is_near_tile(point: Point) -> Bool { -2000 <= point.x <= 2000 and -2000 <= point.y <= 2000 }

pub fn End.is_on(self, kind: Kind) -> Bool {
  match self {
    :inside(point) => is_near_tile(point)
    :at_gate(gate) => gate.edge.kind == kind
  }
}

pub fn End.gate(self) -> Gate? {
  if self is :at_gate(gate) { gate } else { none }
}

pub fn End.spot(self) -> Vec {
  match self {
    :inside(point) => plane.of(point)
    :at_gate(gate) => gate.spot()
  }
}

pub fn Mark.end(self, side: Side) -> End {
  if side == :start { @start } else { @finish }
}

pub fn Mark.gates(self) -> List<Gate> { [@start, @finish].filter_map(end => end.gate()) }

pub fn Mark.ends_at(self, gate: Gate) -> Bool {
  @start == :at_gate(gate) or @finish == :at_gate(gate)
}

pub fn Gate.spot(self) -> Vec {
  (from, to) = @edge.ends_on(Tile { kind: @edge.kind })
  plane.of(from).mix(plane.of(to), F64(@along) / F64(grid.side))
}

// The direction of an edge's arrow, in its tile's own coordinates.
pub fn heading(edge: Edge) -> Vec { plane.of(Point {}.step(edge.heading)) / F64(grid.side) }

// The direction from an edge straight into its tile.
pub fn inward(edge: Edge) -> Vec {
  heading(edge).perpendicular() * (if edge.is_clockwise() { 1.0 } else { -1.0 })
}

// How far a spot is from an edge, on the tile's side of it. On the other side, it's negative.
pub fn depth(edge: Edge, spot: Vec) -> F64 {
  (spot - Gate { edge, along: 0 }.spot()).dot(inward(edge))
}
