import ../grid { Point, Turn }

fn side_of(passage: Passage) -> Point {
  (from, to) = passage.edge.ends_on(passage.tile)
  Point { x: to.x - from.x, y: to.y - from.y }
}

test "passages have the same direction just if their edges are parallel" (turn: Turn, edge: Edge) {
  one = Passage { tile: Tile { kind: edge.kind, turn }, edge }
  for other_edge in Edge.all {
    other = Passage { tile: Tile { kind: other_edge.kind, turn: 3 }, edge: other_edge }
    (mine, theirs) = (side_of(one), side_of(other))
    expect (one.direction() == other.direction()) == (mine.x * theirs.y == mine.y * theirs.x)
  }
}
