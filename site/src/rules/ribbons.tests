import ./doodles { at, line, on }
import ./grid { Point, Turn }
import ./patterns

fn side_of(passage: Passage) -> Point {
  (from, to) = passage.edge.ends_on(passage.tile)
  Point { x: to.x - from.x, y: to.y - from.y }
}

test "passages have the same direction just if their edges are parallel" (turn: Turn, edge: Edge) {
  one = Passage { tile: Tile { kind: edge.kind, turn }, edge }
  for other_edge in Edge.all {
    other = Passage { tile: Tile { kind: other_edge.kind, turn: 3 }, edge: other_edge }
    (mine, theirs) = (side_of(one), side_of(other))
    expect (one.direction() == other.direction()) == (mine.x * theirs.y == mine.y * theirs.x)
  }
}

// Following one takes several times as long as all the rest of Color all.
test "the usual ribbons are known from their marks alone, without being followed" {
  plain = patterns.marks_of(:ribbons)
  more = each(
    [],
    patterns.marks_of(:lizards),
    [line(:d, 300, on(plain[0], 5)), line(:h, 300, at(:g, 900))],
    [line(:a, 720, at(:b, 100)), line(:a, 720, at(:b, 900)), line(:c, 100, at(:c, 900))],
  )
  expect Finder(Joints.of(plain + more)).sure.keys().sorted() == [0, 1, 2, 3]
}
