type Coordinate = Int where -floor.extent <= it <= floor.extent

test "seven pairs of edges meet, and E and H aren't among them" {
  expect meetings.map(((edge, other)) => "{edge.letter}{other.letter}")
    == ["AD", "AE", "BC", "BG", "CF", "DH", "FG"]
}

test "edges that meet have the same arrow, and lie on opposite sides of it" {
  for (edge, other) in meetings {
    expect edge.arrow == other.arrow and edge.is_clockwise() != other.is_clockwise()
  }
}

test "each arrow points the way that its heading says" (edge: Edge, turn: Turn) {
  (from, to) = edge.ends_on(Tile { kind: edge.kind, turn })
  expect from.step(turned(turn, edge.heading)) == to
}

test "the same pairs meet everywhere on the floor, and no others" (x: Coordinate, y: Coordinate) {
  pairs = pairs_touching(floor.tiles_in(Area.around(Point { x, y }, 6000)))
  expect pairs.size == 14 and pairs.all(((edge, other)) => can_meet(edge, other))
}

test "every edge has a neighbor, which shares it and leads back" (x: Coordinate, y: Coordinate) {
  for tile in floor.tiles_in(Area.around(Point { x, y }, 1000)) {
    for edge in edges_of(tile.kind) {
      (beside, other) = neighbor(tile, edge) else panic("there's a hole in the floor")
      expect beside != tile and other.ends_on(beside) == edge.ends_on(tile)
      expect neighbor(beside, other) == (tile, edge)
    }
  }
}
