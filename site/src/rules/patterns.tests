import ./snap

test "no pattern has a loose end" (pattern: Pattern, seed: u64) {
  expect snap.open_gates(marks_of(pattern)).is_empty()
  expect snap.open_gates(surprise(seed)).is_empty()
}

test "every wanderer has one head and one tail, as the menu says" {
  drawn = marks_of(:wanderers)
  joints = Joints.of(drawn)
  for tile in floor.tiles_in(Area.around(Point { x: 40_000, y: 7000 }, 8000)) {
    for mark in 0..drawn.size {
      if drawn[mark].kind != tile.kind { continue }
      pieces = paint.around(joints, Piece { tile, mark }).pieces.keys()
      expect pieces.count(piece => drawn[piece.mark].finish is :inside(_)) == 1
      expect pieces.count(piece => drawn[piece.mark].start is :inside(_)) == 1
    }
  }
}
