import ./snap

test "no pattern has a loose end" (pattern: Pattern, seed: u64) {
  expect snap.open_gates(marks_of(pattern)).is_empty()
  expect snap.open_gates(surprise(seed)).is_empty()
}

test "every wanderer has one head and one tail, as the menu says" {
  drawn = marks_of(:wanderers)
  joints = Joints.of(drawn)
  for tile in floor.tiles_in(Area.around(Point { x: 40_000, y: 7000 }, 8000)) {
    for mark in 0..drawn.size {
      if drawn[mark].kind != tile.kind { continue }
      pieces = paint.around(joints, Piece { tile, mark }).pieces.keys()
      expect pieces.count(piece => drawn[piece.mark].finish is :inside(_)) == 1
      expect pieces.count(piece => drawn[piece.mark].start is :inside(_)) == 1
    }
  }
}

test "a ready-made design becomes one's own by any change to its marks or its touches" (
  pattern: Pattern,
  seed: u64,
) {
  latest = surprise(seed)
  ready_made = each(opening, Design.of(marks_of(pattern)), Design.of(latest))
  expect not is_own_work(ready_made, latest)

  var colored = copy ready_made, erased = copy ready_made, drawn_on = copy ready_made
  piece = Piece { tile: Tile { kind: ready_made.marks[0].kind }, mark: 0 }
  expect colored.color(Touch { piece, paint: :sky }) and drawn_on.add(ready_made.marks[..1])
  erased.erase(0)
  expect [colored, erased, drawn_on].all(made => is_own_work(made, latest))
}

test "bare tiles aren't one's own work, but one mark is, and so is an earlier surprise" {
  expect not is_own_work(Design(), surprise(1))
  expect is_own_work(Design.of(marks_of(:lace)[..1]), [])
  expect is_own_work(Design.of(surprise(1)), each(surprise(2), []))
}
