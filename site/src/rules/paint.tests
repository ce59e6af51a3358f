import ./patterns
import ./samples { touch_on }
import ./tile { Tile }

test "an endless ribbon is colored far from where it was touched" {
  joints = Joints.of(patterns.marks_of(:ribbons))
  touch = touch_on(0, :sky)
  var kept = Trails()
  traced = trace_all(joints, [touch], edit kept)
  distance = each(50_000, 1_200_000)
  far = traced[0].creature.pieces.keys().first_where(piece => piece.tile.anchor.y > distance)
    else panic("it's too short")
  colors = by_touch(joints, traced, Area.around(far.tile.anchor, 5000), edit kept)
  expect colors.get(far) == :sky and joints.joined_to(far).all(next => colors.get(next) == :sky)
}

test "when two colored creatures are joined, the later color covers both" {
  ring = [patterns.marks_of(:garlands)[0]]
  touches = [
    touch_on(0, :sky),
    Touch { piece: Piece { tile: Tile { kind: :thick, turn: 4 }, mark: 0 }, paint: :rose },
  ]
  var kept = Trails()
  traced = trace_all(Joints.of(ring), touches, edit kept)
  colors = by_touch(Joints.of(ring), traced, Area.around(Point {}, 9000), edit kept)
  expect colors.size == 5 and colors.all((_, paint) => paint == :rose)
}

test "a touch on a tile that isn't on the floor colors nothing" {
  stray = Tile { kind: :thick, anchor: Point { x: each(1, Int.max_value()) } }
  joints = Joints.of(patterns.marks_of(:garlands))
  var kept = Trails()
  expect trace_all(
    joints,
    [Touch { piece: Piece { tile: stray, mark: 0 }, paint: :sky }],
    edit kept,
  ).is_empty()
}
