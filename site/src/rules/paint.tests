import random
import ./doodles { Doodle }
import ./grid { Point }
import ./patterns { Pattern }

fn colors_in(drawn: [Mark], area: Area) -> Map<Piece, Paint> {
  var colors = Colors()
  fill_by_length(drawn, Joints.of(drawn), floor.tiles_over(area), area, edit colors)
  colors
}

test "a creature's color by length is the same all along it, and from any view" (pattern: Pattern) {
  drawn = patterns.marks_of(pattern)
  joints = Joints.of(drawn)
  wide = colors_in(drawn, Area.around(Point {}, 14_000))
  for piece, color in colors_in(drawn, Area.around(Point { x: 6000, y: -3000 }, 2000)) {
    expect wide[piece] == color and joints.joined_to(piece).all(next => wide[next] == color)
  }
}

// This takes a few seconds. It has no limit of its own, since the usual one is what it checks.
test "Color all keeps up with panning over a tangle, with the view far out" {
  var dice = random.new(1)
  drawn = doodles.full_tiles(edit dice)
  for step in 0..10 {
    area = Area.around(Point { x: step * 6000 }, 24_000)
    expect colors_in(drawn, area).size == pieces_on(drawn, floor.tiles_over(area)).size
  }
}

type Seed = u64 where it < 3

// The view has several times the tiles that a page ever shows. Work that's in step with them takes
// a few seconds, and work that grows any faster runs into the usual limit.
test "Color all's work grows no faster than the view, whatever is drawn" (
  doodle: Doodle?,
  seed: Seed,
) {
  var dice = random.new(seed)
  drawn = if doodle is some(kind) {
    doodles.marks_of(kind, edit dice)
  } else {
    doodles.full_tiles(edit dice)
  }

  area = Area.around(doodles.somewhere(400_000_000, edit dice), 60_000)
  expect colors_in(drawn, area).size == pieces_on(drawn, floor.tiles_over(area)).size
}

test "an endless ribbon is colored far from where it was touched" {
  joints = Joints.of(patterns.marks_of(:ribbons))
  touch = Touch { piece: Piece { tile: Tile { kind: :thick }, mark: 0 }, paint: :sky }
  var kept = Trails()
  traced = trace_all(joints, [touch], edit kept)
  distance = each(50_000, 1_200_000)
  far = traced[0].creature.pieces.keys().first_where(piece => piece.tile.anchor.y > distance)
    else panic("it's too short")
  colors = by_touch(joints, traced, Area.around(far.tile.anchor, 5000), edit kept)
  expect colors.get(far) == :sky and joints.joined_to(far).all(next => colors.get(next) == :sky)
}

test "when two colored creatures are joined, the later color covers both" {
  ring = [patterns.marks_of(:garlands)[0]]
  touches = [
    Touch { piece: Piece { tile: Tile { kind: :thick }, mark: 0 }, paint: :sky },
    Touch { piece: Piece { tile: Tile { kind: :thick, turn: 4 }, mark: 0 }, paint: :rose },
  ]
  var kept = Trails()
  traced = trace_all(Joints.of(ring), touches, edit kept)
  colors = by_touch(Joints.of(ring), traced, Area.around(Point {}, 9000), edit kept)
  expect colors.size == 5 and colors.all((_, paint) => paint == :rose)
}

test "a touch on a tile that isn't on the floor colors nothing" {
  stray = Tile { kind: :thick, anchor: Point { x: each(1, Int.max_value()) } }
  joints = Joints.of(patterns.marks_of(:garlands))
  var kept = Trails()
  expect trace_all(
    joints,
    [Touch { piece: Piece { tile: stray, mark: 0 }, paint: :sky }],
    edit kept,
  ).is_empty()
}
