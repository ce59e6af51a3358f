import random
import ./creatures { Piece }
import ./doodles { Doodle }
import ./edges { Edge, opposite }
import ./floor
import ./grid { Point }
import ./patterns { Pattern }
import ./plain_floor
import ./samples { at, inside, lane, line, on, touch_on }
import ./trails { Trails }

fn colors_in(drawn: [Mark], area: Area) -> Map<Piece, Paint> {
  var colors = Colors()
  fill_the_rest(drawn, Joints.of(drawn), floor.tiles_over(area), area, edit colors)
  colors
}

test "a creature's color from Color all is the same all along it, and from any view" (
  pattern: Pattern,
) {
  drawn = patterns.marks_of(pattern)
  joints = Joints.of(drawn)
  wide = colors_in(drawn, Area.around(Point {}, 14_000))
  for piece, color in colors_in(drawn, Area.around(Point { x: 6000, y: -3000 }, 2000)) {
    expect wide[piece] == color and joints.joined_to(piece).all(next => wide[next] == color)
  }
}

fn are_parallel(one: (Point, Point), other: (Point, Point)) -> Bool {
  (one.1.x - one.0.x) * (other.1.y - other.0.y) == (one.1.y - one.0.y) * (other.1.x - other.0.x)
}

// Checks that each shape in a view has one color, that ribbons differ unless they're parallel, and
// that the rest go by length. Returns how many of the shapes are ribbons, and how many aren't.
fn compare_with_plain_floor(
  drawn: [Mark],
  spot: Point = Point {},
  reach: Int = 30_000,
) -> (Int, Int) {
  (view, patch) = (Area.around(spot, 2000), Area.around(spot, reach))
  shapes = plain_floor.shapes_in(patch, drawn)
  straight = plain_floor.ribbons_in(patch, drawn, shapes)
  colors = colors_in(drawn, view)
  var paints = Map<Int, Paint>()
  for piece in pieces_on(drawn, floor.tiles_over(view)) {
    shape = shapes[piece]
    if not paints.has(shape) and not straight.has(shape) {
      expect colors[piece] == paint_for(paint.around(Joints.of(drawn), piece))
    }

    expect colors[piece] == paints.get_or_insert(shape, colors[piece])
  }

  found = paints.keys().filter(shape => straight.has(shape))
  for one in found {
    expect paints[one] != :gold
    expect found.all(
      other => paints[one] != paints[other] or are_parallel(straight[one], straight[other])
    )
  }

  (found.size, paints.size - found.size)
}

const plain_ribbons = patterns.marks_of(:ribbons)
const far_out = Point { x: -312_345_678, y: 298_765_432 }

type Weave =
  | plain
  | two_lanes
  | changing_lanes
  | ladder
  | in_two_strokes
  | drawn_twice
  | twig
  | twig_to_an_edge

fn woven(weave: Weave) -> List<Mark> {
  first = plain_ribbons[0]
  match weave {
    :plain => plain_ribbons
    :two_lanes => lane(300, 700) + lane(700, 300)
    :changing_lanes =>
      lane(300, 700)[..2] + lane(700, 300)[..2] + lane(300, 300)[2..] + lane(700, 700)[2..]
    :ladder => lane(300, 700) + lane(700, 300) + [line(at(:a, 300), at(:c, 300))]
    :in_two_strokes =>
      plain_ribbons[1..] + [line(at(:a, 720), on(first, 3)), line(at(:c, 280), on(first, 3))]
    :drawn_twice => plain_ribbons + plain_ribbons
    :twig => plain_ribbons + [Mark { ..first, start: inside(400, 200), finish: on(first, 5) }]
    :twig_to_an_edge => plain_ribbons + [line(at(:d, 300), on(first, 5))]
  }
}

test "ribbons that cross have different colors, however they're drawn" {
  set_time_limit(120s)
  (found, others) = compare_with_plain_floor(woven(each(Weave.all)), spot: each(Point {}, far_out))
  expect found >= 20 and others == 0
}

test "a twig that comes over from other tiles has its ribbon's color, and its bits elsewhere don't" {
  twig = [
    line(at(:d, 300), on(plain_ribbons[0], 5)),
    line(at(:h, 300), at(:g, 900)),
    line(at(:b, 900), inside(1050, 200)),
  ]
  (found, others) = compare_with_plain_floor(plain_ribbons + twig, spot: each(Point {}, far_out))
  expect found >= 20 and others > 0
}

test "other shapes on the same tiles as ribbons go by their length" {
  set_time_limit(120s)
  more = each(patterns.marks_of(:lizards), patterns.marks_of(:garlands), [
    line(at(:a, 300), at(:d, 300)),
  ])
  (found, others) = compare_with_plain_floor(plain_ribbons + more)
  expect found >= 20 and others > 0
}

test "no pattern but Ribbons has a ribbon, and nor has a net or a floor of ribbons that are cut" {
  set_time_limit(120s)
  drawn = each(
    Pattern.all.filter(pattern => pattern != :ribbons).map(pattern => patterns.marks_of(pattern))
      + [plain_ribbons + [line(at(:a, 720), at(:d, 720))], plain_ribbons[..2] + plain_ribbons[3..]]
  )
  expect compare_with_plain_floor(drawn).0 == 0
}

fn ribbon_paint(piece: Piece, drawn: [Mark]) -> Paint {
  paint_of_ribbon(Passage { tile: piece.tile, edge: drawn[piece.mark].gates()[0].edge }.direction())
}

// These run straight, and stop only where F meets G. Some rows of tiles have no such place, and
// some have hundreds of tiles between one and the next.
const forks = [
  line(at(:a, 500), at(:c, 300)), line(at(:a, 500), at(:c, 700)), line(at(:b, 300), at(:d, 500)),
  line(at(:b, 700), at(:d, 500)), line(at(:e, 500), at(:g, 700)), line(at(:f, 300), at(:h, 500)),
]

// For marks that all run straight. Returns how many shapes are endless, and the longest other's
// size.
fn check_strands(drawn: [Mark]) -> (Int, Int) {
  (joints, area) = (Joints.of(drawn), Area.around(Point { x: 165_000 }, 12_000))
  colors = colors_in(drawn, area)
  var checked = Set<Piece>(), endless = 0, longest = 0, atlas = Atlas()
  for piece in pieces_on(drawn, floor.tiles_in(area)) {
    if checked.has(piece) { continue }
    creature = joints.trace(piece, area, edit atlas, most_outside: 10_000)
    wanted = if creature.is_whole { paint_for(creature) } else { ribbon_paint(piece, drawn) }
    expect creature.pieces.keys().all(one => not area.has(one.tile.anchor) or colors[one] == wanted)
    checked.add_all(creature.pieces)
    if creature.is_whole { longest = max(longest, creature.pieces.size) } else { endless += 1 }
  }

  (endless, longest)
}

test "a strand that ends is no ribbon however straight it is, though the next row's is one" {
  set_time_limit(120s)
  (endless, longest) = check_strands(forks)
  expect endless >= 10 and longest == 1974
}

test "a straight strand that ends is part of a ribbon that it's joined to, even hundreds of tiles away" {
  set_time_limit(240s)

  // The last of these joins the others to the lane, but only where G meets F.
  branches = [
    line(at(:a, 500), at(:c, 700)), line(at(:a, 500), at(:c, 900)), line(at(:d, 500), at(:b, 700)),
    line(at(:e, 500), at(:g, 700)), line(at(:h, 500), at(:f, 700)), line(at(:h, 500), at(:f, 900)),
    line(at(:e, 100), at(:g, 900)),
  ]
  expect check_strands(lane(100, 100) + branches).0 >= 60
}

test "a twig may lead back to its ribbon, over one edge or round a corner" {
  set_time_limit(120s)
  drawn = plain_ribbons + each(
    [
      line(at(:a, 720), at(:b, 100)), line(at(:a, 720), at(:b, 900)),
      line(at(:c, 100), at(:c, 900)),
    ],
    [
      line(at(:a, 720), at(:b, 100)), line(at(:a, 720), at(:d, 100)),
      line(at(:c, 100), at(:d, 950)), line(at(:a, 950), at(:b, 950)),
      line(at(:c, 950), at(:a, 100)),
    ],
  )
  area = Area.around(Point {}, 3000)
  colors = colors_in(drawn, area)
  for piece in pieces_on(plain_ribbons, floor.tiles_over(area)) {
    expect colors[piece] == ribbon_paint(piece, drawn)
    expect Joints.of(drawn)
      .joined_to(piece)
      .all(
        next => not paint.surroundings(area).has(next.tile.anchor) or colors[next] == colors[piece]
      )
  }
}

test "a shape that doubles back is no ribbon, though it never ends or leaves its row of tiles" {
  zigzag = [Edge.a, :h].flat_map(edge => [
    line(at(edge, 200), at(opposite(edge), 500)),
    line(at(edge, 500), at(edge, 800)),
  ])
    + [Edge.d, :e].flat_map(edge => [
      line(at(edge, 800), at(opposite(edge), 500)),
      line(at(edge, 200), at(edge, 500)),
    ])
  expect not paint.around(Joints.of(zigzag), Piece {
    tile: Tile { kind: :thick },
    mark: 0,
  }).is_whole

  expect colors_in(zigzag, Area.around(Point {}, 3000)).all((_, color) => color == :gold)
}

test "two strands that run side by side, with rungs between them, are no ribbons" {
  rung = [
    line(at(:b, 100), on(plain_ribbons[0], 5)),
    line(at(:c, 100), at(:a, 100)),
    line(at(:d, 100), on(plain_ribbons[0], 5)),
  ]

  // Some rows have no room for a rung, and those are still ribbons.
  (found, others) = compare_with_plain_floor(plain_ribbons + rung, reach: 60_000)
  expect found > 0 and others > found
}

// Each goes out of its row where B meets C, turns back, and comes in again to the other lane.
const detour = [
  line(at(:a, 720), at(:b, 100)), line(at(:c, 100), at(:c, 900)), line(at(:a, 300), at(:b, 900)),
]

test "two ribbons in one row that are joined only by way of other tiles are a net" {
  (found, others) = compare_with_plain_floor(plain_ribbons + lane(300, 700) + detour, reach: 60_000)
  expect others > found
}

test "a detour between two ribbons is a twig if they're also joined within their row, however seldom" {
  set_time_limit(120s)
  seldom = [line(at(:e, 720), at(:g, 500)), line(at(:h, 300), at(:f, 500))]
  (lanes, area) = (plain_ribbons + lane(300, 700), Area.around(Point { x: 165_000 }, 12_000))
  drawn = lanes + seldom + detour
  (colors, joints) = (colors_in(drawn, area), Joints.of(lanes + seldom))
  var checked = Set<Piece>(), atlas = Atlas(), joined = 0
  for piece in pieces_on(plain_ribbons, floor.tiles_in(area)) {
    if checked.has(piece) { continue }
    shape = joints.trace(piece, area, edit atlas, most_outside: 2000).pieces
    checked.add_all(shape)
    if not shape.keys().any(one => 4 <= one.mark < 8) { continue }
    expect shape.keys()
      .all(one => not area.has(one.tile.anchor) or colors[one] == ribbon_paint(one, drawn))
    joined += 1
  }

  expect joined >= 10
}

// Ribbons, and a few lines that stop on a mark, or at points of the edges where they may meet.
fn ribbons_and_more(edit dice: random.Rng) -> List<Mark> {
  var drawn = if dice.chance(0.5) { copy plain_ribbons } else { woven(:changing_lanes) }
  for _ in 0..dice.between(1, 4) {
    mark = drawn[dice.below(drawn.size)]
    sides = edges.edges_of(mark.kind)
    finish = if dice.chance(0.5) {
      on(mark, dice.between(2, 8))
    } else {
      at(sides[dice.below(4)], [100, 900][dice.below(2)])
    }

    drawn.push(line(at(sides[dice.below(4)], [100, 900][dice.below(2)]), finish))
  }

  drawn
}

// Some of these nets run straight for dozens of tiles, so the plain floor has to be wide.
test "with lines drawn at random, the ribbons are just those of the plain floor" {
  set_time_limit(240s)
  var dice = random.new(u64(each(0..10)))
  drawn = ribbons_and_more(edit dice)
  _ = compare_with_plain_floor(
    drawn,
    spot: doodles.somewhere(400_000_000, edit dice),
    reach: 60_000,
  )
}

// Checks that all that's joined to the first eight marks in a view has its own row's paint.
fn expect_lanes_painted(drawn: [Mark], spot: Point) {
  view = Area.around(spot, 6000)
  (colors, shapes) = (colors_in(drawn, view), plain_floor.shapes_in(view.grown(14_000), drawn))
  on_lanes = Set.of(shapes.keys().filter(piece => piece.mark < 8).map(piece => shapes[piece]))
  for piece in pieces_on(drawn, floor.tiles_in(view)) {
    if on_lanes.has(shapes[piece]) { expect colors[piece] == ribbon_paint(piece, drawn) }
  }
}

// Two lanes of ribbons, and marks that cross to the opposite edge or turn back to their own. None
// can leave its row, since a lizard joins nothing that it stops on.
fn lanes_and_links(edit dice: random.Rng) -> List<Mark> {
  var drawn = lane(300, 300) + lane(700, 700)
  points = [100, 300, 700, 900]
  for _ in 0..dice.between(2, 8) {
    from = Edge.all[dice.below(8)]
    to = if dice.chance(0.8) { opposite(from) } else { from }
    drawn.push(line(at(from, points[dice.below(4)]), at(to, points[dice.below(4)])))
  }

  drawn.map(mark => Mark { ..mark, brush: :lizard })
}

test "ribbons have their row's paint, however they're joined or branch within it" {
  set_time_limit(240s)
  var dice = random.new(u64(each(0..40)))
  drawn = lanes_and_links(edit dice)
  expect_lanes_painted(drawn, doodles.somewhere(400_000_000, edit dice))
}

// One strand of this net branches nowhere within 110 tiles. The plain floor finds where it does
// with a reach of 300, which is too slow to keep.
test "a net is gold even where it runs straight for hundreds of tiles" {
  lanes = woven(:changing_lanes)
  links = [
    line(at(:b, 900), at(:c, 900)),
    line(at(:f, 100), inside(176, 300)),
    line(at(:f, 900), at(:g, 900)),
  ]
  area = Area.around(Point { x: -281_701_457, y: -224_582_744 }, 2000)
  colors = colors_in(lanes + links, area)
  expect pieces_on(lanes, floor.tiles_over(area)).all(piece => colors[piece] == :gold)
}

test "Color all leaves a touched ribbon's color, and gives the others what they'd have without it" {
  (joints, area) = (Joints.of(plain_ribbons), Area.around(Point {}, 5000))
  touch = touch_on(0, each(Paint.all))
  var kept = Trails()
  touched = paint.by_touch(joints, paint.trace_all(joints, [touch], edit kept), area, edit kept)
  var colors = copy touched
  fill_the_rest(plain_ribbons, joints, floor.tiles_over(area), area, edit colors)
  for piece, color in colors_in(plain_ribbons, area) {
    expect colors[piece] == (touched.get(piece) else color)
  }
}

// This takes a few seconds. It has no limit of its own, since the usual one is what it checks.
test "Color all keeps up with panning over a tangle, with the view far out" {
  var dice = random.new(1)
  drawn = doodles.full_tiles(edit dice)
  for step in 0..10 {
    area = Area.around(Point { x: step * 6000 }, 24_000)
    expect colors_in(drawn, area).size == pieces_on(drawn, floor.tiles_over(area)).size
  }
}

type Seed = u64 where it < 3

// The view has several times the tiles that a page ever shows. Work that's in step with them takes
// a few seconds, and work that grows any faster runs into the usual limit.
test "Color all's work grows no faster than the view, whatever is drawn" (
  doodle: Doodle?,
  seed: Seed,
) {
  var dice = random.new(seed)
  drawn = if doodle is some(kind) {
    doodles.marks_of(kind, edit dice)
  } else {
    doodles.full_tiles(edit dice)
  }

  area = Area.around(doodles.somewhere(400_000_000, edit dice), 60_000)
  expect colors_in(drawn, area).size == pieces_on(drawn, floor.tiles_over(area)).size
}
