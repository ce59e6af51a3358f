import random { Rng }
import ./atlas { Atlas }
import ./doodles { Doodle }
import ./grid { Point }
import ./paint { Paint }
import ./plain_floor { Shapes }
import ./samples { inside, lizard, net, touch_on }

// Views are within 8 tiles of a spot, and the plain floor goes on for 24.
const roaming = 4000
const patch_reach = 24_000

fn view_near(spot: Point, edit dice: Rng) -> Area {
  offset = doodles.somewhere(roaming, edit dice)
  Area.around(Point { x: spot.x + offset.x, y: spot.y + offset.y }, dice.between(1500, roaming))
}

fn pieces_in(view: Area, shapes: Shapes) -> List<Piece> {
  shapes.keys().filter(piece => view.has(piece.tile.anchor))
}

fn check_view(made: Design, shapes: Shapes, touches: [Touch], view: Area, edit kept: Trails) {
  shown = colors_in(Joints.of(made.marks), made.touches, view, edit kept)
  wrong = pieces_in(view, shapes)
    .filter(piece => shown.get(piece) != plain_floor.color_of(piece, shapes, touches))
  expect wrong.first() is none
}

// Draws two thirds of a design and touches it, and then draws the rest, which joins some of its
// shapes, and touches it again. Each touch is checked in its own view and in another.
fn compare_with_plain_floor(doodle: Doodle, seed: u64) {
  var dice = random.new(seed), made = Design(), touches = List<Touch>(), kept = Trails()
  var drawn = doodles.marks_of(doodle, edit dice)
  dice.shuffle(edit drawn)
  spot = doodles.somewhere([0, 400_000_000][dice.below(2)], edit dice)
  for more in [drawn[..drawn.size * 2 / 3], drawn[drawn.size * 2 / 3..]] {
    expect made.add(more)
    shapes = plain_floor.shapes_in(Area.around(spot, patch_reach), made.marks)
    check_view(made, shapes, touches, view_near(spot, edit dice), edit kept)
    for _ in 0..4 {
      view = view_near(spot, edit dice)

      // Half are on a shape that has a color, since otherwise two touches would seldom meet.
      pieces = pieces_in(view, shapes)
      colored = pieces.filter(piece => plain_floor.color_of(piece, shapes, touches) is not none)
      choices = if dice.chance(0.5) and not colored.is_empty() { colored } else { pieces }
      touch = Touch { piece: choices[dice.below(choices.size)], paint: Paint.all[dice.below(3)] }
      expect touch_in(edit made, Joints.of(made.marks), touch, view, edit kept)
      plain_floor.touch(edit touches, shapes, touch)
      check_view(made, shapes, touches, view, edit kept)
      check_view(made, shapes, touches, view_near(spot, edit dice), edit kept)
    }
  }
}

type Seed = u64 where it < 6

test "every piece in view has the color that a plain floor gives it" (doodle: Doodle, seed: Seed) {
  set_time_limit(120s)
  compare_with_plain_floor(doodle, seed)
}

fn colors_of(made: Design, area: Area) -> Colors {
  colors_leaving_trails(Joints.of(made.marks), made.touches, area, Trails())
}

fn make_touch(edit made: Design, touch: Touch, area: Area) -> Bool {
  var trails = Trails()
  touch_in(edit made, Joints.of(made.marks), touch, area, edit trails)
}

fn joined_in(made: Design, piece: Piece, area: Area, most_outside: Int) -> Set<Piece> {
  var atlas = Atlas()
  Joints.of(made.marks).trace(piece, area, edit atlas, most_outside: most_outside).pieces
}

// Makes a touch, and holds what then shows to what showed before. It doesn't look at the touches.
fn check_touch(edit made: Design, touch: Touch, area: Area) {
  before = colors_of(made, area)
  expect make_touch(edit made, touch, area)
  after = colors_of(made, area)
  wanted = if before.get(touch.piece) == touch.paint { none } else { some(touch.paint) }

  shapes = plain_floor.shapes_in(area, made.marks)
  plainly_joined = shapes.keys().filter(piece => shapes[piece] == shapes[touch.piece])
  expect plainly_joined.count(piece => after.get(piece) != wanted) == 0

  // Where it leaves the view and comes back, no other color stays on it.
  joined = joined_in(made, touch.piece, area.grown(2 * grid.side), creatures.patience)
  expect joined.count(piece => after.has(piece) and after.get(piece) != wanted) == 0

  changed = (before.keys() + after.keys()).filter(piece => before.get(piece) != after.get(piece))

  // A part that's joined on only by a longer way round than that may be left with no color, as
  // README.md says. With these seeds, that's never a part that's in view.
  expect changed.count(piece => area.has(piece.tile.anchor) and after.get(piece) != wanted) == 0
  expect changed.count(
    piece => after.get(piece) != wanted and (joined.has(piece) or after.has(piece))
  ) == 0
  if changed.all(piece => joined.has(piece)) { return }
  joined_far_off = joined_in(made, touch.piece, area, 20 * creatures.patience)
  expect changed.count(piece => not joined_far_off.has(piece)) == 0
}

// Mostly it's a piece that has a color, since otherwise two touches would seldom meet.
fn some_piece(made: Design, area: Area, edit dice: Rng) -> Piece {
  colored = colors_of(made, area).keys().filter(piece => area.has(piece.tile.anchor))
  if dice.chance(0.6) and dice.choice(colored) is some(piece) { return piece }
  mark = dice.below(made.marks.size)
  tiles = floor.tiles_in(area).filter(tile => tile.kind == made.marks[mark].kind)
  Piece { tile: tiles[dice.below(tiles.size)], mark }
}

fn touch_at_random(doodle: Doodle, seed: u64, steps: Int) {
  var dice = random.new(seed)
  var made = Design.of(doodles.marks_of(doodle, edit dice))
  for _ in 0..steps {
    center = doodles.somewhere([0, 30_000, 200_000][dice.below(3)], edit dice)
    area = Area.around(center, [2000, 8000, 22_000][dice.below(3)])
    piece = some_piece(made, area, edit dice)
    check_touch(
      edit made,
      Touch { piece, paint: if dice.chance(0.7) { :coral } else { :sky } },
      area,
    )
  }
}

// Each run takes about a second.
type RunSeed = u64 where it < 12

test "what a line shows decides what a touch does to its shape, and no other shape changes" (
  doodle: Doodle,
  seed: RunSeed,
) {
  set_time_limit(120s)
  touch_at_random(doodle, seed, 6)
}

test "a dense doodle is colored again from another spot, in a view that's far out" {
  set_time_limit(120s)
  touch_at_random(:freehand, each(64, 82, 85), 8)
}

fn view_at(tiles_right: Int) -> Area { Area.around(Point { x: tiles_right * grid.side }, 3000) }

fn on_net(tiles_right: Int, chosen: Paint) -> Touch {
  tile = floor.tiles_in(view_at(tiles_right)).first_where(tile => tile.kind == :thick)
    else panic("there's no floor")
  Touch { piece: Piece { tile, mark: 0 }, paint: chosen }
}

fn net_shows(made: Design, tiles_right: Int) -> Paint? {
  colors_of(made, view_at(tiles_right)).get(on_net(tiles_right, :sky).piece)
}

test "a design that was saved with several colors along one net is washed by one touch" {
  var made = Design.of(net)
  for i, chosen in Paint.all { expect made.color(on_net(60 * i, chosen)) }
  expect net_shows(made, -100) == :lime
  expect make_touch(edit made, on_net(-100, :lime), view_at(-100)) and made.touches.is_empty()
}

test "a new color reaches as far as the one that it replaces" {
  var made = Design.of(net)
  expect made.color(on_net(0, :coral))
  expect [-500, 500].all(place => net_shows(made, place) == :coral)
  expect net_shows(made, 1000) is none
  expect make_touch(edit made, on_net(500, :sky), view_at(500))
  expect [-500, 0, 500, 1000].all(place => net_shows(made, place) == :sky)
}

test "with no room for a touch, a colored shape can still change color, and a bare one can't" {
  var made = Design.of(net + [300, 700].map(y => lizard(inside(300, y), inside(900, y))))
  expect made.color(on_net(0, :coral))
  for _ in 1..design.most_touches { expect made.color(touch_on(6, :gold)) }
  full = copy made
  expect not make_touch(edit made, touch_on(7, :sky), view_at(0)) and made == full
  expect make_touch(edit made, on_net(100, :sky), view_at(100))
  expect net_shows(made, 100) == :sky and net_shows(made, 0) == :sky
  expect colors_of(made, view_at(0)).get(touch_on(6, :gold).piece) == :gold
}
