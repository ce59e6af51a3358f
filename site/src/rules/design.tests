import random { Rng }
import ./atlas { Atlas }
import ./creatures { Joints }
import ./doodles { Doodle, marks_of, somewhere }
import ./floor
import ./grid { Area, Point }
import ./plain_floor
import ./samples { inside, lizard, net }
import ./touching
import ./trails { Trails }

fn level_lizard(y: Int) -> Mark { lizard(inside(300, y), inside(900, y)) }

fn touch_on(mark: Size, chosen: Paint) -> Touch {
  Touch { piece: Piece { tile: Tile { kind: :thick }, mark }, paint: chosen }
}

test "erasing a mark takes its color away, and leaves the others with theirs" {
  var made = Design.of([level_lizard(200), level_lizard(400), level_lizard(600)])
  for mark in 0..3 { expect made.color(touch_on(mark, Paint.all[mark])) }
  made.erase(1)
  expect made.touches.map(touch => (made.marks[touch.piece.mark], touch.paint))
    == [(level_lizard(200), Paint.gold), (level_lizard(600), Paint.rose)]
}

test "there's a limit to the touches, and none can be on a missing mark" {
  var made = Design.of([level_lizard(200)])
  expect not made.color(touch_on(1, :sky))
  for _ in 0..most_touches { expect made.color(touch_on(0, :sky)) }
  expect not made.color(touch_on(0, :sky))
}

fn colors_in(made: Design, area: Area) -> Colors {
  touching.colors_with(Joints.of(made.marks), made.touches, area, Trails())
}

fn touch_in(edit made: Design, touch: Touch, area: Area) -> Bool {
  var trails = Trails()
  touching.touch_in(edit made, Joints.of(made.marks), touch, area, edit trails)
}

fn joined_in(made: Design, piece: Piece, area: Area, most_outside: Int) -> Set<Piece> {
  var atlas = Atlas()
  Joints.of(made.marks).trace(piece, area, edit atlas, most_outside: most_outside).pieces
}

// Makes a touch, and holds what then shows to what showed before. It doesn't look at the touches.
fn check_touch(edit made: Design, touch: Touch, area: Area) {
  before = colors_in(made, area)
  expect touch_in(edit made, touch, area)
  after = colors_in(made, area)
  wanted = if before.get(touch.piece) == touch.paint { none } else { some(touch.paint) }

  shapes = plain_floor.shapes_in(area, made.marks)
  plainly_joined = shapes.keys().filter(piece => shapes[piece] == shapes[touch.piece])
  expect plainly_joined.count(piece => after.get(piece) != wanted) == 0

  // Where it leaves the view and comes back, no other color stays on it.
  joined = joined_in(made, touch.piece, area.grown(2 * grid.side), creatures.patience)
  expect joined.count(piece => after.has(piece) and after.get(piece) != wanted) == 0

  changed = (before.keys() + after.keys()).filter(piece => before.get(piece) != after.get(piece))

  // A part that's joined on only by a longer way round than that may be left with no color, as
  // README.md says. With these seeds, that's never a part that's in view.
  expect changed.count(piece => area.has(piece.tile.anchor) and after.get(piece) != wanted) == 0
  expect changed.count(
    piece => after.get(piece) != wanted and (joined.has(piece) or after.has(piece))
  ) == 0
  if changed.all(piece => joined.has(piece)) { return }
  joined_far_off = joined_in(made, touch.piece, area, 20 * creatures.patience)
  expect changed.count(piece => not joined_far_off.has(piece)) == 0
}

// Mostly it's a piece that has a color, since otherwise two touches would seldom meet.
fn some_piece(made: Design, area: Area, edit dice: Rng) -> Piece {
  colored = colors_in(made, area).keys().filter(piece => area.has(piece.tile.anchor))
  if dice.chance(0.6) and dice.choice(colored) is some(piece) { return piece }
  mark = dice.below(made.marks.size)
  tiles = floor.tiles_in(area).filter(tile => tile.kind == made.marks[mark].kind)
  Piece { tile: tiles[dice.below(tiles.size)], mark }
}

fn touch_at_random(doodle: Doodle, seed: u64, steps: Int) {
  var dice = random.new(seed)
  var made = Design.of(marks_of(doodle, edit dice))
  for _ in 0..steps {
    center = somewhere([0, 30_000, 200_000][dice.below(3)], edit dice)
    area = Area.around(center, [2000, 8000, 22_000][dice.below(3)])
    piece = some_piece(made, area, edit dice)
    check_touch(
      edit made,
      Touch { piece, paint: if dice.chance(0.7) { :coral } else { :sky } },
      area,
    )
  }
}

// Each run takes about a second.
type Seed = u64 where it < 12

test "what a line shows decides what a touch does to its shape, and no other shape changes" (
  doodle: Doodle,
  seed: Seed,
) {
  set_time_limit(120s)
  touch_at_random(doodle, seed, 6)
}

test "a dense doodle is colored again from another spot, in a view that's far out" {
  set_time_limit(120s)
  touch_at_random(:freehand, each(64, 82, 85), 8)
}

fn view_at(tiles_right: Int) -> Area { Area.around(Point { x: tiles_right * grid.side }, 3000) }

fn on_net(tiles_right: Int, chosen: Paint) -> Touch {
  tile = floor.tiles_in(view_at(tiles_right)).first_where(tile => tile.kind == :thick)
    else panic("there's no floor")
  Touch { piece: Piece { tile, mark: 0 }, paint: chosen }
}

fn net_shows(made: Design, tiles_right: Int) -> Paint? {
  colors_in(made, view_at(tiles_right)).get(on_net(tiles_right, :sky).piece)
}

test "a design that was saved with several colors along one net is washed by one touch" {
  var made = Design.of(net)
  for i, chosen in Paint.all { expect made.color(on_net(60 * i, chosen)) }
  expect net_shows(made, -100) == :lime
  expect touch_in(edit made, on_net(-100, :lime), view_at(-100)) and made.touches.is_empty()
}

test "a new color reaches as far as the one that it replaces" {
  var made = Design.of(net)
  expect made.color(on_net(0, :coral))
  expect [-500, 500].all(place => net_shows(made, place) == :coral)
  expect net_shows(made, 1000) is none
  expect touch_in(edit made, on_net(500, :sky), view_at(500))
  expect [-500, 0, 500, 1000].all(place => net_shows(made, place) == :sky)
}

test "with no room for a touch, a colored shape can still change color, and a bare one can't" {
  var made = Design.of(net + [level_lizard(300), level_lizard(700)])
  expect made.color(on_net(0, :coral))
  for _ in 1..most_touches { expect made.color(touch_on(6, :gold)) }
  full = copy made
  expect not touch_in(edit made, touch_on(7, :sky), view_at(0)) and made == full
  expect touch_in(edit made, on_net(100, :sky), view_at(100))
  expect net_shows(made, 100) == :sky and net_shows(made, 0) == :sky
  expect colors_in(made, view_at(0)).get(touch_on(6, :gold).piece) == :gold
}
