import random { Rng }
import ./doodles { Doodle }
import ./grid { Point }
import ./paint { Paint }
import ./plain_floor { Shapes }

// Views are within 8 tiles of a spot, and the plain floor goes on for 24.
const roaming = 4000
const patch_reach = 24_000

fn view_near(spot: Point, edit dice: Rng) -> Area {
  offset = doodles.somewhere(roaming, edit dice)
  Area.around(Point { x: spot.x + offset.x, y: spot.y + offset.y }, dice.between(1500, roaming))
}

fn pieces_in(view: Area, shapes: Shapes) -> List<Piece> {
  shapes.keys().filter(piece => view.has(piece.tile.anchor))
}

fn check_view(made: Design, shapes: Shapes, touches: [Touch], view: Area, edit kept: Trails) {
  shown = colors_in(Joints.of(made.marks), made.touches, view, edit kept)
  wrong = pieces_in(view, shapes)
    .filter(piece => shown.get(piece) != plain_floor.color_of(piece, shapes, touches))
  expect wrong.first() is none
}

// Draws two thirds of a design and touches it, and then draws the rest, which joins some of its
// shapes, and touches it again. Each touch is checked in its own view and in another.
fn compare_with_plain_floor(doodle: Doodle, seed: u64) {
  var dice = random.new(seed), made = Design(), touches = List<Touch>(), kept = Trails()
  var drawn = doodles.marks_of(doodle, edit dice)
  dice.shuffle(edit drawn)
  spot = doodles.somewhere([0, 400_000_000][dice.below(2)], edit dice)
  for more in [drawn[..drawn.size * 2 / 3], drawn[drawn.size * 2 / 3..]] {
    expect made.add(more)
    shapes = plain_floor.shapes_in(Area.around(spot, patch_reach), made.marks)
    check_view(made, shapes, touches, view_near(spot, edit dice), edit kept)
    for _ in 0..4 {
      view = view_near(spot, edit dice)

      // Half are on a shape that has a color, since otherwise two touches would seldom meet.
      pieces = pieces_in(view, shapes)
      colored = pieces.filter(piece => plain_floor.color_of(piece, shapes, touches) is not none)
      choices = if dice.chance(0.5) and not colored.is_empty() { colored } else { pieces }
      touch = Touch { piece: choices[dice.below(choices.size)], paint: Paint.all[dice.below(3)] }
      expect touch_in(edit made, Joints.of(made.marks), touch, view, edit kept)
      plain_floor.touch(edit touches, shapes, touch)
      check_view(made, shapes, touches, view, edit kept)
      check_view(made, shapes, touches, view_near(spot, edit dice), edit kept)
    }
  }
}

type Seed = u64 where it < 6

test "every piece in view has the color that a plain floor gives it" (doodle: Doodle, seed: Seed) {
  set_time_limit(120s)
  compare_with_plain_floor(doodle, seed)
}
