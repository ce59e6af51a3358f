import random
import ./doodles { somewhere }
import ./patterns
import ./plane { vec }
import ./samples { inside }
import ./stroke { Pen, on_floor, on_lone_tile }

test "a short head is stretched until it can be drawn" {
  made = on_floor([vec(600.0, -500.0), vec(600.0, 200.0)], Pen {}, [])
  expect made[1].finish == inside(600, 290)
}

test "a curl is laid straight across itself, or toward the middle if that would leave its tile" {
  curl = [vec(0.0, 0.0), vec(-60.0, -60.0), vec(0.0, -120.0), vec(60.0, -60.0), vec(0.0, 0.0)]
  (y, snout) = each((700, inside(600, 410)), (200, inside(656, 484)))
  made = on_floor(curl.map(spot => spot + vec(600.0, F64(y))), Pen {}, [])
  expect made.map(mark => (mark.start, mark.finish)) == [(inside(600, y), snout)]
}

// A stroke of a few turns that keeps near one spot, which may be by an edge or a corner.
fn small_stroke(edit dice: random.Rng) -> List<Vec> {
  (middle, size) = (plane.of(somewhere(1200, edit dice)), dice.between(5, 250))
  path = List.filled_by(dice.between(2, 8), _ => middle + plane.of(somewhere(size, edit dice)))
  if dice.chance(0.3) { path + [path[0]] } else { path }
}

test "any lizard that a stroke gives a head or a tail is at least 0.29 of a side long" (seed: u64) {
  var dice = random.new(seed)
  for _ in 0..10 {
    drawn = if dice.chance(0.5) { patterns.marks_of(:lizards) } else { List<Mark>() }
    (path, pen) = (small_stroke(edit dice), Pen.of(:lizard, :jade, dice.between(50, 160)))
    made =
      on_floor(path, pen, drawn) + Kind.all.flat_map(kind => on_lone_tile(kind, path, pen, drawn))

    // Each end is rounded to whole numbers.
    expect made.all(mark => mark.gates().size == 2 or spine.length(spine.of(mark)) >= 288.5)
  }
}
