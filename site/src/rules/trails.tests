import random { Rng }
import ./design { Design }
import ./doodles { Doodle }
import ./floor
import ./grid { Point }
import ./paint { Paint, Touch }
import ./touching
import ./pieces { pieces_on }

type Step = touch | stroke | erase | undo | pan

// Far views matter most, since only a touch that's far from the view is followed toward it.
fn any_view(edit dice: Rng) -> Area {
  Area.around(doodles.somewhere([0, 30_000, 1_000_000][dice.below(3)], edit dice), 3000)
}

fn touch_both_ways(edit made: Design, view: Area, edit kept: Trails, edit dice: Rng) {
  piece = dice.choice(pieces_on(made.marks, floor.tiles_in(view))) else return
  touch = Touch { piece, paint: Paint.all[dice.below(2)] }
  var after_reload = copy made, forgotten = Trails()
  expect touching.touch_in(edit after_reload, Joints.of(made.marks), touch, view, edit forgotten)
  expect touching.touch_in(edit made, Joints.of(made.marks), touch, view, edit kept)
  expect made == after_reload
}

type Seed = u64 where it < 4

test "after any steps, a touch and the colors are just what they'd be after a reload" (
  doodle: Doodle,
  seed: Seed,
) {
  set_time_limit(120s)
  var dice = random.new(seed), kept = Trails(), earlier = List<Design>()
  var made = Design.of(doodles.marks_of(doodle, edit dice)), view = any_view(edit dice)
  for _ in 0..20 {
    step = if dice.chance(0.4) { Step.touch } else { Step.all[dice.below(Step.all.size)] }
    if step is :touch | :stroke | :erase { earlier.push(made) }
    match step {
      :touch => touch_both_ways(edit made, view, edit kept, edit dice)
      :stroke => _ = made.add(doodles.any_stroke(made.marks, edit dice))
      :erase => if not made.marks.is_empty() { made.erase(dice.below(made.marks.size)) }
      :undo => if earlier.pop() is some(last) { made = last }
      :pan => view = any_view(edit dice)
    }

    joints = Joints.of(made.marks)
    expect touching.colors_in(joints, made.touches, view, edit kept)
      == touching.colors_leaving_trails(joints, made.touches, view, Trails())
  }
}

test "a touch has two trails at most, however far the view moves, and none once it's washed" {
  made = doodles.colored_ribbons(3)
  joints = Joints.of(made.marks)
  var kept = Trails()
  for step in 1..4 {
    view = Area.around(Point { x: step * 2_000_000 }, 3000)
    _ = touching.colors_in(joints, made.touches[..4 - step], view, edit kept)
    expect kept.found.size == 2 * (4 - step)
  }
}

test "trails that don't fit aren't kept, and give the same colors" {
  made = doodles.colored_ribbons(5)
  (joints, view) = (Joints.of(made.marks), Area.around(Point {}, 3000))
  var kept = Trails(room: 10_000)
  for _ in 0..2 {
    expect touching.colors_in(joints, made.touches, view, edit kept)
      == touching.colors_leaving_trails(joints, made.touches, view, Trails())
    expect kept.found.size == 2
  }
}
