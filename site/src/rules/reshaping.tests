import random { Rng }
import ./design { Design }
import ./doodles { Doodle }
import ./grid { Area, Point }
import ./patterns
import ./plain_floor
import ./plane { vec }
import ./samples { at, inside, line, lizard }

fn drag_end(drawn: [Mark], side: Side, to: End) -> List<Mark> {
  from = drawn[0].end(side).spot()
  reshaped(drawn, 0, :drag(Drag { grip: :end(side), from, to: to.spot(), fingertip: 114 }))
}

test "a press takes an end if it's near one, and the body otherwise" {
  level = line(inside(300, 400), inside(900, 400))
  expect [250.0, 380.0, 420.0, 780.0, 820.0].map(x => grip_at(level, vec(x, 410.0), 100.0))
    == [Grip.end(:start), :end(:start), :body, :body, :end(:finish)]
  expect grip_at(lizard(inside(500, 400), inside(620, 400)), vec(560.0, 400.0), 160.0) == :body
}

test "a loose end is pulled to a match, put on an edge or left inside, and never pulled back" {
  tail = [lizard(inside(700, 500), at(:a, 500))]
  expect drag_end(tail, :finish, at(:d, 560)) == [lizard(inside(700, 500), at(:d, 560))]
  expect drag_end(tail, :finish, at(:a, 530))[0].finish == at(:a, 530)
  expect drag_end(tail, :finish, inside(400, 200))[0].finish == inside(400, 200)
  expect drag_end(tail, :finish, inside(300, -900))[0].finish == at(:a, 300)
  expect drag_end(tail, :start, at(:d, 560)) == [lizard(at(:d, 500), at(:a, 500))]
  expect drag_end(tail, :start, at(:c, 560))[0].start == at(:c, 560)
}

test "a loose end on E isn't pulled to an end on H" {
  drawn = [
    lizard(inside(0, 300), at(:e, 200)),
    lizard(inside(0, 300), at(:h, 700)),
  ]

  expect drag_end(drawn, :finish, at(:e, 680))[0].finish == at(:e, 680)
}

test "a joined end stays on its edge" {
  ring = [lizard(at(:d, 500), at(:a, 500))]
  expect drag_end(ring, :finish, inside(654, 475)) == [lizard(at(:d, 654), at(:a, 654))]
  expect drag_end(ring, :finish, inside(500, 475)) == ring
}

test "an end stops short of making its mark too small" {
  level = [line(inside(300, 400), inside(900, 400))]
  expect 420.0 <= drag_end(level, :finish, inside(300, 400))[0].finish.spot().x <= 423.0
  whole = [lizard(inside(300, 400), inside(900, 400))]
  expect 500.0 <= drag_end(whole, :finish, inside(310, 400))[0].finish.spot().x <= 503.0
}

test "a slide stops short for the sake of any mark that it moves" {
  drawn = [
    line(at(:e, 500), at(:g, 500)),
    line(at(:a, 500), at(:d, 500)),
  ]

  expect 102 <= (drag_end(drawn, :start, at(:e, 0))[0].start.gate()?.along else 0) <= 105
}

test "a mark that was drawn too small can grow, but not shrink" {
  dot = [line(inside(500, 400), inside(550, 400))]
  expect drag_end(dot, :finish, inside(520, 400)) == dot
  expect drag_end(dot, :finish, inside(570, 400))[0].finish == inside(570, 400)
}

test "turning a mark round keeps its curve, and twice gives it back" {
  bent = Mark {
    ..lizard(at(:c, 460), inside(500, 200)),
    bends: [Point { x: 900, y: 600 }, Point { x: 500, y: 500 }],
  }

  turned = reshaped([bent], 0, :turn_round)
  expect (turned[0].start, turned[0].finish) == (bent.finish, bent.start)
  expect spine.of(turned[0]).all(spot => spine.distance_to(spine.of(bent), spot) < 0.01)
  expect reshaped(turned, 0, :turn_round) == [bent]
}

// A plain account of which ends slide, by their marks' positions. It's empty for an end that isn't
// joined.
fn plainly_sliding(drawn: [Mark], held: (Int, Side)) -> List<(Int, Side)> {
  var found: List<(Int, Side)> = [held], done = 0
  while found.get(done) is some((i, side)) {
    done += 1
    one = drawn[i].end(side).gate() else continue
    for j, mark in drawn {
      for other_side in Side.all {
        other = mark.end(other_side).gate() else continue
        is_beside = other.edge == one.edge or edges.partners(one.edge).has(other.edge)
        if is_beside and other.along == one.along { found.push_unique((j, other_side)) }
      }
    }
  }

  if found.size > 1 { found } else { [] }
}

fn any_drag(mark: Mark, edit dice: Rng) -> Drag {
  curve = spine.of(mark)
  from = [curve[0], curve[curve.size / 2], curve[curve.size - 1]][dice.below(3)]
  to = from + plane.of(doodles.somewhere([60, 400, 3000][dice.below(3)], edit dice))
  Drag { grip: grip_at(mark, from, 100.0), from, to, fingertip: dice.between(50, 160) }
}

test "random drags move just the ends that they should, and keep marks whole" (
  doodle: Doodle,
  seed: u64,
) {
  var dice = random.new(seed)
  var made = Design.of(doodles.marks_of(doodle, edit dice) + patterns.surprise(seed))
  for _ in 0..30 {
    before = copy made.marks
    index = dice.below(before.size)
    drag = any_drag(before[index], edit dice)
    made.reshape(index, :drag(drag))

    group = if drag.grip is :end(side) { plainly_sliding(before, (index, side)) } else { [] }
    alongs = group.map(((i, side)) => made.marks[i].end(side).gate()?.along)
    expect alongs.all(along => along == alongs[0])
    for i, mark in made.marks {
      if i != index and not group.any(end => end.0 == i) { expect mark == before[i] }
      for side in Side.all {
        if group.has((i, side)) {
          expect mark.end(side).gate()?.edge == before[i].end(side).gate()?.edge
        } else if i != index or drag.grip != :end(side) {
          expect mark.end(side) == before[i].end(side)
        }
      }

      if mark == before[i] { continue }
      expect size_of(mark) >= min(120.0, size_of(before[i]))
      expect overhang(mark) <= max(overhang(before[i]), 0.0) + 2.0
    }
  }
}

fn overhang(mark: Mark) -> F64 {
  var most = 0.0
  for spot in spine.of(mark) { most = max(most, -runs.nearest_border(mark.kind, spot).1) }
  most
}

test "however lizards are reshaped, pieces that were of one shape still are" (seed: u64) {
  var dice = random.new(seed), drawn = patterns.surprise(seed) + patterns.marks_of(:garlands)[..2]
  patch = Area.around(Point {}, 2500)
  before = plain_floor.shapes_in(patch, drawn)
  for _ in 0..10 {
    index = dice.below(drawn.size)
    change: Change = if dice.below(5) == 0 {
      :turn_round
    } else {
      :drag(any_drag(drawn[index], edit dice))
    }

    drawn = reshaped(drawn, index, change)
  }

  after = plain_floor.shapes_in(patch, drawn)
  var became = Map<Int, Int>()
  for piece, shape in before {
    expect became.get_or_insert(shape, after[piece]) == after[piece]
  }
}
