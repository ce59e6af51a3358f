import ./samples { inside, lizard, touch_on }

fn level_lizard(y: Int) -> Mark { lizard(inside(300, y), inside(900, y)) }

test "erasing a mark takes its color away, and leaves the others with theirs" {
  var made = Design.of([level_lizard(200), level_lizard(400), level_lizard(600)])
  for mark in 0..3 { expect made.color(touch_on(mark, Paint.all[mark])) }
  made.erase(1)
  expect made.touches.map(touch => (made.marks[touch.piece.mark], touch.paint))
    == [(level_lizard(200), Paint.gold), (level_lizard(600), Paint.rose)]
}

test "there's a limit to the touches, and none can be on a missing mark" {
  var made = Design.of([level_lizard(200)])
  expect not made.color(touch_on(1, :sky))
  for _ in 0..most_touches { expect made.color(touch_on(0, :sky)) }
  expect not made.color(touch_on(0, :sky))
}
