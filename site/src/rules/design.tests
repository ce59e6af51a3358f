import ./grid { Point }
import ./tile { Tile }

fn dash(y: Int) -> Mark {
  Mark { kind: :thick, start: :inside(Point { x: 300, y }), finish: :inside(Point { x: 900, y }) }
}

fn touch_on(mark: Size, chosen: Paint) -> Touch {
  Touch { piece: Piece { tile: Tile { kind: :thick }, mark }, paint: chosen }
}

test "erasing a mark takes its color away, and leaves the others with theirs" {
  var made = Design.of([dash(200), dash(400), dash(600)])
  for mark in 0..3 { expect made.color(touch_on(mark, Paint.all[mark])) }
  made.erase(1)
  expect made.touches.map(touch => (made.marks[touch.piece.mark], touch.paint))
    == [(dash(200), Paint.gold), (dash(600), Paint.rose)]
}

test "there's a limit to the touches, and none can be on a missing mark" {
  var made = Design.of([dash(200)])
  expect not made.color(touch_on(1, :sky))
  for _ in 0..most_touches { expect made.color(touch_on(0, :sky)) }
  expect not made.color(touch_on(0, :sky))
}
