import random
import ../creatures { Joints }
import ../doodles
import ../patterns
import ../samples { at, line, on }

// Following one takes several times as long as all the rest of Color all.
test "marks that make ribbons in every row are known from the survey, without being followed" {
  plain = patterns.marks_of(:ribbons)
  more = each(
    [],
    patterns.marks_of(:lizards),
    [line(at(:d, 300), on(plain[0], 5)), line(at(:h, 300), at(:g, 900))],
    [
      line(at(:a, 720), at(:b, 100)), line(at(:a, 720), at(:b, 900)),
      line(at(:c, 100), at(:c, 900)),
    ],
    [line(at(:e, 720), at(:g, 41)), line(at(:b, 41), at(:c, 41))],
  )
  expect survey(Knots.of(Joints.of(plain + more))).keys().sorted() == [0, 1, 2, 3]
}

test "a ribbon that the survey finds is one anywhere else, however far it's followed" {
  set_time_limit(120s)
  var dice = random.new(1), followed = 0
  for _ in 0..60 {
    var drawn = copy patterns.marks_of(:ribbons)
    for _ in 0..dice.between(1, 6) { drawn.extend(doodles.any_stroke(drawn, edit dice)) }
    knots = Knots.of(Joints.of(drawn))
    for mark, edge in survey(knots) {
      tiles = floor.tiles_in(Area.around(doodles.somewhere(400_000_000, edit dice), 2000))
      tile = tiles.first_where(tile => tile.kind == edge.kind) else panic("there's none")
      expect is_ribbon(knots, Piece { tile, mark }, edge)
      followed += 1
    }
  }

  expect followed > 20
}
