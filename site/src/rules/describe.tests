import ./creatures { Piece }
import ./marks { End }
import ./paint
import ./samples { at, inside, lizard }
import ./tile { Tile }

const somewhere = inside(600, 400)

// Describes the creature that has the first mark on a tile of the middle star.
fn of_first(ends: [(End, End)]) -> Text {
  drawn = ends.map(((start, finish)) => lizard(start, finish))
  joints = Joints.of(drawn)
  creature(paint.around(joints, Piece { tile: Tile { kind: :thick }, mark: 0 }), drawn, joints)
}

expect of_first([(at(:a, 500), at(:d, 500))]) == "A ring of 5 pieces."
expect of_first([(somewhere, at(:a, 500))]) == "A shape of 1 piece, with 1 loose end."
expect of_first([(somewhere, at(:a, 500)), (at(:d, 500), somewhere)]) == "A lizard of 2 pieces."

expect of_first([(at(:a, 500), somewhere), (at(:d, 500), somewhere)])
  == "A creature of 2 pieces and 2 heads."

expect of_first([(at(:a, 500), at(:d, 500)), (at(:a, 500), somewhere)])
  == "A creature of 10 pieces and 5 heads."

test "a line that goes straight through every tile never ends" {
  straight = [
    (at(:a, 500), at(:c, 500)), (at(:b, 500), at(:d, 500)), (at(:e, 500), at(:g, 500)),
    (at(:f, 500), at(:h, 500)),
  ]
  expect of_first(straight) == "This one wanders on for more than 4,000 pieces."
}
