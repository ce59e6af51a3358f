import ./creatures { Piece }
import ./edges { Edge }
import ./grid { Point }
import ./marks { End, Gate }
import ./paint
import ./tile { Tile }

const somewhere = End.inside(Point { x: 600, y: 400 })

fn gate(edge: Edge) -> End { :at_gate(Gate { edge, along: 500 }) }

// Describes the creature that has the first mark on a tile of the middle star.
fn of_first(ends: [(End, End)]) -> Text {
  drawn =
    ends.map(((start, finish)) => Mark { kind: start.gate()?.edge.kind else :thick, start, finish })
  joints = Joints.of(drawn)
  creature(paint.around(joints, Piece { tile: Tile { kind: :thick }, mark: 0 }), drawn, joints)
}

expect of_first([(gate(:a), gate(:d))]) == "A ring of 5 pieces."
expect of_first([(somewhere, gate(:a))]) == "A shape of 1 piece, with 1 loose end."
expect of_first([(somewhere, gate(:a)), (gate(:d), somewhere)]) == "A lizard of 2 pieces."

expect of_first([(gate(:a), somewhere), (gate(:d), somewhere)])
  == "A creature of 2 pieces and 2 heads."

expect of_first([(gate(:a), gate(:d)), (gate(:a), somewhere)])
  == "A creature of 10 pieces and 5 heads."

test "a line that goes straight through every tile never ends" {
  straight = [
    (gate(:a), gate(:c)), (gate(:b), gate(:d)), (gate(:e), gate(:g)), (gate(:f), gate(:h)),
  ]
  expect of_first(straight) == "This one wanders on for more than 4,000 pieces."
}
