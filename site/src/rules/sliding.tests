import ./edges { Edge }
import ./grid { Point }
import ./patterns

fn at(edge: Edge, along: Along) -> Gate { Gate { edge, along } }

fn stub(gate: Gate, brush: Brush = :line) -> Mark {
  Mark {
    kind: gate.edge.kind,
    brush,
    start: :inside(Point { x: 200, y: 250 }),
    finish: :at_gate(gate),
  }
}

// Where these ends are once the first has been dragged, by a hand that reaches 100.
fn after_slide(gates: [Gate], aimed: Along) -> List<Int> {
  snap.ends_of(slid(gates.map(gate => stub(gate)), gates[0], aimed, 100)).map(it => Int(it.along))
}

test "an end takes those that it's joined to, and theirs, and no others" {
  expect after_slide([at(:e, 500), at(:a, 500), at(:d, 500), at(:h, 500)], 250)
    == [250, 250, 250, 250]
  expect after_slide([at(:a, 500), at(:e, 500), at(:h, 500), at(:c, 500), at(:d, 501)], 250)
    == [250, 250, 500, 500, 501]
  expect after_slide([at(:b, 500), at(:b, 500), at(:f, 500)], 250) == [250, 250, 500]
}

test "they're pulled to the nearest end that would meet any of them" {
  expect after_slide([at(:a, 200), at(:d, 200), at(:h, 700)], 600) == [700, 700, 700]
  expect after_slide([at(:a, 200), at(:d, 200), at(:h, 700)], 599) == [599, 599, 700]
  expect after_slide([at(:a, 200), at(:d, 200), at(:h, 700), at(:e, 570)], 630)
    == [570, 570, 700, 570]
}

test "they aren't pulled to where they were, or to an edge that meets none of theirs" {
  expect after_slide([at(:a, 500), at(:e, 500), at(:h, 500)], 560) == [560, 560, 500]
  expect after_slide([at(:a, 200), at(:e, 200), at(:h, 700), at(:c, 700)], 690)
    == [690, 690, 700, 700]
  expect after_slide([at(:a, 200), at(:a, 200), at(:a, 700)], 690) == [690, 690, 700]
}

test "they stay clear of the corners, by enough for the widest of them" {
  expect after_slide([at(:a, 500), at(:e, 500)], 1000) == [972, 972]
  mixed = [stub(at(:a, 500)), stub(at(:e, 500), brush: :lizard)]
  expect snap.ends_of(slid(mixed, at(:a, 500), 0, 100)) == [at(:a, 78), at(:e, 78)]
}

test "on the opening floor, the end on A takes those on D, E and H" {
  before = patterns.marks_of(:lizards)
  after = slid(before, at(:a, 590), 300, 114)
  expect snap.ends_of(after) == [
    at(:a, 300), at(:d, 300), at(:c, 460), at(:b, 460),
    at(:g, 460), at(:e, 300), at(:h, 300), at(:f, 460),
  ]
  expect after[1..3] == before[1..3] and snap.open_gates(after) == []
}
