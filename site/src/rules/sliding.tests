import ./patterns
import ./samples { between, gate, inside }

fn leading_to(end: Gate, brush: Brush = :line) -> Mark {
  between(inside(200, 250), :at_gate(end), brush)
}

// Where these ends are once the first has been dragged, by a hand that reaches 100.
fn after_slide(gates: [Gate], aimed: Along) -> List<Int> {
  snap.ends_of(slid(gates.map(end => leading_to(end)), gates[0], aimed, 100))
    .map(it => Int(it.along))
}

test "an end takes those that it's joined to, and theirs, and no others" {
  expect after_slide([gate(:e, 500), gate(:a, 500), gate(:d, 500), gate(:h, 500)], 250)
    == [250, 250, 250, 250]
  expect after_slide(
    [gate(:a, 500), gate(:e, 500), gate(:h, 500), gate(:c, 500), gate(:d, 501)],
    250,
  ) == [250, 250, 500, 500, 501]
  expect after_slide([gate(:b, 500), gate(:b, 500), gate(:f, 500)], 250) == [250, 250, 500]
}

test "ends that slide are pulled to the nearest end that would meet any of them" {
  expect after_slide([gate(:a, 200), gate(:d, 200), gate(:h, 700)], 600) == [700, 700, 700]
  expect after_slide([gate(:a, 200), gate(:d, 200), gate(:h, 700)], 599) == [599, 599, 700]
  expect after_slide([gate(:a, 200), gate(:d, 200), gate(:h, 700), gate(:e, 570)], 630)
    == [570, 570, 700, 570]
}

test "ends that slide aren't pulled to where they were, or to an edge that meets none of theirs" {
  expect after_slide([gate(:a, 500), gate(:e, 500), gate(:h, 500)], 560) == [560, 560, 500]
  expect after_slide([gate(:a, 200), gate(:e, 200), gate(:h, 700), gate(:c, 700)], 690)
    == [690, 690, 700, 700]
  expect after_slide([gate(:a, 200), gate(:a, 200), gate(:a, 700)], 690) == [690, 690, 700]
}

test "ends that slide stay clear of the corners, by enough for the widest of them" {
  expect after_slide([gate(:a, 500), gate(:e, 500)], 1000) == [972, 972]
  mixed = [leading_to(gate(:a, 500)), leading_to(gate(:e, 500), brush: :lizard)]
  expect snap.ends_of(slid(mixed, gate(:a, 500), 0, 100)) == [gate(:a, 78), gate(:e, 78)]
}

test "on the opening floor, the end on A takes those on D, E and H" {
  before = patterns.marks_of(:lizards)
  after = slid(before, gate(:a, 590), 300, 114)
  expect snap.ends_of(after) == [
    gate(:a, 300), gate(:d, 300), gate(:c, 460), gate(:b, 460),
    gate(:g, 460), gate(:e, 300), gate(:h, 300), gate(:f, 460),
  ]
  expect after[1..3] == before[1..3] and snap.open_gates(after) == []
}
