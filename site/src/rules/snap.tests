import ./samples { ending_at }

test "a loose end goes to the nearest match that's within reach" {
  ends = ends_of([ending_at(:d, 400), ending_at(:e, 560), ending_at(:b, 500)])
  expect pull(ends, Gate { edge: :a, along: 500 }, 100) == Gate { edge: :e, along: 560 }
  expect pull(ends, Gate { edge: :a, along: 300 }, 100) == Gate { edge: :d, along: 400 }
  expect pull(ends, Gate { edge: :a, along: 299 }, 100) is none
  expect pull([], Gate { edge: :a, along: 500 }, 100) is none
}

test "an end on E isn't pulled to one on H, although their arrows agree" {
  expect pull(ends_of([ending_at(:h, 500)]), Gate { edge: :e, along: 490 }, 100) is none
  expect pull(ends_of([ending_at(:h, 500)]), Gate { edge: :d, along: 490 }, 100) is not none
}

test "a crossing goes to the nearer match of its two edges" {
  ends = ends_of([ending_at(:e, 400), ending_at(:h, 560)])
  expect pull_crossing(ends, Gate { edge: :a, along: 500 }, :d, 100)?.along == 560
  expect pull_crossing(ends, Gate { edge: :a, along: 450 }, :d, 200)?.along == 400
}

test "an end opens a gate on each edge that it meets, until a mark takes it" {
  expect open_gates([ending_at(:a, 300)])
    == [Gate { edge: :d, along: 300 }, Gate { edge: :e, along: 300 }]
  expect open_gates([ending_at(:a, 300), ending_at(:e, 300)]) == [Gate { edge: :d, along: 300 }]
}
