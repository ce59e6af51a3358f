import ./plane { vec }

test "a line across the middle star is split at the edge between two thick tiles" {
  found = over_floor([vec(400.0, 200.0), vec(400.0, -200.0)])
  expect found.map(run => (run.entry, run.exit))
    == [(none, some(Gate { edge: :a, along: 400 })), (some(Gate { edge: :d, along: 400 }), none)]
}

test "each crossing is between edges that meet, at one point of both" (stops: List<(i16, i16)>) {
  found = over_floor(stops.map(((x, y)) => vec(F64(x), F64(y)) / 8.0))
  for i in 1..found.size {
    (some(exit), some(entry)) = (found[i - 1].exit, found[i].entry) else panic("the line is broken")
    expect edges.can_meet(exit.edge, entry.edge) and exit.along == entry.along
  }

  for run in found {
    expect run.spots.all(spot => nearest_border(run.kind, spot).1 > -slack)
  }
}

test "a hand that wobbles along an edge stays on its tile" {
  path = List.filled_by(20, i => vec(200.0 + 30.0 * F64(i), if i % 2 == 0 { 10.0 } else { -10.0 }))
  expect over_floor(path).size == 1
}

test "a lone tile keeps only what passes over it" {
  found = over_lone_tile(:thick, [
    vec(600.0, -300.0), vec(600.0, 1300.0), vec(900.0, 1300.0), vec(900.0, 500.0),
  ])
  expect found.map(run => (run.entry, run.exit)) == [
    (some(Gate { edge: :a, along: 600 }), some(Gate { edge: :c, along: 709 })),
    (some(Gate { edge: :c, along: 409 }), none),
  ]

  expect over_lone_tile(:thin, [vec(0.0, -500.0), vec(900.0, -500.0)]).is_empty()
}
