import ../rules/grid { Point }
import ../rules/marks { End, Gate }

fn has_eyes(start: End, finish: End) -> Bool {
  layers(Mark { kind: :thick, start, finish }).any(it => it.fill == "#fff6dc")
}

test "only a lizard that finishes inside its tile has a head" {
  (inside, on_edge) =
    (End.inside(Point { x: 600, y: 500 }), End.at_gate(Gate { edge: :a, along: 500 }))
  expect has_eyes(on_edge, inside) and not has_eyes(inside, on_edge)
}

test "a whole lizard has four legs, and tapers to a point behind" {
  body = Body.of(Mark {
    kind: :thick,
    start: :inside(Point { x: 200, y: 300 }),
    finish: :inside(Point { x: 1100, y: 700 }),
  })

  expect body.legs().size == 4 and body.half_width(0.0) == 0.0
}

test "any piece can be drawn, even one with no length, and stays by its tile" (
  from: Gate,
  to: Gate,
  x: u8,
) {
  inside = End.inside(Point { x: Int(x), y: 0 })
  ends = [
    inside,
    End.at_gate(from),
    if to.edge.kind == from.edge.kind { End.at_gate(to) } else { inside },
  ]
  for start in ends {
    for finish in ends {
      body = Body.of(Mark { kind: from.edge.kind, start, finish })
      outline = body.flank(1.0) + body.legs().map(leg => leg[2])
      expect outline.all(spot => spot.length() < 1900.0)
    }
  }
}
