import ../rules/marks { End, Gate }
import ../rules/samples { at, inside, lizard }

fn has_eyes(start: End, finish: End) -> Bool {
  layers(lizard(start, finish)).any(it => it.fill == "#fff6dc")
}

test "only a lizard that finishes inside its tile has a head" {
  (tip, on_edge) = (inside(600, 500), at(:a, 500))
  expect has_eyes(on_edge, tip) and not has_eyes(tip, on_edge)
}

test "a whole lizard has four legs, and tapers to a point behind" {
  body = Body.of(lizard(inside(200, 300), inside(1100, 700)))
  expect body.legs().size == 4 and body.half_width(0.0) == 0.0
}

test "any piece can be drawn, even one with no length, and stays by its tile" (
  from: Gate,
  to: Gate,
  x: u8,
) {
  tip = inside(Int(x), 0)
  ends = [
    tip,
    End.at_gate(from),
    if to.edge.kind == from.edge.kind { End.at_gate(to) } else { tip },
  ]
  for start in ends {
    for finish in ends {
      body = Body.of(Mark { kind: from.edge.kind, start, finish })
      outline = body.flank(1.0) + body.legs().map(leg => leg[2])
      expect outline.all(spot => spot.length() < 1900.0)
    }
  }
}
