import ./marks { End, Gate }
import ./samples { inside, lizard }

test "a whole lizard has four legs, and tapers to a point behind" {
  parts = Lizard.of(lizard(inside(200, 300), inside(1100, 700)))
  expect parts.legs().size == 4 and parts.half_width(0.0) == 0.0
}

test "any piece can be drawn, even one with no length, and stays by its tile" (
  from: Gate,
  to: Gate,
  x: u8,
) {
  tip = inside(Int(x), 0)
  ends = [
    tip,
    End.at_gate(from),
    if to.edge.kind == from.edge.kind { End.at_gate(to) } else { tip },
  ]
  for start in ends {
    for finish in ends {
      parts = Lizard.of(Mark { kind: from.edge.kind, start, finish })
      outline = parts.flank(1.0) + parts.legs().map(leg => leg[2])
      expect outline.all(spot => spot.length() < 1900.0)
    }
  }
}
