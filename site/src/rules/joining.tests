import ./plane { vec }
import ./snap
import ./stroke { Pen }

test "after any stroke, the missing marks leave no gate open" (
  stops: List<(i16, i16)>,
  brush: Brush,
) {
  drawn = stroke.on_floor(stops.map(((x, y)) => vec(F64(x), F64(y)) / 24.0), Pen { brush }, [])
  all = drawn + missing_marks(drawn)
  expect snap.open_gates(all).is_empty() and missing_marks(all).is_empty()
}

test "from a single head, every piece follows on from the one before" (gate: Gate) {
  head = Mark { kind: gate.edge.kind, start: :at_gate(gate), finish: stub_from(gate) }
  all = [head] + missing_marks([head])
  expect all.size == 3
  for mark in all {
    exit = mark.finish.gate() else continue
    for edge in edges.partners(exit.edge) {
      expect all.any(next => next.start == :at_gate(Gate { edge, along: exit.along }))
    }
  }
}
