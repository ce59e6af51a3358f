import ./plane { vec }
import ./runs
import ./snap
import ./spine
import ./stroke { Pen }
import ./tile { Tile }

test "after any stroke, the missing marks leave no gate open" (
  stops: List<(i16, i16)>,
  brush: Brush,
) {
  drawn = stroke.on_floor(stops.map(((x, y)) => vec(F64(x), F64(y)) / 24.0), Pen { brush }, [])
  all = drawn + missing_marks(drawn)
  expect snap.open_gates(all).is_empty() and missing_marks(all).is_empty()
}

test "from a single head, every piece follows on from the one before" (gate: Gate) {
  head = Mark { kind: gate.edge.kind, start: :at_gate(gate), finish: tips.inward_from(gate) }
  all = [head] + missing_marks([head])
  expect all.size == 3
  for mark in all {
    exit = mark.finish.gate() else continue
    for edge in edges.partners(exit.edge) {
      expect all.any(next => next.start == :at_gate(Gate { edge, along: exit.along }))
    }
  }
}

// Whether a mark's curve is all on its tile, with room for its whole width at an end that's inside.
fn is_within_tile(mark: Mark) -> Bool {
  spine.of(mark).all(spot => runs.nearest_border(mark.kind, spot).1 > -2.0)
    and [mark.start, mark.finish].all(
      end => end is :at_gate(_)
        or runs.nearest_border(mark.kind, end.spot()).1 > mark.brush.half_width - 1.0
    )
}

test "the marks that are added for an end at any point of any edge stay within their tiles" {
  (edge, brush) = (each(Edge.all), each(Brush.all))
  middle = End.inside(plane.rounded(plane.middle_of(Tile { kind: edge.kind })))
  for along in 0..=1000 {
    end = End.at_gate(Gate { edge, along })
    for (start, finish) in [(middle, end), (end, middle)] {
      expect missing_marks([Mark { kind: edge.kind, brush, start, finish }]).all(is_within_tile)
    }
  }
}

test "the marks that are added after any stroke stay within their tiles" (
  stops: List<(i16, i16)>,
  brush: Brush,
) {
  drawn = stroke.on_floor(stops.map(((x, y)) => vec(F64(x), F64(y)) / 24.0), Pen { brush }, [])
  expect missing_marks(drawn).all(is_within_tile)
}
