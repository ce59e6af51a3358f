import ./edges { Edge }
import ./floor
import ./grid { Area, Point }
import ./marks { Along, Gate }
import ./tile { Tile }

test "a gate is the same point of the floor from both sides of its edge" (along: Along) {
  for tile in floor.tiles_in(Area.around(Point { x: 9000, y: -4000 }, 2000)) {
    for edge in edges.edges_of(tile.kind) {
      (beside, other) = edges.neighbor(tile, edge) else panic("there's a hole in the floor")
      here = plane.to_floor(tile, Gate { edge, along }.spot())
      there = plane.to_floor(beside, Gate { edge: other, along }.spot())
      expect (here - there).length() < 1.0
    }
  }
}

test "a lizard leaves its edge squarely, toward the inside of the tile" (edge: Edge) {
  gate = Gate { edge, along: 300 }
  middle = plane.rounded(plane.of(Tile { kind: edge.kind }.corners()[2]) / 2.0)
  curve = of(Mark { kind: edge.kind, start: :at_gate(gate), finish: :inside(middle) })
  expect curve[0] == gate.spot() and curve.last() == plane.of(middle)
  expect (curve[1] - curve[0]).normalize_or_zero().dot(marks.inward(edge)) > 0.98
  expect (plane.of(middle) - gate.spot()).dot(marks.inward(edge)) > 0.0
}

test "a line keeps a sharp corner" {
  corner = Point { x: 600, y: 200 }
  curve = of(Mark {
    kind: :thick,
    brush: :line,
    start: :inside(Point { x: 300, y: 200 }),
    bends: [corner],
    finish: :inside(Point { x: 600, y: 600 }),
  })

  expect length(curve).is_near(700.0, 0.001)
  expect (spot_along(curve, 400.0) - plane.vec(600.0, 300.0)).length() < 0.001
  expect distance_to(curve, plane.vec(500.0, 250.0)).is_near(50.0, 0.001)
}

test "a mark from edge to edge stays on its tile" (from: Gate, to: Gate) {
  if from.edge.kind != to.edge.kind { return }
  curve = of(Mark { kind: from.edge.kind, start: :at_gate(from), finish: :at_gate(to) })
  for edge in edges.edges_of(from.edge.kind) {
    expect curve.all(spot => marks.depth(edge, spot) > -2.0)
  }
}
