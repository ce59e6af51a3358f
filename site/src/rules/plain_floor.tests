// A slow and plain account of shapes and their colors, on a patch of the pentagrid's floor. It
// knows nothing of neighbors, Joints or trails, and doesn't depend on a view.
import ./creatures { Piece }
import ./grid { Area, Point }
import ./marks { Gate, Mark }
import ./paint { Paint, Touch }
import ./pentagrid
import ./spine
import ./tile { Tile }

// Each piece, and a number that it shares with just the pieces that it's joined to in the patch.
pub type Shapes = Map<Piece, Int>

// A point of an edge, by the corners that its arrow runs between and how far along that it is.
type Place = ((Point, Point), Int)

pub fn shapes_in(patch: Area, drawn: [Mark]) -> Shapes {
  var shapes = Shapes(), leaders = List<Int>(), ends = Map<Place, Int>()
  tiles = pentagrid.tiles_in(patch)
  resting = pairs_resting(drawn, gates_passed(tiles, drawn))
  for tile in tiles {
    for i, mark in drawn {
      if mark.kind != tile.kind { continue }
      number = leaders.size
      leaders.push(number)
      shapes[Piece { tile, mark: i }] = number
      for gate in mark.gates() {
        unite(
          edit leaders,
          number,
          ends.get_or_insert((gate.edge.ends_on(tile), gate.along), number),
        )
      }
    }

    for (i, j) in resting {
      if drawn[i].kind != tile.kind { continue }
      unite(edit leaders, shapes[Piece { tile, mark: i }], shapes[Piece { tile, mark: j }])
    }
  }

  Map.of(shapes.keys(), piece => (piece, leader_of(edit leaders, shapes[piece])))
}

// The ends that have another tile's end at the same place, somewhere on these tiles.
fn gates_passed(tiles: [Tile], drawn: [Mark]) -> Set<Gate> {
  var passed = Set<Gate>(), first_there = Map<Place, Gate>()
  gates = drawn.flat_map(mark => mark.gates())
  for tile in tiles {
    for gate in gates {
      if gate.edge.kind != tile.kind { continue }
      first = first_there.get_or_insert((gate.edge.ends_on(tile), gate.along), gate)
      if first != gate { passed.add_all(Set.of([first, gate])) }
    }
  }

  passed
}

// The pairs of marks in which the first is a plain line that stops on the second.
fn pairs_resting(drawn: [Mark], passed: Set<Gate>) -> List<(Size, Size)> {
  var pairs = List<(Size, Size)>()
  for i, line in drawn {
    if line.brush != :line { continue }
    for j, other in drawn {
      for end in [line.start, line.finish] {
        if other.kind != line.kind or (end is :at_gate(gate) and passed.has(gate)) { continue }
        gap = spine.distance_to(spine.of(other), end.spot())
        if gap <= 19.0 + (if other.brush == :line { 19.0 } else { 52.0 }) { pairs.push((i, j)) }
      }
    }
  }

  pairs
}

fn leader_of(edit leaders: List<Int>, number: Int) -> Int {
  var at = number
  while leaders[at] != at {
    leaders[at] = leaders[leaders[at]]
    at = leaders[at]
  }

  at
}

fn unite(edit leaders: List<Int>, one: Int, other: Int) {
  leader = leader_of(edit leaders, one)
  leaders[leader] = leader_of(edit leaders, other)
}

// A shape has the color of its latest touch.
pub fn color_of(piece: Piece, shapes: Shapes, touches: [Touch]) -> Paint? {
  touches.last_where(touch => shapes[touch.piece] == shapes[piece])?.paint
}

// A touch washes a shape that has its color, and colors any other.
pub fn touch(edit touches: List<Touch>, shapes: Shapes, touch: Touch) {
  washes = color_of(touch.piece, shapes, touches) == touch.paint
  touches.retain(earlier => shapes[earlier.piece] != shapes[touch.piece])
  if not washes { touches.push(touch) }
}
