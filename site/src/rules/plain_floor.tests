// A slow and plain account of shapes and their colors, on a patch of the pentagrid's floor. It
// knows nothing of neighbors, Joints or trails, and doesn't depend on a view.
import ./creatures { Piece }
import ./doodles
import ./grid { Area, Point }
import ./marks { Gate, Mark }
import ./paint { Paint, Touch }
import ./pentagrid
import ./spine
import ./tile { Tile }

// Each piece, and a number that it shares with just the pieces that it's joined to in the patch.
pub type Shapes = Map<Piece, Int>

// A point of an edge, by the corners that its arrow runs between and how far along that it is.
type Place = ((Point, Point), Int)

pub fn shapes_in(patch: Area, drawn: [Mark]) -> Shapes {
  var shapes = Shapes(), leaders = List<Int>(), ends = Map<Place, Int>()
  tiles = pentagrid.tiles_in(patch)
  resting = pairs_resting(drawn, gates_passed(tiles, drawn))
  for tile in tiles {
    for i, mark in drawn {
      if mark.kind != tile.kind { continue }
      number = leaders.size
      leaders.push(number)
      shapes[Piece { tile, mark: i }] = number
      for gate in mark.gates() {
        unite(
          edit leaders,
          number,
          ends.get_or_insert((gate.edge.ends_on(tile), gate.along), number),
        )
      }
    }

    for (i, j) in resting {
      if drawn[i].kind != tile.kind { continue }
      unite(edit leaders, shapes[Piece { tile, mark: i }], shapes[Piece { tile, mark: j }])
    }
  }

  Map.of(shapes.keys(), piece => (piece, leader_of(edit leaders, shapes[piece])))
}

// The ends that have another tile's end at the same place, somewhere on these tiles.
fn gates_passed(tiles: [Tile], drawn: [Mark]) -> Set<Gate> {
  var passed = Set<Gate>(), first_there = Map<Place, Gate>()
  gates = drawn.flat_map(mark => mark.gates())
  for tile in tiles {
    for gate in gates {
      if gate.edge.kind != tile.kind { continue }
      first = first_there.get_or_insert((gate.edge.ends_on(tile), gate.along), gate)
      if first != gate { passed.add_all(Set.of([first, gate])) }
    }
  }

  passed
}

// The pairs of marks in which the first is a plain line that stops on the second.
fn pairs_resting(drawn: [Mark], passed: Set<Gate>) -> List<(Size, Size)> {
  var pairs = List<(Size, Size)>()
  picture = doodles.picture_of(drawn)
  for i, line in drawn {
    if line.brush != :line { continue }
    for j, other in drawn {
      for end in [line.start, line.finish] {
        if other.kind != line.kind or (end is :at_gate(gate) and passed.has(gate)) { continue }
        gap = match other.brush {
          :line => spine.distance_to(spine.of(other), end.spot()) - 19.0
          :lizard => picture.gap_to_body(j, end.spot())
        }

        if gap <= 19.0 { pairs.push((i, j)) }
      }
    }
  }

  pairs
}

fn leader_of(edit leaders: List<Int>, number: Int) -> Int {
  var at = number
  while leaders[at] != at {
    leaders[at] = leaders[leaders[at]]
    at = leaders[at]
  }

  at
}

fn unite(edit leaders: List<Int>, one: Int, other: Int) {
  leader = leader_of(edit leaders, one)
  leaders[leader] = leader_of(edit leaders, other)
}

// Pieces that are joined within their tile, and the points where they run on into another.
data Junction { shape: Int, tile: Tile, places: Set<Place> }

fn junctions_in(patch: Area, drawn: [Mark], shapes: Shapes) -> List<Junction> {
  tiles = pentagrid.tiles_in(patch)
  var leaders = List.filled_by(drawn.size, i => i), found = Map<(Tile, Int), Junction>()
  for (i, j) in pairs_resting(drawn, gates_passed(tiles, drawn)) { unite(edit leaders, i, j) }
  for i, mark in drawn {
    for j, other in drawn {
      if mark.gates().any(gate => other.gates().has(gate)) { unite(edit leaders, i, j) }
    }
  }

  for Piece { tile, mark }, shape in shapes {
    edit junction = found.get_or_insert((tile, leader_of(edit leaders, mark)), Junction {
      shape,
      tile,
      places: Set(),
    })

    for gate in drawn[mark].gates() { junction.places.add((gate.edge.ends_on(tile), gate.along)) }
  }

  found.values()
}

// Cuts away dead ends until there are none. Whatever nears the patch's rim may go on beyond it.
fn without_twigs(take junctions: List<Junction>, patch: Area) -> List<Junction> {
  loop {
    var ends_at = Map<Place, Int>(), was_cut = false
    for junction in junctions {
      for place in junction.places { ends_at.get_or_insert(place, 0) += 1 }
    }

    for edit junction in junctions {
      if not patch.grown(-4000).has(junction.tile.anchor) { continue }
      joined = junction.places.keys().filter(place => ends_at[place] == 2)
      kept = if joined.size > 1 { Set.of(joined) } else { Set<Place>() }
      if kept.size < junction.places.size { was_cut = true }
      junction.places = kept
    }

    junctions.retain(junction => not junction.places.is_empty())
    if not was_cut { return junctions }
  }
}

// The shapes that are ribbons for as far as the patch shows, each with one of the edges that it
// crosses.
pub fn ribbons_in(patch: Area, drawn: [Mark], shapes: Shapes) -> Map<Int, (Point, Point)> {
  var straight = Map<Int, (Point, Point)>(), turning = Set<Int>()
  for junction in without_twigs(junctions_in(patch, drawn, shapes), patch) {
    // A twig that's nearer to the rim may not have been cut.
    if not patch.grown(-10_000).has(junction.tile.anchor) { continue }
    sides = Set.of(junction.places.keys().map(place => place.0)).keys()
    if sides is [one, other] and Set.of([one.0, one.1, other.0, other.1]).size == 4 {
      straight[junction.shape] = one
    } else {
      turning.add(junction.shape)
    }
  }

  straight.retain((shape, _) => not turning.has(shape))
  straight
}

// A shape has the color of its latest touch.
pub fn color_of(piece: Piece, shapes: Shapes, touches: [Touch]) -> Paint? {
  touches.last_where(touch => shapes[touch.piece] == shapes[piece])?.paint
}

// A touch washes a shape that has its color, and colors any other.
pub fn touch(edit touches: List<Touch>, shapes: Shapes, touch: Touch) {
  washes = color_of(touch.piece, shapes, touches) == touch.paint
  touches.retain(earlier => shapes[earlier.piece] != shapes[touch.piece])
  if not washes { touches.push(touch) }
}
