// A creature is a connected shape: a piece, all the pieces that it's joined to, and so on.
import ./edges
import ./grid { Area }
import ./marks { Gate, Mark }
import ./spine
import ./tile { Tile }

// One mark as it appears on one tile. `mark` is a position in the design's list.
pub data Piece { tile: Tile, mark: Size }

// For each mark, the gates where it leaves its tile, and the other marks that it joins within it.
pub type Joints { gates: List<List<Gate>>, on_same_tile: List<List<Size>> }

pub fn Joints.of(drawn: [Mark]) -> Joints {
  var on_same_tile = List.filled(drawn.size, List<Size>())
  for i, mark in drawn {
    for j, other in drawn {
      if i != j and (rests_on(mark, other) or rests_on(other, mark)) { on_same_tile[i].push(j) }
    }
  }

  Joints { gates: drawn.map(mark => mark.gates()), on_same_tile }
}

// Marks that only cross pass over and under each other, and so does a lizard's head or tail.
fn rests_on(mark: Mark, other: Mark) -> Bool {
  mark.kind == other.kind and [mark.start, mark.finish].any(end => match end {
    :at_gate(gate) => other.ends_at(gate)
    :inside(_) => mark.brush == :line
      and spine.distance_to(spine.of(other), end.spot())
        <= mark.brush.half_width + other.brush.half_width
  })
}

// The pieces on the next tile that carry on from a gate.
pub fn Joints.across(self, tile: Tile, gate: Gate) -> List<Piece> {
  (beside, edge) = edges.neighbor(tile, gate.edge) else return []
  var found = List<Piece>()
  for mark, gates in @gates {
    if gates.has(Gate { edge, along: gate.along }) { found.push(Piece { tile: beside, mark }) }
  }

  found
}

pub fn Joints.joined_to(self, piece: Piece) -> List<Piece> {
  @on_same_tile[piece.mark].map(mark => Piece { tile: piece.tile, mark })
    + @gates[piece.mark].flat_map(gate => @across(piece.tile, gate))
}

// Some creatures never end, so `is_whole` says whether these are all of its pieces.
pub data Creature { pieces: Set<Piece>, is_whole: Bool }

// A creature is followed through this many pieces that are out of view.
pub const patience = 4000

// Finds the creature that a piece belongs to. It heads for the area that's in view, and however
// many pieces it finds there, only those elsewhere count toward `most_outside`.
pub fn Joints.trace(self, start: Piece, in_view: Area, most_outside: Int = patience) -> Creature {
  claim result.pieces.has(start)
  claim if result.is_whole {
    every piece in result.pieces {
      every next in @joined_to(piece) { result.pieces.has(next) }
    }
  }

  var pieces = Set.of([start]), waiting = Set.of([start]), outside = 0
  var nearest_first = Heap<(Int, Piece)>()
  nearest_first.push((0, start), is_nearer)
  while nearest_first.pop(is_nearer) is some((distance, piece)) {
    invariant pieces.has(start)
    invariant every done in pieces {
      waiting.has(done) or every next in @joined_to(done) { pieces.has(next) }
    }

    if distance > 0 { outside += 1 }
    if outside > most_outside { break }
    for next in @joined_to(piece) {
      if pieces.has(next) { continue }
      pieces.add(next)
      waiting.add(next)
      nearest_first.push((in_view.distance_to(next.tile.anchor), next), is_nearer)
    }

    waiting.swap_remove(piece)
  }

  Creature { pieces, is_whole: waiting.is_empty() }
}

fn is_nearer(one: (Int, Piece), other: (Int, Piece)) -> Bool { one.0 < other.0 }
