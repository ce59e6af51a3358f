// A creature is a connected shape: a piece, all the pieces that it's joined to, and so on.
import ./atlas { Atlas }
import ./edges { Edge }
import ./grid { Area }
import ./marks { Gate, Mark }
import ./spine
import ./tile { Tile }

// One mark as it appears on one tile. `mark` is a position in the design's list.
pub data Piece { tile: Tile, mark: Size }

// For each mark, the gates where it leaves its tile, and the other marks that it joins within it.
pub type Joints { gates: List<(Gate?, Gate?)>, on_same_tile: List<List<Size>> }

pub fn Joints.of(drawn: [Mark]) -> Joints {
  var on_same_tile = List.filled(drawn.size, List<Size>())
  for i, mark in drawn {
    for j, other in drawn {
      if i != j and (rests_on(mark, other) or rests_on(other, mark)) { on_same_tile[i].push(j) }
    }
  }

  Joints { gates: drawn.map(mark => (mark.start.gate(), mark.finish.gate())), on_same_tile }
}

// Marks that only cross pass over and under each other, and so does a lizard's head or tail.
fn rests_on(mark: Mark, other: Mark) -> Bool {
  mark.kind == other.kind and [mark.start, mark.finish].any(end => match end {
    :at_gate(gate) => other.ends_at(gate)
    :inside(_) => mark.brush == :line
      and spine.distance_to(spine.of(other), end.spot())
        <= mark.brush.half_width + other.brush.half_width
  })
}

// The pieces that carry on from a gate, on the tile that's beside it.
fn Joints.beyond(self, gate: Gate, beside: (Tile, Edge)?) -> List<Piece> {
  (tile, edge) = beside else return []
  facing = some(Gate { edge, along: gate.along })
  var found = List<Piece>()
  for mark, (entry, exit) in @gates {
    if entry == facing or exit == facing { found.push(Piece { tile, mark }) }
  }

  found
}

fn Joints.beside_on_tile(self, piece: Piece) -> List<Piece> {
  @on_same_tile[piece.mark].map(mark => Piece { tile: piece.tile, mark })
}

// What it means for pieces to be joined. The functions below find the same ones more quickly.
pub fn Joints.joined_to(self, piece: Piece) -> List<Piece> {
  (entry, exit) = @gates[piece.mark]
  @beside_on_tile(piece) + @joined_at(piece.tile, entry) + @joined_at(piece.tile, exit)
}

fn Joints.joined_at(self, tile: Tile, end: Gate?) -> List<Piece> {
  gate = end else return []
  @beyond(gate, edges.neighbor(tile, gate.edge))
}

pub fn Joints.across(self, tile: Tile, end: Gate?, edit atlas: Atlas) -> List<Piece> {
  claim result == @joined_at(tile, end)

  gate = end else return []
  @beyond(gate, atlas.neighbor(tile, gate.edge))
}

fn Joints.next_to(self, piece: Piece, edit atlas: Atlas) -> List<Piece> {
  claim if @joined_to(piece) returns joined { result == joined }

  (entry, exit) = @gates[piece.mark]
  behind = @across(piece.tile, entry, edit atlas)
  ahead = @across(piece.tile, exit, edit atlas)
  @beside_on_tile(piece) + behind + ahead
}

// Some creatures never end, so `is_whole` says whether these are all of its pieces. If they aren't,
// it was followed until all that remained was `followed_for` or more from the view.
pub data Creature { pieces: Set<Piece>, is_whole: Bool, followed_for: Int }

// A creature is followed through this many pieces that are out of view.
pub const patience = 4000

spec fn has_all_joined(joints: Joints, piece: Piece, pieces: Set<Piece>) -> Bool {
  if joints.joined_to(piece) returns joined {
    every next in joined { pieces.has(next) }
  }
}

// Finds the creature that a piece belongs to. It heads for the area that's in view, and however
// many pieces it finds there, only those elsewhere count toward `most_outside`.
pub fn Joints.trace(
  self,
  start: Piece,
  in_view: Area,
  edit atlas: Atlas,
  most_outside: Int = patience,
) -> Creature {
  claim result.pieces.has(start)
  claim if result.is_whole {
    every piece in result.pieces {
      every next in @joined_to(piece) { result.pieces.has(next) }
    }
  }

  var pieces = Set.of([start]), waiting = Set.of([start]), outside = 0, followed_for = 0
  var nearest_first = Heap<(Int, Piece)>()
  nearest_first.push((0, start), is_nearer)
  while nearest_first.pop(is_nearer) is some((distance, piece)) {
    invariant every done in pieces { waiting.has(done) or has_all_joined(self, done, pieces) }

    if distance > 0 { outside += 1 }
    followed_for = distance
    if outside > most_outside { break }
    for next in @next_to(piece, edit atlas) {
      if pieces.has(next) { continue }
      pieces.add(next)
      waiting.add(next)
      nearest_first.push((in_view.distance_to(next.tile.anchor), next), is_nearer)
    }

    waiting.swap_remove(piece)
  }

  Creature { pieces, is_whole: waiting.is_empty(), followed_for }
}

fn is_nearer(one: (Int, Piece), other: (Int, Piece)) -> Bool { one.0 < other.0 }
