// A creature is a connected shape: a piece, all the pieces that it's joined to, and so on.
import ./atlas { Atlas }
import ./edges { Edge }
import ./grid { Area }
import ./marks { Brush, End, Gate, Mark }
import ./silhouette { Silhouette }
import ./tile { Tile }

part creatures/proofs

// One mark as it appears on one tile. `mark` is a position in the design's list.
pub data Piece { tile: Tile, mark: Size }

// For each mark, the gates where it leaves its tile, and the other marks that it joins within it.
// Its fields are public only so that it can be passed to Wasm.
pub data Joints { gates: List<(Gate?, Gate?)>, on_same_tile: List<List<Size>> }

pub fn Joints.of(drawn: [Mark]) -> Joints {
  claim result.gates.size == drawn.size and result.on_same_tile.size == drawn.size
  claim every i, mark in drawn {
    result.gates[i] == (mark.start.gate(), mark.finish.gate()) and every j: Size {
      result.on_same_tile[i].has(j) == join_within_tile(drawn, i, j)
    }
  }

  silhouettes = drawn.map(Silhouette.without_legs)
  var on_same_tile = List.filled(drawn.size, List<Size>())
  for i, mark in drawn {
    for j, other in drawn {
      invariant every k in 0..drawn.size {
        every l: Size {
          on_same_tile[k].has(l)
            == ((k < i or (k == i and l < j)) and join_within_tile(drawn, k, l))
        }
      }

      if i != j
          and (rests_on(mark, silhouettes[j], drawn) or rests_on(other, silhouettes[i], drawn)) {
        on_same_tile[i].push(j)
      }
    }
  }

  Joints { gates: drawn.map(mark => (mark.start.gate(), mark.finish.gate())), on_same_tile }
}

spec fn join_within_tile(drawn: [Mark], i: Int, j: Int) -> Bool {
  i != j
    and drawn.get(i) is some(mark)
    and drawn.get(j) is some(other)
    and (rests_on(mark, Silhouette.without_legs(other), drawn)
      or rests_on(other, Silhouette.without_legs(mark), drawn))
}

// Marks that only cross pass over and under each other, and so does a lizard's head or tail.
fn rests_on(mark: Mark, other: Silhouette, drawn: [Mark]) -> Bool {
  mark.kind == other.mark.kind
    and [mark.start, mark.finish].any(
      end => (end is :at_gate(gate) and other.mark.ends_at(gate))
        or (mark.brush == :line and is_stop(end, drawn) and touches(end, other))
    )
}

// A line stops at an edge too, if no mark carries it on.
fn is_stop(end: End, drawn: [Mark]) -> Bool {
  gate = end.gate() else return true
  not edges.partners(gate.edge)
    .any(edge => drawn.any(mark => mark.ends_at(Gate { edge, along: gate.along })))
}

fn touches(line_end: End, other: Silhouette) -> Bool {
  other.distance_to(line_end.spot()) <= Brush.line.half_width
}

spec fn Joints.ends_at(self, mark: Size, gate: Gate) -> Bool {
  @gates.get(mark) is some((entry, exit)) and (entry == gate or exit == gate)
}

// Whether a piece is on the tile that's beside a gate, and ends at the same point of that edge.
spec fn Joints.carries_on(self, gate: Gate, beside: (Tile, Edge)?, other: Piece) -> Bool {
  opaque

  beside is some((tile, edge))
    and other.tile == tile
    and @ends_at(other.mark, Gate { edge, along: gate.along })
}

spec fn Joints.faces(self, tile: Tile, end: Gate?, other: Piece) -> Bool {
  opaque

  end is some(gate) and @carries_on(gate, edges.tile_beside(tile, gate.edge), other)
}

// Whether one piece runs straight into another, within its tile or across an edge.
pub spec fn Joints.meets(self, piece: Piece, other: Piece) -> Bool {
  opaque

  (entry, exit) = @gates.get(piece.mark) else return false
  within = @on_same_tile.get(piece.mark) else return false
  (other.tile == piece.tile and within.has(other.mark))
    or @faces(piece.tile, entry, other)
    or @faces(piece.tile, exit, other)
}

// It's a spec type so that it can be of any length.
spec data Way { pieces: List<Piece> }

spec fn Joints.is_way(self, way: Way, from: Piece, to: Piece) -> Bool {
  way.pieces.first() == from and way.pieces.last() == to and every i in 1..way.pieces.size {
    @meets(way.pieces[i - 1], way.pieces[i]) or @meets(way.pieces[i], way.pieces[i - 1])
  }
}

// Whether two pieces are of one creature, however long the way from one to the other is.
pub spec fn Joints.are_joined(self, one: Piece, other: Piece) -> Bool {
  opaque

  any way: Way { @is_way(way, one, other) }
}

// The pieces that carry on from a gate, on the tile that's beside it.
fn Joints.beyond(self, gate: Gate, beside: (Tile, Edge)?) -> List<Piece> {
  claim every other: Piece { result.has(other) == @carries_on(gate, beside, other) }

  (tile, edge) = beside else return []
  facing = some(Gate { edge, along: gate.along })
  var found = List<Piece>()
  for mark, (entry, exit) in @gates {
    if entry == facing or exit == facing { found.push(Piece { tile, mark }) }
  }

  found
}

fn Joints.beside_on_tile(self, piece: Piece) -> List<Piece> {
  claim every other: Piece {
    result.has(other)
      == (other.tile == piece.tile
        and @on_same_tile.get(piece.mark) is some(within)
        and within.has(other.mark))
  }

  @on_same_tile[piece.mark].map(mark => Piece { tile: piece.tile, mark })
}

// The pieces that one runs into. The functions below find the same ones more quickly.
pub fn Joints.joined_to(self, piece: Piece) -> List<Piece> {
  claim every other: Piece { result.has(other) == @meets(piece, other) }

  (entry, exit) = @gates[piece.mark]
  @beside_on_tile(piece) + @joined_at(piece.tile, entry) + @joined_at(piece.tile, exit)
}

fn Joints.joined_at(self, tile: Tile, end: Gate?) -> List<Piece> {
  claim every other: Piece { result.has(other) == @faces(tile, end, other) }

  gate = end else return []
  @beyond(gate, edges.neighbor(tile, gate.edge))
}

pub fn Joints.across(self, tile: Tile, end: Gate?, edit atlas: Atlas) -> List<Piece> {
  claim result == @joined_at(tile, end)
  claim every other: Piece { result.has(other) == @faces(tile, end, other) }

  gate = end else return []
  @beyond(gate, atlas.neighbor(tile, gate.edge))
}

fn Joints.next_to(self, piece: Piece, edit atlas: Atlas) -> List<Piece> {
  claim every other: Piece { result.has(other) == @meets(piece, other) }
  claim if @joined_to(piece) returns joined { result == joined }

  (entry, exit) = @gates[piece.mark]
  behind = @across(piece.tile, entry, edit atlas)
  ahead = @across(piece.tile, exit, edit atlas)
  @beside_on_tile(piece) + behind + ahead
}

// Some creatures never end, so `is_whole` says whether these are all of its pieces. If they aren't,
// it was followed until all that remained was `followed_for` or more from the view.
pub data Creature { pieces: Set<Piece>, is_whole: Bool, followed_for: Int }

// A creature is followed through this many pieces that are out of view.
pub const patience = 4000

// Whether these pieces include all that one piece runs into.
pub spec fn Joints.is_followed(self, piece: Piece, pieces: Set<Piece>) -> Bool {
  every next: Piece {
    if @meets(piece, next) { pieces.has(next) }
  }
}

// Whether these are pieces of one creature, with none missing unless it's well out of view.
pub spec fn Joints.is_traced(self, creature: Creature, start: Piece, in_view: Area) -> Bool {
  creature.pieces.has(start)
    and (creature.is_whole or creature.followed_for > 0)
    and every piece in creature.pieces {
      @are_joined(start, piece)
        and if creature.is_whole or in_view.gap_to(piece.tile.anchor) < creature.followed_for {
          @is_followed(piece, creature.pieces)
        }
    }
}

// Finds the creature that a piece belongs to. It heads for the area that's in view, and however
// many pieces it finds there, only those elsewhere count toward `most_outside`.
pub fn Joints.trace(
  self,
  start: Piece,
  in_view: Area,
  edit atlas: Atlas,
  most_outside: Int = patience,
) -> Creature {
  claim result.pieces.has(start)
  claim every piece in result.pieces { @are_joined(start, piece) }

  // A whole creature has every piece that its own run into. One that doesn't end is still followed
  // through all that's in view, and some way beyond.
  claim result.is_whole or most_outside < 0 or result.followed_for > 0
  claim every piece in result.pieces {
    if result.is_whole or in_view.gap_to(piece.tile.anchor) < result.followed_for {
      @is_followed(piece, result.pieces)
    }
  }

  var pieces = Set.of([start]), waiting = Set.of([start]), outside = 0, followed_for = 0
  var nearest_first = Heap<(Int, Piece)>()
  nearest_first.push((0, start), is_nearer)
  proof joined_to_itself(self, start)
  while nearest_first.pop(is_nearer) is some((distance, piece)) {
    invariant pieces.has(start) and (most_outside < 0 or outside <= most_outside)
    invariant every done in pieces { waiting.has(done) or @is_followed(done, pieces) }
    invariant every found in pieces { @are_joined(start, found) }
    invariant is_heap(nearest_first.items(), is_nearer)
    invariant every queued in nearest_first.items() { pieces.has(queued.1) }
    invariant every later in waiting { is_queued(later, nearest_first.items(), in_view) }

    if distance > 0 { outside += 1 }
    followed_for = distance
    if outside > most_outside { break }
    spec before = pieces
    beside = @next_to(piece, edit atlas)
    prove every next in beside { @meets(piece, next) }
    for i, next in beside {
      invariant pieces.has_all(before) and every done in beside[..i] { pieces.has(done) }
      invariant every done in pieces {
        waiting.has(done) or (before.has(done) and @is_followed(done, before))
      }

      invariant every found in pieces { @are_joined(start, found) }
      invariant is_heap(nearest_first.items(), is_nearer)
      invariant every queued in nearest_first.items() { pieces.has(queued.1) }
      invariant every later in waiting {
        later == piece or is_queued(later, nearest_first.items(), in_view)
      }

      if pieces.has(next) { continue }
      proof one_step_on(self, start, piece, next)
      pieces.add(next)
      waiting.add(next)
      nearest_first.push((in_view.distance_to(next.tile.anchor), next), is_nearer)
    }

    prove @is_followed(piece, pieces)
    waiting.swap_remove(piece)
  }

  Creature { pieces, is_whole: waiting.is_empty(), followed_for }
}

spec fn is_queued(piece: Piece, queue: [(Int, Piece)], in_view: Area) -> Bool {
  any queued in queue {
    queued.1 == piece and queued.0 <= in_view.gap_to(piece.tile.anchor)
  }
}

fn is_nearer(one: (Int, Piece), other: (Int, Piece)) -> Bool { one.0 < other.0 }
