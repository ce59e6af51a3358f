// The two parts of a ribbon: a trunk, which keeps to one row of tiles, and the twigs that lead off
// it. Here a piece stands for the whole knot that its mark names.
import ../atlas { Atlas }
import ../creatures { Piece }
import ../edges { Edge }
import ../tile { Tile }
import ./knots { Knots }
import ./ribbons { Passage }

// The most pieces that the twigs at one knot can have.
const most_in_twigs = 200

// The most tiles that a twig can run over, since it has a piece on each.
pub const twig_reach = most_in_twigs

// The knots that are joined to one by the edges of its row alone, with their places in that row.
// None is more than `reach` tiles away.
pub type Trunk { row: Row, reach: Int, pub readonly places: Map<Piece, Int> }

// It's followed both ways from every knot, since a strand that joins it may have come from behind.
pub fn Trunk.from(knots: Knots, start: Piece, edge: Edge, reach: Int, edit atlas: Atlas) -> Trunk {
  var row = Row.through(Passage { tile: start.tile, edge }), places = Map<Piece, Int>()
  var waiting: List<(Piece, Int)> = [(start, 0)]
  while waiting.pop() is some((knot, place)) {
    if places.has(knot) { continue }
    places[knot] = place
    for next in [place - 1, place + 1] {
      if next.abs() > reach { continue }
      for joined in row.joined(knots, knot.mark, place, next, edit atlas) {
        waiting.push((joined, next))
      }
    }
  }

  Trunk { row, reach, places }
}

// Whether some way leads through the trunk from end to end, and never doubles back.
pub fn Trunk.runs_through(edit self, knots: Knots, edit atlas: Atlas) -> Bool {
  var abreast = @places.keys().filter(knot => @places[knot] == -@reach)
  for place in -@reach..@reach {
    var ahead = List<Piece>()
    for knot in abreast {
      for next in @row.joined(knots, knot.mark, place, place + 1, edit atlas) {
        ahead.push_unique(next)
      }
    }

    abreast = ahead
  }

  not abreast.is_empty()
}

// The tiles of the trunk's row for `reach` each way, whether or not the trunk gets that far.
pub fn Trunk.row_tiles(edit self, reach: Int, edit atlas: Atlas) -> Set<Tile> {
  var tiles = Set<Tile>()
  for distance in 0..=reach {
    for place in [distance, -distance] {
      if @row.at(place, edit atlas) is some(passage) { tiles.add(passage.tile) }
    }
  }

  tiles
}

// Whether all that leads off from the trunk within `reach` tiles each way is twigs, which soon end
// or come back to the ribbon. `is_on_ribbon` says which knots count as coming back.
pub fn Trunk.has_only_twigs(
  self,
  knots: Knots,
  reach: Int,
  edit atlas: Atlas,
  is_on_ribbon: fn(Piece) -> Bool,
) -> Bool {
  var in_twigs = Set<Piece>()
  for root, place in @places {
    // The trunk has both neighbors of a knot that only goes straight through.
    if place.abs() > reach or knots.of_mark[root.mark].is_straight() { continue }

    var waiting: List<Piece> = [root], pieces = 0
    while waiting.pop() is some(knot) {
      for gate in knots.of_mark[knot.mark].gates {
        (tile, edge) = atlas.neighbor(knot.tile, gate.edge) else continue
        next = Piece { tile, mark: knots.facing(gate, edge) else continue }
        if is_on_ribbon(next) or in_twigs.has(next) { continue }
        in_twigs.add(next)
        waiting.push(next)
        pieces += knots.of_mark[next.mark].size
      }

      if pieces > most_in_twigs { return false }
    }
  }

  true
}

// The part of a row of tiles that's been looked at. Each passage leads to the next higher place.
type Row { passages: Map<Int, Passage> }

fn Row.through(first: Passage) -> Row { Row { passages: Map.of([first], it => (0, it)) } }

// It's none only beyond the floor's outer rim.
fn Row.at(edit self, place: Int, edit atlas: Atlas) -> Passage? {
  if @passages.get(place) is some(known) { return known }
  nearer = try @at(place - place.sign(), edit atlas)
  (tile, entry) = try atlas.neighbor(nearer.tile, side_of(nearer, place))
  found = Passage { tile, edge: if place > 0 { edges.opposite(entry) } else { entry } }
  @passages[place] = found
  found
}

// The edge that a tile of the row is left by, to go up the row if `way` is positive, or else down.
fn side_of(passage: Passage, way: Int) -> Edge {
  if way > 0 { passage.edge } else { edges.opposite(passage.edge) }
}

// The knots that one runs into, from its own place to a place beside that.
fn Row.joined(
  edit self,
  knots: Knots,
  mark: Size,
  from: Int,
  to: Int,
  edit atlas: Atlas,
) -> List<Piece> {
  (some(here), some(there)) = (@at(from, edit atlas), @at(to, edit atlas)) else return []
  (exit, entry) = (side_of(here, to - from), side_of(there, from - to))
  knots.of_mark[mark].gates
    .filter(gate => gate.edge == exit)
    .filter_map(gate => Piece { tile: there.tile, mark: try knots.facing(gate, entry) })
}
