// Follows a creature straight on over the floor, to see whether it's a ribbon. Here a piece stands
// for the whole knot that its mark names.
import ../atlas { Atlas }
import ../creatures { Creature, Piece }
import ../edges { Edge }
import ../floor
import ../grid { Area, Point }
import ./knots { Knots }
import ./ribbons { Direction, Passage }
import ../tile { Tile }

// A strand can run straight for hundreds of tiles before it ends or branches. It counts as endless
// once it has been followed about as far as a touch follows it.
const farthest = creatures.patience / 2

// A first look for branches goes only this many tiles each way.
const short_look = 20

// The most pieces that the twigs at one knot can have.
const most_in_twigs = 200

// Following every ribbon that far would be slow. But each small arrangement of tiles turns up all
// over the floor, so one look along the forty or so rows through a patch settles most designs. The
// patch is off the middle, where each row would repeat four others.
const surveyed = Area.around(Point { x: 700_000, y: 300_000 }, 8 * grid.side)
const surveyed_reach = 50

// The knots that are on a ribbon wherever they lie in the patch, each with an edge that it leaves
// by.
pub fn survey(all: Knots) -> Map<Size, Edge> {
  tiles = floor.tiles_in(surveyed)
  var sure = Map<Size, Edge>(), on_ribbons = Set<(Piece, Direction)>(), atlas = Atlas()
  for mark in 0..all.of_mark.size {
    for edge in all.ways_through(mark) {
      is_sure = tiles.filter(tile => tile.kind == edge.kind).all(tile => {
        (start, direction) = (Piece { tile, mark }, Passage { tile, edge }.direction())
        if on_ribbons.has((start, direction)) { return true }
        body = ribbon_from(all, start, edge, surveyed_reach, edit atlas) else return false
        for part, place in body.knots {
          if place.abs() <= surveyed_reach { on_ribbons.add((part, direction)) }
        }

        true
      })

      if is_sure { sure[mark] = edge }
    }
  }

  sure
}

// A knot and an edge, from which the creature keeps to a row of tiles for longer than a twig could.
pub fn straight_part(all: Knots, creature: Creature, edit atlas: Atlas) -> (Piece, Edge)? {
  var tried = Set<(Piece, Direction)>()
  for piece in creature.pieces {
    for edge in all.ways_through(piece.mark) {
      direction = Passage { tile: piece.tile, edge }.direction()
      if tried.has((piece, direction)) { continue }
      body = Body.from(all, piece, edge, most_in_twigs, edit atlas)
      for knot, place in body.knots {
        if place.abs() == most_in_twigs { return (piece, edge) }
        tried.add((knot, direction))
      }
    }
  }

  none
}

pub fn is_ribbon(all: Knots, start: Piece, edge: Edge) -> Bool {
  var atlas = Atlas()
  not branches_nearby(all, start, edge, edit atlas)
    and ribbon_from(all, start, edge, farthest, edit atlas) is not none
}

// Most nets branch within a few tiles, so this short look saves the long one. It can't tell which
// of the row's other knots join the body farther on, so it counts none of them as twigs.
fn branches_nearby(all: Knots, start: Piece, edge: Edge, edit atlas: Atlas) -> Bool {
  var body = Body.from(all, start, edge, short_look, edit atlas)
  var seen = Set<Piece>(), in_row = Set<Tile>()
  for distance in 0..=short_look + most_in_twigs {
    for place in [distance, -distance] {
      if body.row.at(place, edit atlas) is some(passage) { in_row.add(passage.tile) }
    }
  }

  body.knots.any((knot, _) => not has_only_twigs(all, knot, edit seen, edit atlas, spared: in_row))
}

// The body of a ribbon, if the creature is one for `reach` tiles each way.
fn ribbon_from(all: Knots, start: Piece, edge: Edge, reach: Int, edit atlas: Atlas) -> Body? {
  // The body goes on past the last twigs that are followed, since those may lead back to it.
  var body = Body.from(all, start, edge, reach + most_in_twigs, edit atlas)
  if not body.runs_through(all, edit atlas) { return none }
  var seen = Set.of(body.knots.keys())
  for knot, place in body.knots {
    if place.abs() <= reach and not has_only_twigs(all, knot, edit seen, edit atlas) { return none }
  }

  body
}

// The knots that are joined to one by the edges of its row alone, with their places in that row.
// None is more than `reach` tiles away.
type Body { row: Row, reach: Int, knots: Map<Piece, Int> }

// It's followed both ways from every knot, since a strand that joins it may have come from behind.
fn Body.from(all: Knots, start: Piece, edge: Edge, reach: Int, edit atlas: Atlas) -> Body {
  var row = Row.through(Passage { tile: start.tile, edge }), knots = Map<Piece, Int>()
  var waiting: List<(Piece, Int)> = [(start, 0)]
  while waiting.pop() is some((knot, place)) {
    if knots.has(knot) { continue }
    knots[knot] = place
    for next in [place - 1, place + 1] {
      if next.abs() > reach { continue }
      for joined in row.joined(all, knot.mark, place, next, edit atlas) {
        waiting.push((joined, next))
      }
    }
  }

  Body { row, reach, knots }
}

// Whether some way leads through the body from end to end, and never doubles back.
fn Body.runs_through(edit self, all: Knots, edit atlas: Atlas) -> Bool {
  var abreast = @knots.keys().filter(knot => @knots[knot] == -@reach)
  for place in -@reach..@reach {
    var ahead = List<Piece>()
    for knot in abreast {
      for next in @row.joined(all, knot.mark, place, place + 1, edit atlas) {
        ahead.push_unique(next)
      }
    }

    abreast = ahead
  }

  not abreast.is_empty()
}

// The part of a row of tiles that's been looked at. Each passage leads to the next higher place.
type Row { passages: Map<Int, Passage> }

fn Row.through(first: Passage) -> Row { Row { passages: Map.of([first], it => (0, it)) } }

// It's none only beyond the floor's outer rim.
fn Row.at(edit self, place: Int, edit atlas: Atlas) -> Passage? {
  if @passages.get(place) is some(known) { return known }
  nearer = try @at(place - place.sign(), edit atlas)
  (tile, entry) = try atlas.neighbor(nearer.tile, side_of(nearer, place))
  found = Passage { tile, edge: if place > 0 { edges.opposite(entry) } else { entry } }
  @passages[place] = found
  found
}

// The edge that a tile of the row is left by, to go up the row if `way` is positive, or else down.
fn side_of(passage: Passage, way: Int) -> Edge {
  if way > 0 { passage.edge } else { edges.opposite(passage.edge) }
}

// The knots that one runs into, from its own place to a place beside that.
fn Row.joined(
  edit self,
  all: Knots,
  mark: Size,
  from: Int,
  to: Int,
  edit atlas: Atlas,
) -> List<Piece> {
  (some(here), some(there)) = (@at(from, edit atlas), @at(to, edit atlas)) else return []
  (exit, entry) = (side_of(here, to - from), side_of(there, from - to))
  all.of_mark[mark].gates
    .filter(gate => gate.edge == exit)
    .filter_map(gate => Piece { tile: there.tile, mark: try all.facing(gate, entry) })
}

// Whether all that leads off from a knot of the body soon ends, or comes back to what has been
// seen or to a tile that's `spared`.
fn has_only_twigs(
  all: Knots,
  root: Piece,
  edit seen: Set<Piece>,
  edit atlas: Atlas,
  spared: Set<Tile> = Set(),
) -> Bool {
  // The body has both neighbors of a knot that only goes straight through.
  if all.of_mark[root.mark].gates is [one, other] and other.edge == edges.opposite(one.edge) {
    return true
  }

  var waiting: List<Piece> = [root], pieces = 0
  while waiting.pop() is some(knot) {
    for gate in all.of_mark[knot.mark].gates {
      (tile, edge) = atlas.neighbor(knot.tile, gate.edge) else continue
      next = Piece { tile, mark: all.facing(gate, edge) else continue }
      if seen.has(next) or spared.has(tile) { continue }
      seen.add(next)
      waiting.push(next)
      pieces += all.of_mark[next.mark].size
    }

    if pieces > most_in_twigs { return false }
  }

  true
}
