// Follows a creature straight on over the floor, to see whether it's a ribbon. Here a piece stands
// for the whole knot that its mark names.
import ./atlas { Atlas }
import ./creatures { Creature, Piece }
import ./edges { Edge }
import ./floor
import ./grid { Area, Point }
import ./knots { Knots }
import ./ribbons { Direction, Passage }

// A strand can run straight for hundreds of tiles before it ends or branches. It counts as endless
// once it has been followed about as far as a touch follows it.
const farthest = creatures.patience / 2

// The most pieces that the twigs at one knot can have.
const most_in_twigs = 200

// Following every ribbon that far would be slow. But each small arrangement of tiles turns up all
// over the floor, so one look along the forty or so rows through a patch settles most designs. The
// patch is off the middle, where each row would repeat four others.
const surveyed = Area.around(Point { x: 700_000, y: 300_000 }, 8 * grid.side)
const surveyed_reach = 50

// The knots that are on a ribbon wherever they lie in the patch, each with an edge that it leaves
// by.
pub fn survey(all: Knots) -> Map<Size, Edge> {
  tiles = floor.tiles_in(surveyed)
  var sure = Map<Size, Edge>(), on_ribbons = Set<(Piece, Direction)>(), atlas = Atlas()
  for mark in 0..all.of_mark.size {
    for edge in all.ways_through(mark) {
      is_sure = tiles.filter(tile => tile.kind == edge.kind).all(tile => {
        (start, direction) = (Piece { tile, mark }, Passage { tile, edge }.direction())
        if on_ribbons.has((start, direction)) { return true }
        body = ribbon_from(all, start, edge, surveyed_reach, edit atlas) else return false
        for (part, distance) in body {
          if distance <= surveyed_reach { on_ribbons.add((part, direction)) }
        }

        true
      })

      if is_sure { sure[mark] = edge }
    }
  }

  sure
}

// A knot and an edge, from which the creature runs straight for longer than a twig could.
pub fn straight_part(all: Knots, creature: Creature, edit atlas: Atlas) -> (Piece, Edge)? {
  for piece in creature.pieces {
    for edge in all.ways_through(piece.mark) {
      if straight_from(all, piece, edge, most_in_twigs, edit atlas) is not none {
        return (piece, edge)
      }
    }
  }

  none
}

pub fn is_ribbon(all: Knots, start: Piece, edge: Edge) -> Bool {
  var atlas = Atlas()

  // Most nets branch within a few tiles, so a short look saves the long one.
  [20, farthest].all(reach => ribbon_from(all, start, edge, reach, edit atlas) is not none)
}

// The body of a ribbon, if the creature is one for `reach` tiles each way.
fn ribbon_from(
  all: Knots,
  start: Piece,
  edge: Edge,
  reach: Int,
  edit atlas: Atlas,
) -> List<(Piece, Int)>? {
  // The body goes on past the last twigs that are followed, since those may lead back to it.
  body = try straight_from(all, start, edge, reach + most_in_twigs, edit atlas)
  var seen = Set.of(body.map(((knot, _)) => knot))
  for (knot, distance) in body {
    if distance <= reach and not has_only_twigs(all, knot, edit seen, edit atlas) { return none }
  }

  body
}

// The knots that are straight on from one, by an edge and by its opposite, and how many tiles away
// each is. It's none if either way stops short of `reach`.
fn straight_from(
  all: Knots,
  start: Piece,
  edge: Edge,
  reach: Int,
  edit atlas: Atlas,
) -> List<(Piece, Int)>? {
  var found: List<(Piece, Int)> = [(start, 0)]
  for outward in [edge, edges.opposite(edge)] {
    var tile = start.tile, exit = outward, abreast: List<Size> = [start.mark]
    for distance in 1..=reach {
      (beside, entry) = try atlas.neighbor(tile, exit)
      var ahead = List<Size>()
      for mark in abreast {
        for gate in all.of_mark[mark].gates {
          if gate.edge == exit and all.facing(gate, entry) is some(next) { ahead.push_unique(next) }
        }
      }

      if ahead.is_empty() { return none }
      for mark in ahead { found.push((Piece { tile: beside, mark }, distance)) }
      (tile, exit, abreast) = (beside, edges.opposite(entry), ahead)
    }
  }

  found
}

// Whether all that leads off from a knot of the body soon ends, or comes back to what has been
// seen.
fn has_only_twigs(all: Knots, root: Piece, edit seen: Set<Piece>, edit atlas: Atlas) -> Bool {
  // The body has both neighbors of a knot that only goes straight through.
  if all.of_mark[root.mark].gates is [one, other] and other.edge == edges.opposite(one.edge) {
    return true
  }

  var waiting: List<Piece> = [root], pieces = 0
  while waiting.pop() is some(knot) {
    for gate in all.of_mark[knot.mark].gates {
      (tile, edge) = atlas.neighbor(knot.tile, gate.edge) else continue
      next = Piece { tile, mark: all.facing(gate, edge) else continue }
      if seen.has(next) { continue }
      seen.add(next)
      waiting.push(next)
      pieces += all.of_mark[next.mark].size
    }

    if pieces > most_in_twigs { return false }
  }

  true
}
