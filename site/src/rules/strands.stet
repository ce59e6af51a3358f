// Follows a creature straight on over the floor, to see whether it's a ribbon. Here a piece stands
// for the whole knot that its mark names.
import ./atlas { Atlas }
import ./creatures { Creature, Piece }
import ./edges { Edge }
import ./knots { Knots }

// A strand can run straight for hundreds of tiles before it ends or branches. It counts as endless
// once it has been followed about as far as a touch follows it.
const farthest = creatures.patience / 2

// The most pieces that the twigs at one knot can have.
const most_in_twigs = 200

// A knot and an edge, from which the creature runs straight for longer than a twig could.
pub fn straight_part(all: Knots, creature: Creature, edit atlas: Atlas) -> (Piece, Edge)? {
  for piece in creature.pieces {
    knot = all.of_mark[piece.mark]
    if knot.first != piece.mark { continue }
    for edge in edges.edges_of(piece.tile.kind)[..2] {
      if not knot.passes(edge) { continue }
      if straight_from(all, piece, edge, most_in_twigs, edit atlas) is not none {
        return (piece, edge)
      }
    }
  }

  none
}

pub fn is_ribbon(all: Knots, start: Piece, edge: Edge) -> Bool {
  var atlas = Atlas()

  // Most nets branch within a few tiles, so a short look saves the long one.
  is_ribbon_for(all, start, edge, 20, edit atlas)
    and is_ribbon_for(all, start, edge, farthest, edit atlas)
}

fn is_ribbon_for(all: Knots, start: Piece, edge: Edge, reach: Int, edit atlas: Atlas) -> Bool {
  // The body goes on past the last twigs that are followed, since those may lead back to it.
  body = straight_from(all, start, edge, reach + most_in_twigs, edit atlas) else return false
  var seen = Set.of(body.map(((knot, _)) => knot))
  for (knot, distance) in body {
    if distance <= reach and not has_only_twigs(all, knot, edit seen, edit atlas) { return false }
  }

  true
}

// The knots that are straight on from one, by an edge and by its opposite, and how many tiles away
// each is. It's none if either way stops short of `reach`.
fn straight_from(
  all: Knots,
  start: Piece,
  edge: Edge,
  reach: Int,
  edit atlas: Atlas,
) -> List<(Piece, Int)>? {
  var found: List<(Piece, Int)> = [(start, 0)]
  for outward in [edge, edges.opposite(edge)] {
    var tile = start.tile, exit = outward, abreast: List<Size> = [start.mark]
    for distance in 1..=reach {
      (beside, entry) = try atlas.neighbor(tile, exit)
      var ahead = List<Size>()
      for mark in abreast {
        for gate in all.of_mark[mark].gates {
          if gate.edge == exit and all.facing(gate, entry) is some(next) { ahead.push_unique(next) }
        }
      }

      if ahead.is_empty() { return none }
      for mark in ahead { found.push((Piece { tile: beside, mark }, distance)) }
      (tile, exit, abreast) = (beside, edges.opposite(entry), ahead)
    }
  }

  found
}

// Whether all that leads off from a knot of the body soon ends, or comes back to what has been
// seen.
fn has_only_twigs(all: Knots, root: Piece, edit seen: Set<Piece>, edit atlas: Atlas) -> Bool {
  // The body has both neighbors of a knot that only goes straight through.
  if all.of_mark[root.mark].gates is [one, other] and other.edge == edges.opposite(one.edge) {
    return true
  }

  var waiting: List<Piece> = [root], pieces = 0
  while waiting.pop() is some(knot) {
    for gate in all.of_mark[knot.mark].gates {
      (tile, edge) = atlas.neighbor(knot.tile, gate.edge) else continue
      next = Piece { tile, mark: all.facing(gate, edge) else continue }
      if seen.has(next) { continue }
      seen.add(next)
      waiting.push(next)
      pieces += all.of_mark[next.mark].size
    }

    if pieces > most_in_twigs { return false }
  }

  true
}
