// Color all gives a paint to every creature that no touch has colored. Most of the work is in
// telling which creatures are ribbons, which color_all/looks.stet explains.
import ./atlas { Atlas }
import ./color_all/knots { Knots }
import ./color_all/looks { RibbonKnots }
import ./color_all/ribbons { Direction, Passage }
import ./creatures { Creature, Joints }
import ./grid { Area }
import ./marks { Mark }
import ./paint { Colors, Paint }
import ./pieces { pieces_on }
import ./tile { Tile }
import ./trails { home_of }
import ./wasm

// Creatures with more pieces than this all count as long, so none has to be followed far. It
// mustn't be less than the pieces in a twig, or `direction_of` might not find the twig's ribbon.
const longest_counted = 200

// Gives each ribbon on these tiles a color for its direction, and any other creature one for its
// number of pieces, so that twins match. Those that have a color keep it.
pub fn fill_the_rest(
  drawn: [Mark],
  joints: Joints,
  tiles: [Tile],
  area: Area,
  edit colors: Colors,
) {
  claim every piece, color in old colors { colors.get(piece) == color }

  near = paint.surroundings(area)
  knots = Knots.of(joints)
  ribbon_knots = wasm.survey_ribbons(knots)
  var atlas = Atlas()
  for piece in pieces_on(drawn, tiles) {
    if colors.has(piece) { continue }
    var creature = joints.trace(piece, home_of(piece), edit atlas, most_outside: longest_counted)
    color = direction_of(creature, knots, ribbon_knots, edit atlas).map(paint_of_ribbon)
      else paint_for(creature)

    // A long creature may leave the area at hundreds of places. It's filled a part at a time, since
    // following each part out and back in would go over all the others again.
    if not creature.is_whole {
      creature = joints.trace(piece, near, edit atlas, most_outside: 0)
    }

    paint.spread(color, creature, near, edit colors)
  }
}

// The direction of a creature, if it's a ribbon. Enough of it must have been found to lead out of
// any twig.
fn direction_of(
  creature: Creature,
  knots: Knots,
  ribbon_knots: RibbonKnots,
  edit atlas: Atlas,
) -> Direction? {
  claim if creature.is_whole { result is none }

  if creature.is_whole { return none }
  for piece in creature.pieces {
    edge = ribbon_knots.get(piece.mark) else continue
    return Passage { tile: piece.tile, edge }.direction()
  }

  // Not every row of tiles has every pair of edges in it, so the same marks can make a ribbon in
  // one row and a net or a long strand in the next. Only following it can tell.
  (start, edge) = try looks.straight_part(knots, creature, edit atlas)
  if not wasm.is_ribbon(knots, start, edge) { return none }
  Passage { tile: start.tile, edge }.direction()
}

// Gold is left for nets and very long rings.
fn paint_of_ribbon(direction: Direction) -> Paint { Paint.all[1 + direction] }

// Ribbons that cross anywhere have different paints, wherever along them those are picked.
pub proof fn crossing_ribbons_differ(one: [Passage], other: [Passage]) {
  require ribbons.is_straight(one) and ribbons.is_straight(other)
  require any mine in one {
    any theirs in other { ribbons.are_crossing(mine, theirs) }
  }

  claim every mine in one {
    every theirs in other {
      paint_of_ribbon(mine.direction()) != paint_of_ribbon(theirs.direction())
    }
  }

  ribbons.crossing_ways_differ(one, other)
}

// Rings on this floor mostly come in fives, so the number of fives has a say as well.
fn paint_for(creature: Creature) -> Paint {
  size = creature.pieces.size
  if not creature.is_whole or size > longest_counted { return :gold }
  Paint.all[1 + (size + size / 5) % 5]
}
