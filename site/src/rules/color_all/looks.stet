// Finds out whether a creature is a ribbon, by looking along its row of tiles. A long look is slow,
// so there are four, and a creature gets each only if those before it haven't settled the matter.
//
// 1. `survey` looks `survey_reach` tiles along every row of one patch, once for the whole design. A
//    creature that has any of the knots that it finds is a ribbon.
// 2. `straight_part` looks `twig_reach` tiles along each row that the creature is in, to tell its
//    trunk from its twigs. A creature that has no trunk is no ribbon.
// 3. `branches_nearby` looks `short_reach` tiles along that trunk, which rules out most nets.
// 4. `ribbon_from` looks `long_reach` tiles along it, and has the last word. The survey makes this
//    same look, but doesn't go as far.
//
// Each of those distances is counted both ways. Here a piece stands for the whole knot that its
// mark names.
import ../atlas { Atlas }
import ../creatures { Creature, Piece }
import ../edges { Edge }
import ../floor
import ../grid { Area, Point }
import ./knots { Knots }
import ./ribbons { Direction, Passage }
import ./trunks { Trunk, twig_reach }

const survey_reach = 50
const short_reach = 20

// A strand can run straight for hundreds of tiles before it ends or branches. It counts as endless
// once it has been followed about as far as a touch follows it.
const long_reach = creatures.patience / 2

// Each small arrangement of tiles turns up all over the floor, so the forty or so rows through one
// patch settle most designs. The patch is off the middle, where each row would repeat four others.
const surveyed = Area.around(Point { x: 700_000, y: 300_000 }, 8 * grid.side)

// The knots that are on a ribbon wherever they lie in the patch, each with an edge that it leaves
// by.
pub type RibbonKnots = Map<Size, Edge>

pub fn survey(knots: Knots) -> RibbonKnots {
  tiles = floor.tiles_in(surveyed)
  var ribbon_knots = RibbonKnots(), on_ribbons = Set<(Piece, Direction)>(), atlas = Atlas()
  for mark in 0..knots.of_mark.size {
    for edge in knots.ways_through(mark) {
      is_always_on_ribbon = tiles.filter(tile => tile.kind == edge.kind).all(tile => {
        (start, direction) = (Piece { tile, mark }, Passage { tile, edge }.direction())
        if on_ribbons.has((start, direction)) { return true }
        trunk = ribbon_from(knots, start, edge, survey_reach, edit atlas) else return false
        for knot, place in trunk.places {
          if place.abs() <= survey_reach { on_ribbons.add((knot, direction)) }
        }

        true
      })

      if is_always_on_ribbon { ribbon_knots[mark] = edge }
    }
  }

  ribbon_knots
}

// A knot and an edge, from which the creature keeps to a row of tiles for longer than a twig could.
pub fn straight_part(knots: Knots, creature: Creature, edit atlas: Atlas) -> (Piece, Edge)? {
  var tried = Set<(Piece, Direction)>()
  for piece in creature.pieces {
    for edge in knots.ways_through(piece.mark) {
      direction = Passage { tile: piece.tile, edge }.direction()
      if tried.has((piece, direction)) { continue }
      trunk = Trunk.from(knots, piece, edge, twig_reach, edit atlas)
      for knot, place in trunk.places {
        if place.abs() == twig_reach { return (piece, edge) }
        tried.add((knot, direction))
      }
    }
  }

  none
}

// Makes the last two looks, from a straight part.
pub fn is_ribbon(knots: Knots, start: Piece, edge: Edge) -> Bool {
  var atlas = Atlas()
  not branches_nearby(knots, start, edge, edit atlas)
    and ribbon_from(knots, start, edge, long_reach, edit atlas) is not none
}

// So short a look can't tell which of the row's other knots join the trunk farther on. So it takes
// them all to be on the ribbon, for as far as a twig could lead back.
fn branches_nearby(knots: Knots, start: Piece, edge: Edge, edit atlas: Atlas) -> Bool {
  var trunk = Trunk.from(knots, start, edge, short_reach, edit atlas)
  row = trunk.row_tiles(short_reach + twig_reach, edit atlas)
  not trunk.has_only_twigs(knots, short_reach, edit atlas, knot => row.has(knot.tile))
}

// The trunk of a ribbon, if the creature is one for `reach` tiles each way.
fn ribbon_from(knots: Knots, start: Piece, edge: Edge, reach: Int, edit atlas: Atlas) -> Trunk? {
  // The trunk goes on past the last twigs that are followed, since those may lead back to it.
  var trunk = Trunk.from(knots, start, edge, reach + twig_reach, edit atlas)
  holds = trunk.runs_through(knots, edit atlas)
    and trunk.has_only_twigs(knots, reach, edit atlas, knot => trunk.places.has(knot))
  if holds { trunk } else { none }
}
