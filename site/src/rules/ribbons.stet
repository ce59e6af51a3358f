// A ribbon goes on without end, and leaves each tile by the edge opposite the one that it came in
// by. So all the edges that it crosses are parallel, and it never crosses one that runs its own
// way.
import ./atlas { Atlas }
import ./creatures { Creature, Joints }
import ./edges { Edge }
import ./knots { Knots }
import ./marks { Gate }
import ./strands
import ./tile { Tile }
import ./trails

// Which of the floor's five sets of parallel edges a ribbon crosses.
pub type Direction = Int where 0 <= it <= 4

// Where a ribbon leaves a tile.
pub data Passage { tile: Tile, edge: Edge }

pub fn Passage.direction(self) -> Direction { (@tile.turn + @edge.heading) % 5 }

// Whether each passage is straight on from the one before, on the real floor.
pub spec fn is_straight(way: [Passage]) -> Bool {
  every i in 1..way.size {
    edges.tile_beside(way[i - 1].tile, way[i - 1].edge)
      == (way[i].tile, edges.opposite(way[i].edge))
  }
}

// Whether two passages are of one tile, with one between each pair of its opposite edges.
pub spec fn are_crossing(one: Passage, other: Passage) -> Bool {
  one.tile == other.tile
    and one.edge.kind == one.tile.kind
    and other.edge.kind == one.tile.kind
    and other.edge != one.edge
    and other.edge != edges.opposite(one.edge)
}

// A ribbon has one direction all along it, whichever way it's followed.
pub proof fn keeps_direction(way: [Passage]) {
  require is_straight(way)
  claim every passage in way {
    passage.direction() == way[0].direction()
      and Passage { ..passage, edge: edges.opposite(passage.edge) }.direction()
        == way[0].direction()
  }

  if way.size > 1 { keeps_direction(way[1..]) }
}

// Two that cross anywhere have different directions everywhere.
pub proof fn crossing_ways_differ(one: [Passage], other: [Passage]) {
  require is_straight(one) and is_straight(other)
  require any mine in one {
    any theirs in other { are_crossing(mine, theirs) }
  }

  claim every mine in one {
    every theirs in other { mine.direction() != theirs.direction() }
  }

  keeps_direction(one)
  keeps_direction(other)
}

// `sure` has the knots that are part of a ribbon wherever they lie, and an edge that it leaves by.
pub type Finder { knots: Knots, sure: Map<Size, Edge> }

pub fn Finder.new(joints: Joints) -> Finder {
  all = Knots.of(joints)
  dead_ends = all.dead_ends()
  exits = all.of_mark.map(knot => knot.gates.filter(gate => not dead_ends.has(gate)))
  var sure = Map<Size, Edge>()
  for knot in all.of_mark {
    if edge_through(exits[knot.first]) is some(edge) { sure[knot.first] = edge }
  }

  // A straight knot is in doubt if any tile beside it would fail to carry it on by a sure one.
  while sure.keys().first_where(knot => not exits[knot].all(gate => is_carried_on(gate, all, sure)))
      is some(knot) {
    _ = sure.swap_remove(knot)
  }

  Finder { knots: all, sure }
}

// One of two opposite edges, if the gates are on both of those and on no other.
fn edge_through(gates: [Gate]) -> Edge? {
  edge = (try gates.first()).edge
  others = gates.filter(gate => gate.edge != edge)
  if others.is_empty() or others.any(gate => gate.edge != edges.opposite(edge)) { return none }
  edge
}

fn is_carried_on(gate: Gate, all: Knots, sure: Map<Size, Edge>) -> Bool {
  edges.partners(gate.edge).all(edge => all.facing(gate, edge) is some(next) and sure.has(next))
}

// The direction of a creature, if it's a ribbon. Enough of it must have been found to lead out of
// any twig.
pub fn Finder.direction_of(self, creature: Creature, edit atlas: Atlas) -> Direction? {
  claim if creature.is_whole { result is none }

  if creature.is_whole { return none }
  for piece in creature.pieces {
    edge = @sure.get(@knots.of_mark[piece.mark].first) else continue
    return Passage { tile: piece.tile, edge }.direction()
  }

  // Not every row of tiles has every pair of edges in it, so the same marks can make a ribbon in
  // one row and a net or a long strand in the next. Only following it can tell.
  (start, edge) = try strands.straight_part(@knots, creature, edit atlas)
  if not trails.leads_on_as_ribbon(@knots, start, edge) { return none }
  Passage { tile: start.tile, edge }.direction()
}
