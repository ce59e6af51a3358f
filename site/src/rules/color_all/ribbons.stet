// A ribbon goes on without end, and leaves each tile by the edge opposite the one that it came in
// by. So all the edges that it crosses are parallel, and it never crosses one that runs its own
// way.
import ../edges { Edge }
import ../tile { Tile }

// Which of the floor's five sets of parallel edges a ribbon crosses.
pub type Direction = Int where 0 <= it <= 4

// Where a ribbon leaves a tile.
pub data Passage { tile: Tile, edge: Edge }

pub fn Passage.direction(self) -> Direction { (@tile.turn + @edge.heading) % 5 }

// Whether each passage is straight on from the one before, on the real floor.
pub spec fn is_straight(way: [Passage]) -> Bool {
  every i in 1..way.size {
    edges.tile_beside(way[i - 1].tile, way[i - 1].edge)
      == (way[i].tile, edges.opposite(way[i].edge))
  }
}

// Whether two passages are of one tile, with one between each pair of its opposite edges.
pub spec fn are_crossing(one: Passage, other: Passage) -> Bool {
  one.tile == other.tile
    and one.edge.kind == one.tile.kind
    and other.edge.kind == one.tile.kind
    and other.edge != one.edge
    and other.edge != edges.opposite(one.edge)
}

// A ribbon has one direction all along it, whichever way it's followed.
pub proof fn keeps_direction(way: [Passage]) {
  require is_straight(way)
  claim every passage in way {
    passage.direction() == way[0].direction()
      and Passage { ..passage, edge: edges.opposite(passage.edge) }.direction()
        == way[0].direction()
  }

  if way.size > 1 { keeps_direction(way[1..]) }
}

// Two that cross anywhere have different directions everywhere.
pub proof fn crossing_ways_differ(one: [Passage], other: [Passage]) {
  require is_straight(one) and is_straight(other)
  require any mine in one {
    any theirs in other { are_crossing(mine, theirs) }
  }

  claim every mine in one {
    every theirs in other { mine.direction() != theirs.direction() }
  }

  keeps_direction(one)
  keeps_direction(other)
}
