// Remembers the squares of floor that have been worked out. Finding one tile means cutting all the
// way down from the star, and finding the forty round it costs little more.
import ./edges { Edge }
import ./floor
import ./grid { Area, Point }
import ./tile { Tile }

const square_size = 6 * grid.side

pub type Atlas { squares: Map<Area, List<Tile>> = Map() }
  claim every square, tiles in @squares {
    tiles == floor.whole_floor(0).filter(tile => square.has(tile.anchor))
  }

pub fn Atlas.new() -> Atlas { Atlas {} }

fn square_with(point: Point) -> Area {
  claim result.has(point)

  (left, top) = (point.x - point.x.floor_mod(square_size), point.y - point.y.floor_mod(square_size))
  Area { left, top, right: left + square_size - 1, bottom: top + square_size - 1 }
}

fn Atlas.has(edit self, tile: Tile) -> Bool {
  claim result == floor.whole_floor(0).has(tile)

  square = square_with(tile.anchor)
  if not @squares.has(square) { @squares[square] = floor.tiles_in(square) }
  @squares[square].has(tile)
}

pub fn Atlas.neighbor(edit self, tile: Tile, edge: Edge) -> (Tile, Edge)? {
  claim result == edges.neighbor(tile, edge)
  claim result == edges.tile_beside(tile, edge)

  candidates = edges.partners(edge)
  for i, other in candidates {
    invariant every tried in candidates[..i] {
      not floor.whole_floor(0).has(edges.laid_against(tile, edge, tried))
    }

    beside = edges.laid_against(tile, edge, other)
    if @has(beside) { return (beside, other) }
  }

  none
}
