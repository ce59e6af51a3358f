// Remembers the squares of floor that have been worked out. Finding one tile means cutting all the
// way down from the star, and finding the wedges round it costs little more.
import ./edges { Edge }
import ./floor { Stencils, Wedge }
import ./grid { Area, Point }
import ./tile { Tile }

const square_size = 24 * grid.side

pub type Atlas { squares: Map<Area, List<Wedge>> = Map(), stencils: Stencils = Stencils() }
  claim every square, wedges in @squares {
    every tile: Tile {
      floor.any_holds(wedges, tile) == (square.has(tile.anchor) and floor.whole_floor(0).has(tile))
    }
  }

pub fn Atlas.new() -> Atlas { Atlas {} }

fn square_with(point: Point) -> Area {
  claim result.has(point)

  (left, top) = (point.x - point.x.floor_mod(square_size), point.y - point.y.floor_mod(square_size))
  Area { left, top, right: left + square_size - 1, bottom: top + square_size - 1 }
}

fn Atlas.has(edit self, tile: Tile) -> Bool {
  claim result == floor.whole_floor(0).has(tile)

  square = square_with(tile.anchor)
  if not @squares.has(square) { @squares[square] = floor.wedges_in(square) }
  @stencils.is_on_any(@squares[square], tile)
}

pub fn Atlas.neighbor(edit self, tile: Tile, edge: Edge) -> (Tile, Edge)? {
  claim result == edges.neighbor(tile, edge)
  claim result == edges.tile_beside(tile, edge)

  candidates = edges.partners(edge)
  for i, other in candidates {
    invariant every tried in candidates[..i] {
      not floor.whole_floor(0).has(edges.laid_against(tile, edge, tried))
    }

    beside = edges.laid_against(tile, edge, other)
    if @has(beside) { return (beside, other) }
  }

  none
}
