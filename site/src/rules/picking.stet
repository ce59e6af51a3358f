// Finding the marks that are under the pointer.
import ./creatures { Piece }
import ./floor
import ./grid { Area }
import ./marks { Mark }
import ./plane { Vec }
import ./runs { Run }
import ./spine
import ./tile { Tile }

// The piece on these tiles that's nearest to a spot, if one is within reach. Where the spot is on
// several, it's the one that's drawn last.
pub fn piece_near(drawn: [Mark], tiles: [Tile], spot: Vec, reach: F64) -> Piece? {
  curves = drawn.map(spine.of)
  var found: Piece? = none, nearest = reach
  for tile in tiles {
    for i, mark in drawn {
      if mark.kind != tile.kind { continue }
      gap = max(
        0.0,
        spine.distance_to(curves[i], plane.to_tile(tile, spot)) - mark.brush.half_width,
      )
      if gap <= nearest { (found, nearest) = (Piece { tile, mark: i }, gap) }
    }
  }

  found
}

pub fn piece_on_floor(drawn: [Mark], spot: Vec, reach: F64) -> Piece? {
  piece_near(drawn, floor.tiles_over(Area.around(plane.rounded(spot), 0)), spot, reach)
}

// The positions of all the marks that a stroke passes over.
pub fn marks_under(drawn: [Mark], stroke: [Run]) -> List<Int> {
  var found = List<Int>()
  for i, mark in drawn {
    curve = spine.of(mark)
    is_hit = stroke.any(
      run => run.kind == mark.kind
        and run.spots.any(spot => spine.distance_to(curve, spot) <= mark.brush.half_width)
    )
    if is_hit { found.push(i) }
  }

  found
}
