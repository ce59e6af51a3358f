// Finding the marks that are under the pointer.
import ../rules/creatures { Piece }
import ../rules/floor
import ../rules/grid { Area }
import ../rules/marks { Mark }
import ../rules/paint { Colors }
import ../rules/plane { Vec }
import ../rules/runs { Run }
import ../rules/spine
import ../rules/tile { Tile }
import ./figure

// The piece on these tiles that's nearest to a spot, if one is within reach. Where the spot is on
// several, it's the one on top. Those that have a color are drawn over all the others.
pub fn piece_near(drawn: [Mark], tiles: [Tile], colors: Colors, spot: Vec, reach: F64) -> Piece? {
  pieces = paint.pieces_on(drawn, tiles)
  silhouettes = drawn.map(figure.silhouette_of)
  var found: Piece? = none, nearest = reach
  for piece in pieces + pieces.filter(piece => colors.has(piece)) {
    gap = silhouettes[piece.mark].distance_to(plane.to_tile(piece.tile, spot))
    if gap <= nearest { (found, nearest) = (piece, gap) }
  }

  found
}

pub fn piece_on_floor(drawn: [Mark], colors: Colors, spot: Vec, reach: F64) -> Piece? {
  piece_near(drawn, floor.tiles_over(Area.around(plane.rounded(spot), 0)), colors, spot, reach)
}

// The positions of all the marks that a stroke passes over.
pub fn marks_under(drawn: [Mark], stroke: [Run]) -> List<Int> {
  var found = List<Int>()
  for i, mark in drawn {
    curve = spine.of(mark)
    is_hit = stroke.any(
      run => run.kind == mark.kind
        and run.spots.any(spot => spine.distance_to(curve, spot) <= mark.brush.half_width)
    )
    if is_hit { found.push(i) }
  }

  found
}
