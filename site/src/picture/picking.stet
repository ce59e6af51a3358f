// Finding the marks that are under the pointer.
import ../rules/creatures { Piece }
import ../rules/floor
import ../rules/grid { Area }
import ../rules/marks { Mark }
import ../rules/paint { Colors }
import ../rules/plane { Vec }
import ../rules/silhouette { Silhouette }
import ../rules/tile { Tile }
import ../rules/pieces { pieces_on }

// The piece on these tiles that's nearest to a spot, if one is within reach. Where the spot is on
// several, it's the one on top. Those that have a color are drawn over all the others.
pub fn piece_near(drawn: [Mark], tiles: [Tile], colors: Colors, spot: Vec, reach: F64) -> Piece? {
  pieces = pieces_on(drawn, tiles)
  silhouettes = drawn.map(Silhouette.with_legs)
  var found: Piece? = none, nearest = reach
  for piece in pieces + pieces.filter(piece => colors.has(piece)) {
    gap = silhouettes[piece.mark].distance_to(plane.to_tile(piece.tile, spot))
    if gap <= nearest { (found, nearest) = (piece, gap) }
  }

  found
}

pub fn piece_on_floor(drawn: [Mark], colors: Colors, spot: Vec, reach: F64) -> Piece? {
  piece_near(drawn, floor.tiles_over(Area.around(plane.rounded(spot), 0)), colors, spot, reach)
}

// The marks that a straight step passes over on these tiles, even where they stick out.
pub fn marks_under(silhouettes: [Silhouette], tiles: [Tile], from: Vec, to: Vec) -> List<Mark> {
  var passed = List<Int>()
  for tile in tiles {
    (start, finish) = (plane.to_tile(tile, from), plane.to_tile(tile, to))
    for i, one in silhouettes {
      if one.mark.kind == tile.kind and not passed.has(i) and one.is_passed(start, finish) {
        passed.push(i)
      }
    }
  }

  passed.map(i => silhouettes[i].mark)
}

pub fn marks_on_floor(silhouettes: [Silhouette], from: Vec, to: Vec) -> List<Mark> {
  // A long step is looked along a side at a time, so that only the tiles by it are tried.
  count = ((to - from).length() / F64(grid.side)).ceil().to_int_clamped(low: 1)
  var tiles = Set<Tile>()
  for part in 0..count {
    middle = plane.rounded(from.mix(to, (F64(part) + 0.5) / F64(count)))
    for tile in floor.tiles_over(Area.around(middle, grid.side / 2)) { tiles.add(tile) }
  }

  marks_under(silhouettes, tiles.keys(), from, to)
}
