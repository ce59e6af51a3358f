// Lists the pieces that are on some tiles, in the order that they're drawn.
import ./creatures { Piece }
import ./marks { Mark }
import ./paint { Colors, Paint }
import ./tile { Tile }

pub data Painted { key piece: Piece, paint: Paint }

spec fn is_on(drawn: [Mark], tiles: [Tile], piece: Piece) -> Bool {
  tiles.has(piece.tile) and drawn.get(piece.mark)?.kind == piece.tile.kind
}

pub fn pieces_on(drawn: [Mark], tiles: [Tile]) -> List<Piece> {
  claim every piece: Piece { result.has(piece) == is_on(drawn, tiles, piece) }

  var found = List<Piece>()
  for tile in tiles {
    for i, mark in drawn {
      if mark.kind == tile.kind { found.push(Piece { tile, mark: i }) }
    }
  }

  found
}

// The pieces to paint, in the floor's own order, so that the same one is on top from every view.
pub fn in_order(drawn: [Mark], tiles: [Tile], colors: Colors) -> List<Painted> {
  claim every one: Painted {
    result.has(one) == (is_on(drawn, tiles, one.piece) and colors.get(one.piece) == one.paint)
  }

  pieces_on(drawn, tiles).filter_map(piece => Painted { piece, paint: try colors.get(piece) })
}
