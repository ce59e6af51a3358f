// The bare tiles. Each is shaded by the way that it faces, as glazed ones would be.
import ../rules/grid { Point }
import ../rules/tile { Kind, Tile }
import ./paths

pub const grout: Literal = "#07151a"
pub const grout_width = 16

pub table shades(kind: Kind) -> [Literal; 5] {
  :thick => ["#173a42", "#15363f", "#13323b", "#14343c", "#163840"]
  :thin  => ["#0d232d", "#0e2631", "#0f2833", "#0e252f", "#0c212b"]
}

// All the tiles of one shade, as a single path.
pub data Glaze { color: Literal, path: Text }

pub fn glazes(tiles: [Tile], origin: Point) -> List<Glaze> {
  var found = List<Glaze>()
  for kind in Kind.all {
    for facing, color in shades(kind) {
      alike = tiles.filter(tile => tile.kind == kind and tile.turn % 5 == facing)
      found.push(Glaze {
        color,
        path: alike.map(tile => paths.outline(tile, origin: origin)).join(""),
      })
    }
  }

  found
}
