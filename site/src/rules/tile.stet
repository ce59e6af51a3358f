// The two diamonds, and where one lies on the floor.
import ./grid { Level, Point, Turn, turned }

// `spread` is the angle at a diamond's anchor, in turns of 36 degrees. `id` names the kind in SVG.
pub table Kind | spread: Turn | id: Literal {
  thick        | 2            | "thick"
  thin         | 4            | "thin"
}

// A tile's first side leaves its anchor in the direction of `turn`. Tiles are only ever moved and
// turned, and never flipped over.
pub data Tile { kind: Kind, anchor: Point = Point {}, turn: Turn = 0 }

// The corners, clockwise from the anchor. The larger diamonds that tiles are cut from have higher
// levels.
pub fn Tile.corners(self, level: Level = 0) -> [Point; 4] {
  across = turned(@turn, @kind.spread)
  second = @anchor.step(@turn, level: level)
  [@anchor, second, second.step(across, level: level), @anchor.step(across, level: level)]
}
