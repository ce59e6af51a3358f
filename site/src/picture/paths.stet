// The text of SVG paths and transforms.
import ../rules/grid { Area, Point }
import ../rules/plane { Vec }
import ../rules/tile { Tile }

pub fn pair(spot: Vec) -> Text {
  point = plane.rounded(spot)
  "{point.x} {point.y}"
}

pub fn line(spots: [Vec]) -> Text { "M" + spots.map(pair).join("L") }

pub fn polygon(spots: [Vec]) -> Text { line(spots) + "Z" }

pub fn outline(tile: Tile, origin: Point = Point {}, level: grid.Level = 0) -> Text {
  polygon(tile.corners(level: level).map(corner => plane.of(corner) - plane.of(origin)))
}

// Takes a tile's own coordinates to its place in a picture.
pub fn placement(tile: Tile, origin: Point) -> Text {
  "translate({tile.anchor.x - origin.x} {tile.anchor.y - origin.y}) rotate({plane.degrees(tile)})"
}

pub fn view_box(area: Area, origin: Point) -> Text {
  "{area.left - origin.x} {area.top - origin.y} {area.right - area.left} {area.bottom - area.top}"
}

pub fn dot(center: Vec, radius: F64) -> Text {
  r = radius.round().to_int_clamped()
  "M{pair(center)}m{-r} 0a{r} {r} 0 1 0 {2 * r} 0a{r} {r} 0 1 0 {-2 * r} 0"
}
