import ./floor
import ./grid { Point }
import ./patterns { Pattern }

fn colors_in(drawn: [Mark], area: Area) -> Map<Piece, Paint> {
  var found = Map<Piece, Paint>()
  for coat in by_length(drawn, Joints.of(drawn), floor.tiles_over(area), area) {
    for piece in coat.pieces { found[piece] = coat.paint }
  }

  found
}

test "a creature's color by length is the same all along it, and from any view" (pattern: Pattern) {
  drawn = patterns.marks_of(pattern)
  joints = Joints.of(drawn)
  wide = colors_in(drawn, Area.around(Point {}, 14_000))
  for piece, color in colors_in(drawn, Area.around(Point { x: 6000, y: -3000 }, 2000)) {
    expect wide[piece] == color and joints.joined_to(piece).all(next => wide[next] == color)
  }
}

test "an endless ribbon is still colored 500 tiles from where it was touched" {
  drawn = patterns.marks_of(:ribbons)
  joints = Joints.of(drawn)
  start = Piece { tile: Tile { kind: :thick }, mark: 0 }
  known = around(joints, start)
  far = known.pieces.keys().first_where(piece => piece.tile.anchor.y > 500_000)
    else panic("it's too short")
  shown = showing(joints, start, known, Area.around(far.tile.anchor, 5000))
  expect shown.has(far) and joints.joined_to(far).all(next => shown.has(next))
}
