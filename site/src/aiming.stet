// Where the pointer is, and which piece is under it.
import ./choosing
import ./coats
import ./drawing
import ./picture/picking
import ./rules/creatures { Piece }
import ./rules/paint { Colors }
import ./rules/plane { Vec }
import ./rules/tile { Kind, Tile }

// On the floor, spots are in its coordinates. On one of the two large tiles, they're in the tile's.
pub type Surface = floor | lone_tile(Kind)

// `scale` is in pixels for each unit of the surface.
pub data Aim { surface: Surface, spot: Vec, scale: F64 }

// About how wide a finger is there, which is how far a pen is pulled and a touch reaches.
pub fn Aim.fingertip(self) -> Int { (18.0 / @scale).to_int_clamped(low: 50, high: 160) }

// The chosen mark's handles are drawn over everything else, so they're tried first.
pub fn Aim.piece(self) -> Piece? {
  if @piece_by_handle() is some(piece) { return piece }
  reach = F64(@fingertip())
  match @surface {
    :floor => picking.piece_on_floor(drawing.drawn, coats.shown, @spot, reach)
    :lone_tile(kind) => picking.piece_near(drawing.drawn, [Tile { kind }], Colors(), @spot, reach)
  }
}

fn Aim.piece_by_handle(self) -> Piece? {
  choice = try choosing.chosen
  tile = match @surface {
    :floor => try choice.tile
    :lone_tile(kind) => Tile { kind }
  }

  is_hit = tile.kind == choice.mark.kind
    and [choice.mark.start, choice.mark.finish].any(
      end => (plane.to_floor(tile, end.spot()) - @spot).length() * @scale <= choosing.handle_radius
    )
  if is_hit { Piece { tile, mark: choice.index } } else { none }
}
