// The mark that's been chosen with Reshape, and its highlight and handles.
import ./aiming { Surface }
import ./drawing
import ./picture/paths
import ./rules/creatures { Piece }
import ./rules/marks { Mark, Side }
import ./rules/reshaping { Change }
import ./rules/spine
import ./rules/tile { Tile }

// `index` is the mark's position in the design, and `tile` is where on the floor it was touched.
pub data Choice { index: Size, mark: Mark, tile: Tile? }

pub var chosen: Choice? = none

// A handle is this many pixels in radius, at any zoom.
pub const handle_radius = 9.0

// A mark that's touched on its large tile keeps the place that it had on the floor.
pub fn choose(piece: Piece, surface: Surface) {
  earlier = if @chosen?.index == piece.mark { @chosen?.tile } else { none }
  @chosen = Choice {
    index: piece.mark,
    mark: drawing.drawn[piece.mark],
    tile: if surface == :floor { piece.tile } else { earlier },
  }
}

pub fn let_go() { @chosen = none }

pub fn reshape(change: Change) {
  if @chosen is some(choice) { drawing.reshape(choice.index, change) }
}

// Finds the mark again once the design has changed. Reshaping keeps a mark's position, and every
// other change keeps its value, unless it leaves the design.
pub fn find_again(was_reshaped: Bool) {
  Choice { index, mark, tile } = copy (@chosen else return)
  is_in_place = was_reshaped or drawing.drawn.get(index) == mark
  found = (if is_in_place { some(index) } else { drawing.drawn.find(mark) }) else return let_go()
  @chosen = Choice { index: found, mark: drawing.drawn[found], tile }
}

// This is in the tile's own coordinates.
pub view Highlight(mark: Mark) {
  curve = paths.line(spine.of(mark))

  <g class="highlight">
    <path class="glow" d={curve} stroke-width={2.0 * mark.brush.half_width + 70.0}/>
    <path class="spine" d={curve}/>
    for side in Side.all {
      dot = "M{paths.pair(mark.end(side).spot())}h0"
      <g class="handle">
        <path d={dot} stroke-width={2.0 * handle_radius}/>
        <path d={dot} stroke-width={2.0 * handle_radius - 6.0}/>
      </g>
    }
  </g>
}
