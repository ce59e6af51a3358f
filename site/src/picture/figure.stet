// The picture of a mark, in its tile's own coordinates.
import ../rules/marks { Brush, Mark }
import ../rules/spine
import ./layer { Layer, rim, skin }
import ./lizard
import ./paths

const line_width = (2.0 * Brush.line.half_width).to_int_clamped()

// A line's rim stops this many points short of each end, or it would cut into whatever's joined
// there.
const bare_points = 4

pub fn layers(mark: Mark) -> List<Layer> {
  match mark.brush {
    :lizard => lizard.layers(mark)
    :line => line_layers(mark)
  }
}

fn line_layers(mark: Mark) -> List<Layer> {
  curve = spine.of(mark)
  line = Layer { path: paths.line(curve), stroke: skin, width: line_width }
  if curve.size < 2 * bare_points + 2 { return [line] }
  [
    Layer {
      path: paths.line(curve[bare_points..curve.size - bare_points]),
      stroke: rim,
      width: line_width + 24,
    },
    line,
  ]
}
