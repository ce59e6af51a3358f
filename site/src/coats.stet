// The paint on the floor's creatures.
import storage
import widgets/toasts
import ./drawing
import ./picture/paths
import ./remarks
import ./rules/color_all
import ./rules/creatures { Piece }
import ./rules/describe
import ./rules/paint { Colors, Paint, Touch }
import ./rules/touching
import ./rules/trails { Trails }
import ./viewport
import ./rules/pieces

// Whether the creatures that haven't been touched are colored too.
pub live colors_all = @saved_choice.value
live saved_choice = storage.slot("colors_all", false, shows_notice: false)

var trails = Trails()
var by_touch = Colors()

// A live value couldn't keep the trails for next time. This runs before the page is drawn, so the
// colors are never behind the design or the view.
task follow_touches {
  run while viewport.is_measured
  restart on drawing.joints, drawing.current.touches, viewport.sheet

  @by_touch =
    touching.colors_in(drawing.joints, drawing.current.touches, viewport.sheet, edit @trails)
}

pub live shown = colors_shown()
pub live painted = pieces.in_order(drawing.drawn, viewport.tiles, @shown)

fn colors_shown() -> Colors {
  var colors = copy @by_touch
  if @colors_all {
    color_all.fill_the_rest(
      drawing.drawn,
      drawing.joints,
      viewport.tiles,
      viewport.sheet,
      edit colors,
    )
  }

  colors
}

pub fn set_colors_all(is_on: Bool) { @saved_choice.set(is_on) }

// Colors a piece's shape, or washes it if the piece shows that color from an earlier touch.
pub fn touch(piece: Piece, chosen: Paint) {
  var next = copy drawing.current
  if not touching.touch_in(
    edit next,
    drawing.joints,
    Touch { piece, paint: chosen },
    viewport.sheet,
    edit @trails,
  ) {
    toasts.show("The floor can't hold more colors. Wash a creature first.", kind: :warning)
  }

  drawing.change_to(next)
  remarks.say(describe.creature(paint.around(drawing.joints, piece), drawing.drawn, drawing.joints))
}

pub view Coats() {
  <defs>
    for paint in Paint.all { <PaintedMarks paint={paint}/> }
  </defs>
  <g class="coats">
    for one in @painted {
      <path
        class="{one.paint.name}"
        d="M0 0h1"
        marker-start="url(#paint-{Int(one.paint)}-{one.piece.mark})"
        transform={paths.placement(one.piece.tile, viewport.origin)}
      />
    }
  </g>
}

// Each mark once more, in one color of paint.
view PaintedMarks(paint: Paint) {
  for i in 0..drawing.drawn.size {
    <marker id="paint-{Int(paint)}-{i}" markerUnits="userSpaceOnUse" overflow="visible">
      <use href="#marks-{i}" color={paint.color}/>
    </marker>
  }
}
