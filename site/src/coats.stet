// The paint on the floor's creatures.
import storage
import widgets/toasts
import ./drawing
import ./picture/paths
import ./remarks
import ./rules/creatures { Piece }
import ./rules/describe
import ./rules/paint { Colors, Paint, Touch }
import ./viewport

// Whether the creatures that haven't been touched are colored by their length.
pub live colors_all = @saved_choice.value
live saved_choice = storage.slot("colors_all", false, shows_notice: false)

// These are the steps of rules/touching.stet, whose claims cover the page while the two agree.
live traced = paint.trace_all(drawing.joints, drawing.current.touches)
live by_touch = paint.by_touch(drawing.joints, @traced, viewport.sheet)

pub live shown = colors_shown()
pub live painted = paint.in_order(drawing.drawn, viewport.tiles, @shown)

fn colors_shown() -> Colors {
  var colors = copy @by_touch
  if @colors_all {
    paint.fill_by_length(drawing.drawn, drawing.joints, viewport.tiles, viewport.sheet, edit colors)
  }

  colors
}

pub fn set_colors_all(is_on: Bool) { @saved_choice.set(is_on) }

// Colors a piece's shape, or washes it if the piece shows that color from an earlier touch.
pub fn touch(piece: Piece, chosen: Paint) {
  shape = paint.shape_in(drawing.joints, @traced, viewport.sheet, piece)
  var next = copy drawing.current
  if not next.touch(Touch { piece, paint: chosen }, shape, @by_touch) {
    toasts.show("The floor can't hold more colors. Wash a creature first.", kind: :warning)
  }

  drawing.change_to(next)
  remarks.say(describe.creature(shape.nearby, drawing.drawn, drawing.joints))
}

pub view Coats() {
  <defs>
    for pot in Paint.all { <PaintedMarks pot={pot}/> }
  </defs>
  <g class="coats">
    for one in @painted {
      <path
        class="{one.paint.name}"
        d="M0 0h1"
        marker-start="url(#paint-{Int(one.paint)}-{one.piece.mark})"
        transform={paths.placement(one.piece.tile, viewport.origin)}
      />
    }
  </g>
}

// Each mark once more, in one color of paint.
view PaintedMarks(pot: Paint) {
  for i in 0..drawing.drawn.size {
    <marker id="paint-{Int(pot)}-{i}" markerUnits="userSpaceOnUse" overflow="visible">
      <use href="#marks-{i}" color={pot.color}/>
    </marker>
  }
}
