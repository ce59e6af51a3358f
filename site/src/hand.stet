// The tool that's in the person's hand, and the stroke that they're making with it.
import ./choosing
import ./coats
import ./drawing
import ./picture/picking
import ./remarks
import ./rules/anatomy
import ./rules/creatures { Piece }
import ./rules/design
import ./rules/marks { Brush, Ink, Mark }
import ./rules/paint { Colors, Paint }
import ./rules/plane { Vec }
import ./rules/reshaping { Drag, Grip }
import ./rules/stroke { Pen }
import ./rules/tile { Kind, Tile }

pub table Tool | label: Str | key: Str | brush: Brush? | hint: Str {
  lizard       | "Lizard"   | "z"      | :lizard       | "Drag from tail to head to draw a lizard. Touch one to color it."
  line         | "Line"     | "l"      | :line         | "Drag anywhere to draw a line. Touch one to color it."
  color        | "Color"    | "c"      | none          | "Touch a line to color its whole shape. Touch it again to wash it."
  erase        | "Erase"    | "e"      | none          | "Touch a mark or rub over it, and it leaves every tile."
  move         | "Move"     | "m"      | none          | "Drag to cross the floor. Scroll or pinch to zoom."
  reshape      | "Reshape"  | "r"      | none          | "Touch a mark to choose it. Drag its body to bend it, or an end to move that."
}

// On the floor, spots are in its coordinates. On one of the two large tiles, they're in the tile's.
pub type Surface = floor | lone_tile(Kind)

type Stroke = drawing(Pen) | rubbing(List<Mark>) | reshaping(Hold?)

// What Reshape has taken hold of. A press on bare ground has nothing.
data Hold { piece: Piece, grip: Grip, fingertip: Int }

data Sketch { surface: Surface, path: List<Vec>, stroke: Stroke }

pub var tool = Tool.lizard
pub var ink = Ink.bone
pub var pot = Paint.coral

var sketch: Sketch? = none

// The marks that the stroke would make if it ended now.
live draft = if @sketch is some(sketch) and sketch.stroke is :drawing(pen) {
  match sketch.surface {
    :floor => stroke.on_floor(sketch.path, pen, drawing.drawn)
    :lone_tile(kind) => stroke.on_lone_tile(kind, sketch.path, pen, drawing.drawn)
  }
} else {
  List<Mark>()
}

// Those of them that there's room for.
pub live draft_shown = @draft[..min(@draft.size, design.most_marks - drawing.drawn.size)].list()

// The marks that it would erase.
pub live rubbed = if @sketch?.stroke is some(:rubbing(found)) { found } else { List<Mark>() }

// The position of the mark that Reshape is dragging, and the drag so far.
live dragging: (Size, Drag)? = if @sketch is some(sketch)
    and sketch.stroke is :reshaping(some(hold)) {
  (
    hold.piece.mark,
    Drag {
      grip: hold.grip,
      from: plane.to_tile(hold.piece.tile, sketch.path[0]),
      to: plane.to_tile(hold.piece.tile, sketch.path[sketch.path.size - 1]),
      fingertip: hold.fingertip,
    },
  )
} else {
  none
}

// The marks as they would be if that drag ended now. The design and its colors wait until it does.
pub live marks_shown = if @dragging is some((index, drag)) {
  reshaping.reshaped(drawing.drawn, index, :drag(drag))
} else {
  drawing.drawn
}

live is_reshaping = @sketch?.stroke is some(:reshaping(_))
pub live has_missed = @sketch?.stroke is some(:reshaping(none))

pub fn pick(chosen: Tool) {
  @tool = chosen
  if chosen != :reshape {
    drop_drag()
    choosing.let_go()
  }

  remarks.dismiss()
}

pub live makes_strokes = @tool is not :color | :move

// The ink goes on the chosen mark if there is one, and otherwise on the pen.
pub fn dip(chosen: Ink) {
  if choosing.chosen is none { @ink = chosen } else { choosing.reshape(:ink(chosen)) }
}

pub fn load(chosen: Paint) {
  @pot = chosen
  if @tool is :erase | :reshape { pick(:color) }
}

// How far the pen is pulled, which is about a fingertip at this many pixels for each unit.
fn reach_at(scale: F64) -> Int { (18.0 / scale).to_int_clamped(low: 50, high: 160) }

fn pen_at(scale: F64) -> Pen { Pen.of(@tool.brush else :lizard, @ink, reach_at(scale)) }

pub fn begin(surface: Surface, spot: Vec, scale: F64) {
  made: Stroke = match @tool {
    :erase => :rubbing([])
    :reshape => :reshaping(hold_at(surface, spot, scale))
    else => :drawing(pen_at(scale))
  }

  @sketch = Sketch { surface, path: [spot], stroke: made }
}

fn hold_at(surface: Surface, spot: Vec, scale: F64) -> Hold? {
  piece = try piece_under(surface, spot, scale)
  fingertip = reach_at(scale)
  radius = max(F64(fingertip), choosing.handle_radius / scale)
  grip = reshaping.grip_at(drawing.drawn[piece.mark], plane.to_tile(piece.tile, spot), radius)
  Hold { piece, grip, fingertip }
}

pub fn is_sketching_on(surface: Surface) -> Bool { @sketch?.surface == surface }

pub fn extend(spot: Vec) {
  passed = rubbed_on_way_to(spot)
  if edit @sketch is some(sketch) {
    sketch.path.push(spot)
    if edit sketch.stroke is :rubbing(found) {
      for mark in passed { found.push_unique(mark) }
    }
  }

  if @sketch is some(sketch) and sketch.stroke is :reshaping(some(hold)) {
    choose(sketch.surface, hold.piece)
  }
}

// These are kept from one move of a rub to the next.
live bodies = drawing.drawn.map(anatomy.body_of)

fn rubbed_on_way_to(spot: Vec) -> List<Mark> {
  rub = @sketch else return []
  if rub.stroke is not :rubbing(_) { return [] }
  (drawn, last) = (drawing.drawn, rub.path[rub.path.size - 1])
  found = match rub.surface {
    :floor => picking.marks_on_floor(drawn, @bodies, last, spot)
    :lone_tile(kind) => picking.marks_under(drawn, @bodies, [Tile { kind }], last, spot)
  }

  found.map(i => drawn[i])
}

pub fn finish() {
  (made, unwanted, dragged) = (copy @draft, copy @rubbed, copy @dragging)
  abandon()
  drawing.add(made)
  drawing.erase(unwanted)
  if dragged is some((index, drag)) { drawing.reshape(index, :drag(drag)) }
}

pub fn abandon() { @sketch = none }

// A stroke or a rub can go on after the design has changed under it, but a drag can't.
pub fn drop_drag() {
  if @is_reshaping { abandon() }
}

// The pointer that began a drag, for as long as it's down.
var first_pointer: Int? = none

// A second finger drops a drag wherever on the page it lands, and can't make one of its own. The
// page calls this after the floor or a large tile has heard the press.
pub fn notice_press(pointer: Int) {
  if @first_pointer is some(first) and first != pointer { return drop_drag() }
  @first_pointer = if @is_reshaping { pointer } else { none }
}

pub fn notice_lift(pointer: Int) {
  if @first_pointer == pointer { @first_pointer = none }
}

// A touch erases a mark with the eraser, and chooses it with Reshape. With any other tool it colors
// the mark's creature, which a tile by itself doesn't have.
pub fn touch(surface: Surface, spot: Vec, scale: F64) {
  piece = piece_under(surface, spot, scale) else return choosing.let_go()
  match @tool {
    :erase => drawing.erase([drawing.drawn[piece.mark]])
    :reshape => choose(surface, piece)
    else => if surface == :floor { coats.touch(piece, @pot) }
  }
}

fn choose(surface: Surface, piece: Piece) {
  choosing.choose(piece.mark, if surface == :floor { piece.tile } else { none })
}

fn piece_under(surface: Surface, spot: Vec, scale: F64) -> Piece? {
  if piece_by_handle(surface, spot, scale) is some(piece) { return piece }
  reach = F64(reach_at(scale))
  match surface {
    :floor => picking.piece_on_floor(drawing.drawn, coats.shown, spot, reach)
    :lone_tile(kind) => picking.piece_near(drawing.drawn, [Tile { kind }], Colors(), spot, reach)
  }
}

// The chosen mark's handles are drawn over everything else.
fn piece_by_handle(surface: Surface, spot: Vec, scale: F64) -> Piece? {
  choice = try choosing.chosen
  tile = match surface {
    :floor => try choice.tile
    :lone_tile(kind) => Tile { kind }
  }

  is_hit = tile.kind == choice.mark.kind
    and [choice.mark.start, choice.mark.finish].any(
      end => (plane.to_floor(tile, end.spot()) - spot).length() * scale <= choosing.handle_radius
    )
  if is_hit { Piece { tile, mark: choice.index } } else { none }
}
