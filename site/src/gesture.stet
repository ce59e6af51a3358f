// What the tool does as a pointer moves: a stroke draws, a rub erases and a drag reshapes.
import ./aiming { Aim, Surface }
import ./choosing
import ./drawing
import ./hand
import ./picture/picking
import ./rules/creatures { Piece }
import ./rules/marks { Mark }
import ./rules/plane { Vec }
import ./rules/reshaping { Drag, Grip }
import ./rules/silhouette { Silhouette }
import ./rules/stroke { Pen }
import ./rules/tile { Tile }

pub type Gesture { pub readonly surface: Surface, path: List<Vec>, work: Work }

// A rub has the marks that it has passed over. A drag that began on bare ground holds nothing.
type Work = stroke(Pen) | rub(List<Mark>) | drag(Hold?)

data Hold { piece: Piece, grip: Grip, fingertip: Int }

// The gesture of the tool that's in hand. Color and Move have none.
pub fn Gesture.begin(aim: Aim) -> Gesture? {
  work: Work = match hand.tool {
    :lizard | :line => :stroke(Pen.of(try hand.tool.brush, hand.ink, aim.fingertip()))
    :erase => :rub([])
    :reshape => :drag(hold_at(aim))
    :color | :move => return none
  }

  Gesture { surface: aim.surface, path: [aim.spot], work }
}

fn hold_at(aim: Aim) -> Hold? {
  piece = try aim.piece()
  fingertip = aim.fingertip()
  radius = max(F64(fingertip), choosing.handle_radius / aim.scale)
  grip = reshaping.grip_at(drawing.drawn[piece.mark], plane.to_tile(piece.tile, aim.spot), radius)
  Hold { piece, grip, fingertip }
}

pub fn Gesture.is_drag(self) -> Bool { @work is :drag(_) }

pub fn Gesture.has_missed(self) -> Bool { @work is :drag(none) }

pub fn Gesture.extended(take self, spot: Vec) -> Gesture {
  if edit @work is :rub(found) {
    for mark in marks_passed(@surface, @path[@path.size - 1], spot) { found.push_unique(mark) }
  }

  if @work is :drag(some(hold)) { choosing.choose(hold.piece, @surface) }
  @path.push(spot)
  self
}

// These are kept from one move of a rub to the next.
live silhouettes = drawing.drawn.map(Silhouette.without_legs)

fn marks_passed(surface: Surface, from: Vec, to: Vec) -> List<Mark> {
  match surface {
    :floor => picking.marks_on_floor(@silhouettes, from, to)
    :lone_tile(kind) => picking.marks_under(@silhouettes, [Tile { kind }], from, to)
  }
}

// The marks that a stroke makes.
pub fn Gesture.draft(self) -> List<Mark> {
  :stroke(pen) = @work else return []
  match @surface {
    :floor => stroke.on_floor(@path, pen, drawing.drawn)
    :lone_tile(kind) => stroke.on_lone_tile(kind, @path, pen, drawing.drawn)
  }
}

// The marks that a rub erases.
pub fn Gesture.rubbed(self) -> List<Mark> {
  if @work is :rub(found) { found } else { [] }
}

// The position of the mark that a drag holds, and where it has been taken.
pub fn Gesture.dragged(self) -> (Size, Drag)? {
  :drag(some(hold)) = @work else return none
  from = plane.to_tile(hold.piece.tile, @path[0])
  to = plane.to_tile(hold.piece.tile, @path[@path.size - 1])
  (hold.piece.mark, Drag { grip: hold.grip, from, to, fingertip: hold.fingertip })
}
