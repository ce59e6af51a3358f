// All that a person has made.
import json { Json }
import ./creatures { Piece }
import ./marks { Mark }
import ./paint { Colors, Paint, Shape, Touch }
import ./reshaping { Change }
import ./tile { Tile }

// Each mark is drawn hundreds of times, so a browser can't keep up with many more than this.
pub const most_marks = 48
pub const most_touches = 300

// There's one list of marks for the whole floor. No tile has any of its own, so two tiles of one
// kind can't come to differ.
pub type Design { pub readonly marks: List<Mark> = [], pub readonly touches: List<Touch> = [] }
  claim @marks.size <= most_marks and @touches.size <= most_touches
  // Color never goes on a mark that's been erased, or on the wrong kind of tile.
  claim every touch in @touches { is_among(touch.piece, @marks) }

pub Design is Json

fn is_among(piece: Piece, drawn: [Mark]) -> Bool {
  piece.mark < drawn.size and drawn[piece.mark].kind == piece.tile.kind
}

pub fn Design.new() -> Design { Design {} }

pub fn Design.of(drawn: [Mark]) -> Design {
  var design = Design {}
  _ = design.add(drawn)
  design
}

// Adds as many of the marks as there's room for, and returns whether that was all of them.
pub fn Design.add(edit self, more: [Mark]) -> Bool {
  claim result == (old @marks.size + more.size <= most_marks)
  claim @marks == old @marks + more[..min(more.size, most_marks - old @marks.size)]
  claim @touches == old @touches

  room = most_marks - @marks.size
  @marks.extend(more[..min(more.size, room)])
  more.size <= room
}

// What a touch means, whichever position its mark has in the list.
spec fn meaning(touch: Touch, drawn: [Mark]) -> (Tile, Mark?, Paint) {
  (touch.piece.tile, drawn.get(touch.piece.mark), touch.paint)
}

pub fn Design.erase(edit self, index: Int) {
  require 0 <= index < @marks.size
  claim @marks == old @marks[..index] + old @marks[index + 1..]

  // The touches on the erased mark go, and the others keep their order.
  spec spared = (old @touches).filter(touch => touch.piece.mark != index)
  claim @touches.size == spared.size
  claim every i, touch in spared {
    @touches[i].piece.mark == touch.piece.mark - (if touch.piece.mark > index { 1 } else { 0 })
  }

  // No color jumps to another tile or another mark.
  claim every i, touch in spared { meaning(@touches[i], @marks) == meaning(touch, old @marks) }

  var kept = List<Touch>()
  for i, touch in @touches {
    spec done = @touches[..i].filter(other => other.piece.mark != index)

    invariant kept.size == done.size and kept.size <= i
    invariant every j, other in done {
      kept[j].piece.tile == other.piece.tile
        and kept[j].paint == other.paint
        and kept[j].piece.mark == other.piece.mark - (if other.piece.mark > index { 1 } else { 0 })
    }

    if touch.piece.mark < index { kept.push(touch) }
    if touch.piece.mark > index {
      kept.push(Touch { ..touch, piece: Piece { ..touch.piece, mark: touch.piece.mark - 1 } })
    }
  }

  @touches = kept
  @marks.remove(index)
}

pub fn Design.reshape(edit self, index: Int, change: Change) {
  require 0 <= index < @marks.size
  claim @marks == reshaping.reshaped(old @marks, index, change)
  claim @touches == old @touches

  @marks = reshaping.reshaped(@marks, index, change)
}

pub spec fn outside(pieces: Set<Piece>, touches: [Touch]) -> [Touch] {
  touches.filter(touch => not pieces.has(touch.piece))
}

proof fn outside_both(few: Set<Piece>, many: Set<Piece>, touches: [Touch]) {
  require many.has_all(few)
  claim outside(many, outside(few, touches)) == outside(many, touches)

  if touches.size > 0 { outside_both(few, many, touches[1..]) }
}

fn Design.wash(edit self, pieces: Set<Piece>) {
  claim @marks == old @marks
  claim @touches == (old @touches).filter(touch => not pieces.has(touch.piece))

  @touches.retain(touch => not pieces.has(touch.piece))
}

fn Design.repaint(edit self, pieces: Set<Piece>, chosen: Paint) {
  claim @marks == old @marks and @touches.size == old @touches.size
  claim every i, touch in old @touches {
    @touches[i].piece == touch.piece
      and @touches[i].paint == if pieces.has(touch.piece) { chosen } else { touch.paint }
  }

  claim outside(pieces, @touches) == outside(pieces, old @touches)

  var repainted = List<Touch>()
  for i, touch in @touches {
    invariant repainted.size == i and outside(pieces, repainted) == outside(pieces, @touches[..i])

    repainted.push(if pieces.has(touch.piece) { Touch { ..touch, paint: chosen } } else { touch })
  }

  @touches = repainted
}

// Returns false if there's no room for another touch, or no such piece.
pub fn Design.color(edit self, touch: Touch) -> Bool {
  claim @marks == old @marks
  claim result == (old @touches.size < most_touches and is_among(touch.piece, @marks))
  claim @touches == old @touches + (if result { [touch] } else { [] })

  if @touches.size >= most_touches or not is_among(touch.piece, @marks) { return false }
  @touches.push(touch)
  true
}

// Colors a shape, or washes it if `shown` has that color on the touched piece. Returns false if
// there's no room.
pub fn Design.touch(edit self, touch: Touch, shape: Shape, shown: Colors) -> Bool {
  require shape.all.has(touch.piece)
  claim @marks == old @marks
  claim if shown.get(touch.piece) == touch.paint {
    every left in @touches { not shape.all.has(left.piece) }
  } else {
    every left in @touches { not shape.all.has(left.piece) or left.paint == touch.paint }
  }

  claim if result and shown.get(touch.piece) != touch.paint { @touches.last() == touch }

  // Only a full design refuses a touch, and then only on a shape that has none to give up.
  claim if is_among(touch.piece, @marks) {
    result
      == (shown.get(touch.piece) == touch.paint
        or old @touches.size < most_touches
        or any earlier in old @touches { shape.all.has(earlier.piece) })
  }

  claim if is_among(touch.piece, @marks) and not result { @touches == old @touches }

  // No other shape gains a touch, loses one or has one changed.
  claim outside(shape.all, @touches) == outside(shape.all, old @touches)

  if shown.get(touch.piece) == touch.paint {
    @wash(shape.all)
    return true
  }

  // The shape's farther touches may color parts of it that this one won't reach. So they stay, in
  // the new color, unless the design is full.
  replaced = if @touches.size < most_touches { shape.nearby.pieces } else { shape.all }
  proof outside_both(replaced, shape.all, @touches)
  @wash(replaced)
  @repaint(shape.all, touch.paint)
  @color(touch)
}
