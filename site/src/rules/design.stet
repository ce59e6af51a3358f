// All that a person has made.
import json { Json }
import ./creatures { Creature, Piece }
import ./marks { Mark }
import ./paint { Paint, Touch }

// Each mark is drawn hundreds of times, so a browser can't keep up with many more than this.
pub const most_marks = 48
pub const most_touches = 300

// There's one list of marks for the whole floor. No tile has any of its own, so two tiles of one
// kind can't come to differ.
pub type Design { pub readonly marks: List<Mark> = [], pub readonly touches: List<Touch> = [] }
  claim @marks.size <= most_marks and @touches.size <= most_touches
  // Color never goes on a mark that's been erased, or on the wrong kind of tile.
  claim every touch in @touches { is_among(touch.piece, @marks) }

pub Design is Json

fn is_among(piece: Piece, drawn: [Mark]) -> Bool {
  piece.mark < drawn.size and drawn[piece.mark].kind == piece.tile.kind
}

pub fn Design.new() -> Design { Design {} }

pub fn Design.of(drawn: [Mark]) -> Design {
  var design = Design {}
  _ = design.add(drawn)
  design
}

// Adds as many of the marks as there's room for, and returns whether that was all of them.
pub fn Design.add(edit self, more: [Mark]) -> Bool {
  claim result == (old @marks.size + more.size <= most_marks)
  claim @marks == old @marks + more[..min(more.size, most_marks - old @marks.size)]

  room = most_marks - @marks.size
  @marks.extend(more[..min(more.size, room)])
  more.size <= room
}

pub fn Design.erase(edit self, index: Int) {
  require 0 <= index < @marks.size
  claim @marks == old @marks[..index] + old @marks[index + 1..]

  var kept = List<Touch>()
  for i, touch in @touches {
    invariant kept.size <= i

    if touch.piece.mark < index { kept.push(touch) }
    if touch.piece.mark > index {
      kept.push(Touch { ..touch, piece: Piece { ..touch.piece, mark: touch.piece.mark - 1 } })
    }
  }

  @touches = kept
  @marks.remove(index)
}

// The color that a creature has been given. If it has had several, the latest is on top.
pub fn Design.paint_on(self, creature: Creature) -> Paint? {
  @touches.last_where(touch => creature.pieces.has(touch.piece))?.paint
}

pub fn Design.wash(edit self, creature: Creature) {
  claim @marks == old @marks
  claim @touches == (old @touches).filter(touch => not creature.pieces.has(touch.piece))

  @touches.retain(touch => not creature.pieces.has(touch.piece))
}

// Returns false if there's no room for another touch, or no such piece.
pub fn Design.color(edit self, touch: Touch) -> Bool {
  claim @marks == old @marks
  claim result == (old @touches.size < most_touches and is_among(touch.piece, @marks))
  claim @touches == old @touches + (if result { [touch] } else { [] })

  if @touches.size >= most_touches or not is_among(touch.piece, @marks) { return false }
  @touches.push(touch)
  true
}

// Colors a creature, or washes it if that's its color already. Returns false if there's no room.
pub fn Design.touch(edit self, touch: Touch, creature: Creature) -> Bool {
  is_washing = @paint_on(creature) == touch.paint
  @wash(creature)
  is_washing or @color(touch)
}
