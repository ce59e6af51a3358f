// All that a person has made.
import ./marks { Mark }

// Each mark is drawn hundreds of times, so a browser can't keep up with many more than this.
pub const most_marks = 48

// There's one list of marks for the whole floor. No tile has any of its own, so two tiles of one
// kind can't come to differ.
pub type Design { pub readonly marks: List<Mark> = [] }
  claim @marks.size <= most_marks

pub fn Design.new() -> Design { Design {} }

pub fn Design.of(drawn: [Mark]) -> Design {
  var design = Design {}
  _ = design.add(drawn)
  design
}

// Adds as many of the marks as there's room for, and returns whether that was all of them.
pub fn Design.add(edit self, more: [Mark]) -> Bool {
  claim result == (old @marks.size + more.size <= most_marks)
  claim @marks == old @marks + more[..min(more.size, most_marks - old @marks.size)]

  room = most_marks - @marks.size
  @marks.extend(more[..min(more.size, room)])
  more.size <= room
}

pub fn Design.erase(edit self, index: Int) {
  require 0 <= index < @marks.size
  claim @marks == old @marks[..index] + old @marks[index + 1..]

  @marks.remove(index)
}
