// Changing a mark that's already drawn: dragging its body or an end, inking it, or turning it
// round.
import ./bending
import ./edges
import ./marks { End, Gate, Ink, Mark, Side }
import ./plane { Vec }
import ./runs
import ./sliding { are_joined }
import ./spine
import ./stroke { Pen }

part reshaping/meaning

pub type Grip = body | end(Side)

// The pointer went from one spot to another, in the tile's own coordinates. `fingertip` is how wide
// a finger is there.
pub data Drag { grip: Grip, from: Vec, to: Vec, fingertip: Int }

pub type Change = drag(Drag) | ink(Ink) | turn_round

// A mark has to reach this far from an end to be seen and grabbed. A head or a tail needs more.
const smallest = 120.0
const smallest_with_tip = 200.0

// The part of a mark that a press takes hold of. However small it is, its middle is body.
pub fn grip_at(mark: Mark, spot: Vec, radius: F64) -> Grip {
  curve = spine.of(mark)
  on_curve = curve[spine.place_nearest(curve, spot)]
  [to_start, to_finish] = [mark.start.spot(), mark.finish.spot()].map(
    end => min((end - spot).length(), (end - on_curve).length())
  ) else panic("it has two ends")
  if min(to_start, to_finish) > min(radius, 0.3 * size_of(mark)) { return :body }
  :end(if to_start < to_finish { :start } else { :finish })
}

pub fn reshaped(drawn: [Mark], index: Int, change: Change) -> List<Mark> {
  require 0 <= index < drawn.size
  claim keeps_order(drawn, result)

  // No two ends that were joined at an edge are parted.
  claim keeps_joins(drawn, result, if change == :turn_round { index } else { none })

  claim match change {
    :drag(drag) => moves_no_other(drawn, result, index, drag.grip)
    :ink(ink) => changes_one(drawn, result, index) and result[index] == Mark { ..drawn[index], ink }
    :turn_round => changes_one(drawn, result, index) and is_reversal(drawn[index], result[index])
  }

  // What's kept of a drag is just what `dragged` makes of it, or of a shorter one.
  claim if change is :drag(drag) {
    result == drawn or any to: Vec { dragged(drawn, index, Drag { ..drag, to }) == result }
  }

  mark = drawn[index]
  match change {
    :drag(drag) => dragged(drawn, index, stopped_short(drawn, index, drag) else return drawn)
    :ink(ink) => with_mark(drawn, index, Mark { ..mark, ink })
    :turn_round => with_mark(drawn, index, Mark {
      ..mark,
      start: mark.finish,
      bends: mark.bends.reversed(),
      finish: mark.start,
    })
  }
}

fn with_mark(take drawn: List<Mark>, index: Int, mark: Mark) -> List<Mark> {
  drawn[index] = mark
  drawn
}

// An end moves as far as the pointer has, so it doesn't jump if it was grabbed a little to one
// side.
fn dragged(drawn: [Mark], index: Int, drag: Drag) -> List<Mark> {
  require 0 <= index < drawn.size
  claim keeps_order(drawn, result) and keeps_joins(drawn, result, none)
  claim moves_no_other(drawn, result, index, drag.grip)
  claim if drag.grip is :end(side) { goes_where_due(drawn, result, index, side, drag) }

  (mark, shift) = (drawn[index], drag.to - drag.from)
  :end(side) = drag.grip else return with_mark(drawn, index, bending.pulled(mark, drag.from, shift))

  aimed = mark.end(side).spot() + shift
  others = other_ends(drawn, index, side)
  if mark.end(side) is :at_gate(held) and others.any(other => are_joined(held, other)) {
    return sliding.slid(drawn, held, runs.gate_nearest(held.edge, aimed).along, drag.fingertip)
  }

  landed = Pen.of(mark.brush, mark.ink, drag.fingertip).land(mark.kind, aimed, others)
  end: End = if landed is some(gate) { :at_gate(gate) } else { :inside(plane.rounded(aimed)) }
  (start, finish) = if side == :start { (end, mark.finish) } else { (mark.start, end) }
  with_mark(drawn, index, bending.with_ends(mark, start, finish))
}

// All the ends on edges but one. The mark's own other end is among them.
fn other_ends(drawn: [Mark], index: Int, side: Side) -> List<Gate> {
  require 0 <= index < drawn.size
  claim every gate: Gate { result.has(gate) == is_other_end(drawn, index, side, gate) }

  var found = List<Gate>()
  for i, mark in drawn {
    if (i != index or side != :start) and mark.start is :at_gate(gate) { found.push(gate) }
    if (i != index or side != :finish) and mark.finish is :at_gate(gate) { found.push(gate) }
  }

  found
}

// As much of a drag as leaves no mark too small, or none if it can't go anywhere.
fn stopped_short(drawn: [Mark], index: Int, drag: Drag) -> Drag? {
  claim if result is some(shorter) { identical(shorter, Drag { ..drag, to: shorter.to }) }

  if drag.to == drag.from { return none }
  if has_room(drawn, dragged(drawn, index, drag)) { return drag }

  var best: Drag? = none, (near, far) = (drag.from, drag.to)
  while (far - near).length() > 2.0 {
    shorter = Drag { ..drag, to: near.mix(far, 0.5) }
    if has_room(drawn, dragged(drawn, index, shorter)) {
      (best, near) = (shorter, shorter.to)
    } else {
      far = shorter.to
    }
  }

  best
}

// A mark that was drawn too small can still be reshaped, so long as it doesn't shrink.
fn has_room(before: [Mark], after: [Mark]) -> Bool {
  for i, mark in after {
    if mark == before[i] { continue }
    has_tip = mark.brush == :lizard and mark.gates().size < 2
    least = if has_tip { smallest_with_tip } else { smallest }
    if size_of(mark) < min(least, size_of(before[i])) { return false }
  }

  true
}

// The farthest that a mark gets from either of its ends.
fn size_of(mark: Mark) -> F64 {
  (start, finish) = (mark.start.spot(), mark.finish.spot())
  var most = 0.0
  for spot in spine.of(mark) {
    most = max(most, max((spot - start).length(), (spot - finish).length()))
  }

  most
}
