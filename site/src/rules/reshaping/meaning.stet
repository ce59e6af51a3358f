// What the claims about reshaping mean.
part of reshaping

spec fn keeps_order(before: [Mark], after: [Mark]) -> Bool {
  after.size == before.size
    and every i, mark in before { after[i].kind == mark.kind and after[i].brush == mark.brush }
}

spec fn changes_one(before: [Mark], after: [Mark], index: Int) -> Bool {
  after.size == before.size and every i, mark in before { i == index or after[i] == mark }
}

spec fn is_reversal(mark: Mark, turned: Mark) -> Bool {
  (turned.start, turned.finish, turned.ink) == (mark.finish, mark.start, mark.ink)
    and turned.bends == mark.bends.reversed()
}

// This says plainly what a join is, and doesn't use the code's own test.
spec fn join_at_edge(one: End, other: End) -> Bool {
  one is :at_gate(here)
    and other is :at_gate(there)
    and here.along == there.along
    and (here.edge == there.edge or edges.can_meet(here.edge, there.edge))
}

// What an end has become. The two ends of a mark that's been turned round have changed places.
spec fn end_after(after: [Mark], i: Int, side: Side, turned: Int?) -> End {
  if (side == :start) == (turned == i) { after[i].finish } else { after[i].start }
}

spec fn keeps_joins(before: [Mark], after: [Mark], turned: Int?) -> Bool {
  after.size == before.size and every i, mark in before {
    every j, other in before {
      every side: Side {
        every other_side: Side {
          if (i != j or side != other_side)
              and join_at_edge(mark.end(side), other.end(other_side)) {
            join_at_edge(end_after(after, i, side, turned), end_after(after, j, other_side, turned))
          }
        }
      }
    }
  }
}

// Whether an end is the one that's held, or slides with it.
spec fn moves_with(drawn: [Mark], index: Int, grip: Grip, i: Int, side: Side) -> Bool {
  grip is :end(held_side)
    and ((i == index and side == held_side)
      or (drawn[index].end(held_side) is :at_gate(held)
        and sliding.is_sliding(drawn, held, drawn[i].end(side))))
}

// No other end moves, no ink changes, and a mark that isn't held bends only if one of its ends
// slides.
spec fn moves_no_other(before: [Mark], after: [Mark], index: Int, grip: Grip) -> Bool {
  after.size == before.size and every i, mark in before {
    moves_start = moves_with(before, index, grip, i, :start)
    moves_finish = moves_with(before, index, grip, i, :finish)
    after[i].ink == mark.ink
      and (moves_start or after[i].start == mark.start)
      and (moves_finish or after[i].finish == mark.finish)
      and (moves_start or moves_finish or i == index or after[i] == mark)
  }
}

spec fn is_other_end(drawn: [Mark], index: Int, side: Side, gate: Gate) -> Bool {
  any i in 0..drawn.size {
    ((i != index or side != :start) and drawn[i].start == :at_gate(gate))
      or ((i != index or side != :finish) and drawn[i].finish == :at_gate(gate))
  }
}

// A joined end slides. Any other lands as a stroke's would, if the end itself weren't there.
spec fn goes_where_due(before: [Mark], after: [Mark], index: Int, side: Side, drag: Drag) -> Bool {
  mark = before[index]
  aimed = mark.end(side).spot() + (drag.to - drag.from)
  if mark.end(side) is :at_gate(held) and any other: Gate {
    is_other_end(before, index, side, other) and join_at_edge(:at_gate(held), :at_gate(other))
  } {
    return after
      == sliding.slid(before, held, runs.gate_nearest(held.edge, aimed).along, drag.fingertip)
  }

  Pen.of(mark.brush, mark.ink, drag.fingertip)
    .lands(mark.kind, aimed, other_ends(before, index, side), after[index].end(side).gate())
}
