// Why marks that follow the rules for pulling leave no end stranded.
part of stroke

proof fn chain_strands_none(pen: Pen, crossed: [Run], from: Int, drawn: [Mark], made: [Mark]) {
  require runs.is_unbroken(crossed) and pen.follows(crossed, from, drawn, made)
  claim pen.strands_none(crossed, drawn, made)

  spec fitting = made[..max(0, min(made.size, design.most_marks - drawn.size))]
  spec kept = drawn + fitting
  prove every i in 0..fitting.size {
    pen.is_sound(crossed, kept, made[i].start) and pen.is_sound(crossed, kept, made[i].finish)
  } by {
    spec earlier = drawn + made[..i]

    // A mark starts where the one before it finished, unless it's the first.
    if i == 0 {
      loose_is_sound(pen, crossed, from + i, true, snap.ends_in(earlier), kept, made[i].start)
    } else {
      prove runs.leads_into(crossed[from + i - 1], crossed[from + i])
      if made[i - 1].finish is :at_gate(exit) and made[i].start is :at_gate(entry) {
        prove snap.is_match(snap.ends_in(kept), entry.edge, exit)
      }
    }

    // It finishes where the next mark starts, unless it's the last that's kept.
    if i + 1 < fitting.size {
      prove kept.has(made[i + 1])
    } else {
      loose_is_sound(
        pen,
        crossed,
        from + i,
        false,
        ends_once_begun(earlier, made[i].start.gate()),
        kept,
        made[i].finish,
      )
    }
  }
}

// A loose end is only pulled to an earlier end, and those are all kept.
proof fn loose_is_sound(
  pen: Pen,
  crossed: [Run],
  at: Int,
  is_start: Bool,
  earlier: [Gate],
  kept: [Mark],
  end: End,
) {
  require 0 <= at < crossed.size and every gate in earlier { snap.ends_in(kept).has(gate) }

  spec run = crossed[at]

  require if is_start {
    pen.leaves_loose(run.kind, run.entry, run.spots.first(), earlier, end.gate())
  } else {
    pen.leaves_loose(run.kind, run.exit, run.spots.last(), earlier, end.gate())
  }

  claim pen.is_sound(crossed, kept, end)

  prove every edge: Edge {
    every gate: Gate {
      if snap.is_match(earlier, edge, gate) { snap.is_match(snap.ends_in(kept), edge, gate) }
    }
  }

  if end is :at_gate(gate) {
    prove snap.is_met(snap.ends_in(kept), gate) or pen.is_unmoved(run, gate)
  }
}
