// What the claims about a stroke's marks mean.
part of stroke

spec fn Pen.snaps(self, aimed: Gate, beyond: Edge, ends: [Gate], end: Gate) -> Bool {
  end.edge == aimed.edge
    and snap.is_snapped(ends, aimed, beyond, @reach, @clear_of_corners(aimed), end.along)
}

// A pen that's put down or lifted inside a tile gets an end on the nearest edge if it's all but on
// that edge, or if the matching point there is within reach.
pub spec fn Pen.lands(self, kind: Kind, spot: Vec, ends: [Gate], end: Gate?) -> Bool {
  (nearest, depth) = runs.nearest_border(kind, spot)
  any gate: Gate {
    @snaps(nearest, nearest.edge, ends, gate)
      and end
        == if @is_on_edge(depth) or (has_match(ends, nearest, @reach) and @reaches(gate, spot)) {
          some(gate)
        } else {
          none
        }
  }
}

spec fn has_match(ends: [Gate], aimed: Gate, reach: Int) -> Bool {
  any gate: Gate {
    snap.is_match(ends, aimed.edge, gate) and (gate.along - aimed.along).abs() <= reach
  }
}

// A loose end heeds its own edge alone, whether the pen went over that edge or stopped short of it.
spec fn Pen.leaves_loose(
  self,
  kind: Kind,
  crossing: Gate?,
  spot: Vec?,
  ends: [Gate],
  end: Gate?,
) -> Bool {
  if crossing is some(aimed) {
    return end is some(gate) and @snaps(aimed, aimed.edge, ends, gate)
  }

  if spot is some(stop) { @lands(kind, stop, ends, end) } else { end is none }
}

// All the ends that there are when a mark has its start, and not yet its finish.
spec fn ends_once_begun(drawn: [Mark], start: Gate?) -> [Gate] {
  if start is some(gate) { snap.ends_in(drawn) + [gate] } else { snap.ends_in(drawn) }
}

spec fn Pen.starts_loose(self, run: Run, drawn: [Mark], mark: Mark) -> Bool {
  @leaves_loose(run.kind, run.entry, run.spots.first(), snap.ends_in(drawn), mark.start.gate())
}

spec fn Pen.finishes_loose(self, run: Run, drawn: [Mark], mark: Mark) -> Bool {
  @leaves_loose(
    run.kind,
    run.exit,
    run.spots.last(),
    ends_once_begun(drawn, mark.start.gate()),
    mark.finish.gate(),
  )
}

spec fn Pen.made(self, run: Run, mark: Mark) -> Bool {
  (mark.kind, mark.brush, mark.ink) == (run.kind, @brush, @ink)
}

spec fn Pen.is_lone_mark(self, run: Run, drawn: [Mark], mark: Mark) -> Bool {
  @made(run, mark) and @starts_loose(run, drawn, mark) and @finishes_loose(run, drawn, mark)
}

// A crossing heeds both of its edges, unless there's no room for the mark beyond it.
spec fn Pen.crosses(self, leaving: Gate, beyond: Edge, drawn: [Mark], mark: Mark) -> Bool {
  mark.finish is :at_gate(exit)
    and @snaps(
      leaving,
      if drawn.size + 1 == design.most_marks { leaving.edge } else { beyond },
      ends_once_begun(drawn, mark.start.gate()),
      exit,
    )
}

// A chain is loose at its two ends. Everywhere else, one mark ends just where the next starts.
spec fn Pen.is_link(
  self,
  crossed: [Run],
  i: Int,
  drawn: [Mark],
  mark: Mark,
  next_start: Gate?,
) -> Bool {
  run = crossed.get(i) else return false
  if not @made(run, mark) or (i == 0 and not @starts_loose(run, drawn, mark)) { return false }
  if i + 1 == crossed.size { return @finishes_loose(run, drawn, mark) }
  run.exit is some(leaving)
    and crossed[i + 1].entry is some(entering)
    and mark.finish is :at_gate(exit)
    and @crosses(leaving, entering.edge, drawn, mark)
    and next_start == Gate { edge: entering.edge, along: exit.along }
}

// Each end heeds the ends that were there, and all those that the stroke has made before it.
spec fn Pen.is_chain(self, crossed: [Run], drawn: [Mark], made: [Mark]) -> Bool {
  made.size == crossed.size and every i, mark in made {
    @is_link(crossed, i, drawn + made[..i], mark, made.get(i + 1)?.start.gate())
  }
}

// A stroke may lose a scrap at either end, but nothing longer, and nothing that crosses a tile.
spec fn Pen.is_scrap(self, run: Run) -> Bool {
  length = spine.length(run.spots)
  (run.entry is none or run.exit is none)
    and (length <= 1.5 * F64(@reach) or length < shortest_stroke)
}

// The marks are a chain along all of the runs, but for scraps. `from` is the first one that's kept.
spec fn Pen.follows(self, crossed: [Run], from: Int, drawn: [Mark], made: [Mark]) -> Bool {
  to = from + made.size
  0 <= from
    and to <= crossed.size
    and (from == 0 or (from == 1 and @is_scrap(crossed[0])))
    and (to == crossed.size or (to == crossed.size - 1 and @is_scrap(crossed[to])))
    and @is_chain(crossed[from..to], drawn, made)
}

// Whether a gate is just where the pen went over an edge or stopped by one.
spec fn Pen.is_unmoved(self, run: Run, gate: Gate) -> Bool {
  @is_at(run.entry, gate)
    or @is_at(run.exit, gate)
    or (run.spots.first() is some(first) and @is_at(runs.nearest_border(run.kind, first).0, gate))
    or (run.spots.last() is some(last) and @is_at(runs.nearest_border(run.kind, last).0, gate))
}

spec fn Pen.is_at(self, aimed: Gate?, gate: Gate) -> Bool {
  aimed is some(there) and gate == Gate { ..there, along: @clear_of_corners(there) }
}

// An end on an edge is either where the pen put it, or where a mark that's kept will meet it.
spec fn Pen.is_sound(self, crossed: [Run], kept: [Mark], end: End) -> Bool {
  if end is :at_gate(gate) {
    snap.is_met(snap.ends_in(kept), gate) or any run in crossed { @is_unmoved(run, gate) }
  }
}

spec fn Pen.strands_none(self, crossed: [Run], drawn: [Mark], made: [Mark]) -> Bool {
  fitting = made[..max(0, min(made.size, design.most_marks - drawn.size))]
  every mark in fitting {
    @is_sound(crossed, drawn + fitting, mark.start)
      and @is_sound(crossed, drawn + fitting, mark.finish)
  }
}
