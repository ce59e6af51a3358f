// Turns the runs of one stroke into marks, whose ends are pulled to meet the marks already there.
import ./design
import ./edges { Edge }
import ./grid
import ./marks { Along, Brush, End, Gate, Ink, Mark }
import ./plane { Vec }
import ./runs { Run }
import ./shaping
import ./snap
import ./spine
import ./tile { Kind }

part stroke/meaning, stroke/proofs

// `reach` is how far an end may be pulled, in the floor's units.
pub data Pen { brush: Brush = :lizard, ink: Ink = :jade, reach: Int = 150 }

// Ends that were left any closer than a mark is wide would look joined when they aren't.
pub fn Pen.of(brush: Brush, ink: Ink, fingertip: Int) -> Pen {
  Pen { brush, ink, reach: max(fingertip, (2.2 * brush.half_width).to_int_clamped()) }
}

// A stroke that's shorter than this was a slip of the hand.
const shortest_stroke = 40.0

// The marks for a path across the floor. A stub makes no mark, so it's left out before the ends
// are settled. Otherwise its edge could pull the next mark's end to a point where nothing meets it.
pub fn on_floor(path: [Vec], pen: Pen, drawn: [Mark]) -> List<Mark> {
  // Each run gets a mark, but for a scrap at either end, and each end is pulled as it should be.
  claim if runs.over_floor(path) returns crossed {
    any from in 0..=1 { pen.follows(crossed, from, drawn, result) }
  }

  // Of the marks that there's room for, none has an end that was moved to where nothing meets it.
  claim if runs.over_floor(path) returns crossed { pen.strands_none(crossed, drawn, result) }

  crossed = runs.over_floor(path)
  if crossed.is_empty() { return [] }

  (first, last) = (crossed[0], crossed[crossed.size - 1])
  begins_with_stub =
    crossed.size > 1 and pen.is_stub(first, pen.start(first, snap.ends_of(drawn)), first.exit)
  from = if begins_with_stub { 1 } else { 0 }
  var made = pen.chain(crossed[from..], drawn)
  (entry, exit) = (made[made.size - 1].start.gate(), made[made.size - 1].finish.gate())
  if pen.is_stub(last, entry, exit) { made = pen.chain(crossed[from..crossed.size - 1], drawn) }
  proof chain_strands_none(pen, crossed, from, drawn, made)
  made
}

// One mark for each run, where each run begins at the point that the one before it left by.
fn Pen.chain(self, crossed: [Run], drawn: [Mark]) -> List<Mark> {
  proved require runs.is_unbroken(crossed)
  claim @is_chain(crossed, drawn, result)

  var all: List<Mark> = copy drawn, arrival: Gate? = none
  for i, run in crossed {
    invariant all.size == drawn.size + i and all[..drawn.size] == drawn
    invariant every j in 0..i {
      at = drawn.size + j
      @is_link(
        crossed,
        j,
        all[..at],
        all[at],
        if j + 1 < i { all[at + 1].start.gate() } else { arrival },
      )
    }

    entry = if i == 0 { @start(run, snap.ends_of(all)) } else { arrival }
    ends = ends_ahead(all, entry)
    var exit: Gate? = none
    if run.exit is some(leaving) and crossed.get(i + 1)?.entry is some(entering) {
      // If this mark is the last that a design has room for, the edge beyond it gets no mark, and
      // no say.
      beyond = if all.size + 1 == design.most_marks { leaving.edge } else { entering.edge }
      along = @cross(leaving, beyond, ends)
      exit = Gate { ..leaving, along }
      arrival = Gate { ..entering, along }
    } else {
      exit = @finish(run, ends)
    }

    all.push(@mark(run, entry, exit))
  }

  all[drawn.size..]
}

// The marks for a path over one tile by itself, in its own coordinates.
pub fn on_lone_tile(kind: Kind, path: [Vec], pen: Pen, drawn: [Mark]) -> List<Mark> {
  claim if runs.over_lone_tile(kind, path) returns passed {
    every i, mark in result {
      any run in passed { pen.is_lone_mark(run, drawn + result[..i], mark) }
    }
  }

  claim if runs.over_lone_tile(kind, path) returns passed {
    passed.count(run => not pen.is_scrap(run)) <= result.size <= passed.size
  }

  var all: List<Mark> = copy drawn
  passed = runs.over_lone_tile(kind, path)
  for at, run in passed {
    invariant passed[..at].count(done => not pen.is_scrap(done)) <= all.size - drawn.size <= at
    invariant every i in drawn.size..all.size {
      any done in passed { pen.is_lone_mark(done, all[..i], all[i]) }
    }

    entry = pen.start(run, snap.ends_of(all))
    exit = pen.finish(run, ends_ahead(all, entry))
    if not pen.is_stub(run, entry, exit) { all.push(pen.mark(run, entry, exit)) }
  }

  all[drawn.size..]
}

// The ends that a mark's finish may be pulled to. Its own start is one, since the mark is on the
// neighboring tiles too.
fn ends_ahead(drawn: [Mark], entry: Gate?) -> List<Gate> {
  claim result == ends_once_begun(drawn, entry)

  var ends = snap.ends_of(drawn)
  if entry is some(gate) { ends.push(gate) }
  ends
}

// Where a run begins, when no mark of the stroke leads into it.
fn Pen.start(self, run: Run, ends: [Gate]) -> Gate? {
  claim @leaves_loose(run.kind, run.entry, run.spots.first(), ends, result)

  if run.entry is some(gate) {
    @settle(gate, ends)
  } else {
    @land(run.kind, try run.spots.first(), ends)
  }
}

// Where a run ends, when no mark of the stroke carries it on.
fn Pen.finish(self, run: Run, ends: [Gate]) -> Gate? {
  claim @leaves_loose(run.kind, run.exit, run.spots.last(), ends, result)

  if run.exit is some(gate) {
    @settle(gate, ends)
  } else {
    @land(run.kind, try run.spots.last(), ends)
  }
}

// Where a run goes over an edge, when the stroke's next mark carries it on.
fn Pen.cross(self, leaving: Gate, beyond: Edge, ends: [Gate]) -> Along {
  claim @snaps(leaving, beyond, ends, Gate { ..leaving, along: result })

  snap.pull_crossing(ends, leaving, beyond, @reach)?.along else @clear_of_corners(leaving)
}

// Where a pen that's put down or lifted at a spot is pulled to. That's a matching point within
// reach, or else an edge that the mark would all but touch.
pub fn Pen.land(self, kind: Kind, spot: Vec, ends: [Gate]) -> Gate? {
  claim @lands(kind, spot, ends, result)

  (nearest, depth) = runs.nearest_border(kind, spot)
  gate = @settle(nearest, ends)
  is_pulled = snap.pull(ends, nearest, @reach) is not none and @reaches(gate, spot)
  if is_pulled or @is_on_edge(depth) { gate } else { none }
}

fn Pen.reaches(self, gate: Gate, spot: Vec) -> Bool { (gate.spot() - spot).length() <= F64(@reach) }

// A lizard has to be right on the edge, since an end there costs it its head or its tail.
fn Pen.is_on_edge(self, depth: F64) -> Bool {
  depth <= F64(@reach) / (if @brush == :lizard { 12.0 } else { 4.0 })
}

fn Pen.settle(self, gate: Gate, ends: [Gate]) -> Gate {
  claim @snaps(gate, gate.edge, ends, result)

  Gate { ..gate, along: snap.pull(ends, gate, @reach)?.along else @clear_of_corners(gate) }
}

// A mark that crossed any nearer to a corner would spill onto a third tile.
pub fn Pen.clear_of_corners(self, gate: Gate) -> Along {
  margin = (1.5 * @brush.half_width).to_int_clamped(low: 0, high: grid.side / 2)
  gate.along.clamp(margin, grid.side - margin)
}

fn Pen.mark(self, run: Run, entry: Gate?, exit: Gate?) -> Mark {
  shaping.mark(run, entry, exit, @brush, @ink, F64(@reach) / 16.0)
}

// A stub is the bit of a stroke that only just overshoots an edge, or the whole of a tiny one.
fn Pen.is_stub(self, run: Run, entry: Gate?, exit: Gate?) -> Bool {
  claim if result { @is_scrap(run) }

  if run.entry is not none and run.exit is not none { return false }
  if entry is some(first) and exit is some(last) and first.edge == last.edge {
    return spine.length(run.spots) <= 1.5 * F64(@reach)
  }

  run.entry is none and run.exit is none and spine.length(run.spots) < shortest_stroke
}
