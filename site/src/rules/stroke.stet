// Turns the runs of one stroke into marks, whose ends are pulled to meet the marks already there.
import ./design
import ./grid
import ./marks { Along, Brush, Gate, Ink, Mark }
import ./plane { Vec }
import ./runs { Run }
import ./shaping
import ./snap
import ./spine
import ./tile { Kind }

// `reach` is how far an end may be pulled, in the floor's units.
pub data Pen { brush: Brush = :lizard, ink: Ink = :jade, reach: Int = 150 }

// A stroke that's shorter than this was a slip of the hand.
const shortest_stroke = 40.0

// The marks for a path across the floor. A stub makes no mark, so it's left out before the ends
// are settled. Otherwise its edge could pull the next mark's end to a point where nothing meets it.
pub fn on_floor(path: [Vec], pen: Pen, drawn: [Mark]) -> List<Mark> {
  crossed = runs.over_floor(path)
  if crossed.is_empty() { return [] }
  (first, last) = (crossed[0], crossed[crossed.size - 1])
  begins_with_stub = crossed.size > 1 and pen.is_stub(first, pen.start(first, drawn), first.exit)
  from = if begins_with_stub { 1 } else { 0 }
  made = pen.chain(crossed[from..], drawn)
  ending = made[made.size - 1]
  if not pen.is_stub(last, ending.start.gate(), ending.finish.gate()) { return made }
  pen.chain(crossed[from..crossed.size - 1], drawn)
}

// One mark for each run, where each run begins at the point that the one before it left by.
fn Pen.chain(self, crossed: [Run], drawn: [Mark]) -> List<Mark> {
  var all: List<Mark> = copy drawn, arrival: Gate? = none
  for i, run in crossed {
    entry = if i == 0 { @start(run, all) } else { arrival }
    var exit: Gate? = none
    if run.exit is some(leaving) and crossed.get(i + 1)?.entry is some(entering) {
      along = @cross(leaving, entering, all)
      exit = Gate { ..leaving, along }
      arrival = Gate { ..entering, along }
    } else {
      exit = @finish(run, all)
    }

    all.push(@mark(run, entry, exit))
  }

  all[drawn.size..]
}

// The marks for a path over one tile by itself, in its own coordinates.
pub fn on_lone_tile(kind: Kind, path: [Vec], pen: Pen, drawn: [Mark]) -> List<Mark> {
  var all: List<Mark> = copy drawn
  for run in runs.over_lone_tile(kind, path) {
    (entry, exit) = (pen.start(run, all), pen.finish(run, all))
    if not pen.is_stub(run, entry, exit) { all.push(pen.mark(run, entry, exit)) }
  }

  all[drawn.size..]
}

// Where a run begins, when no mark of the stroke leads into it.
fn Pen.start(self, run: Run, drawn: [Mark]) -> Gate? {
  if run.entry is some(gate) {
    @settle(gate, drawn)
  } else {
    @land(run.kind, try run.spots.first(), drawn)
  }
}

// Where a run ends, when no mark of the stroke carries it on.
fn Pen.finish(self, run: Run, drawn: [Mark]) -> Gate? {
  if run.exit is some(gate) {
    @settle(gate, drawn)
  } else {
    @land(run.kind, try run.spots.last(), drawn)
  }
}

// If this mark is the last that a design has room for, the edge beyond it gets no mark, and no say.
fn Pen.cross(self, leaving: Gate, entering: Gate, drawn: [Mark]) -> Along {
  beyond = if drawn.size + 1 == design.most_marks { leaving.edge } else { entering.edge }
  snap.pull_crossing(drawn, leaving, beyond, @reach)?.along else @clear_of_corners(leaving)
}

// Where a pen that's put down or lifted at a spot is pulled to. That's a matching point within
// reach, or else an edge that the mark would all but touch.
fn Pen.land(self, kind: Kind, spot: Vec, drawn: [Mark]) -> Gate? {
  (nearest, depth) = runs.nearest_border(kind, spot)
  if snap.pull(drawn, nearest, @reach) is some(found) {
    gate = Gate { ..nearest, along: found.along }
    if (gate.spot() - spot).length() <= F64(@reach) { return gate }
  }

  // A lizard has to be right on the edge, since an end there costs it its head or its tail.
  if depth <= F64(@reach) / (if @brush == :lizard { 12.0 } else { 4.0 }) {
    @settle(nearest, drawn)
  } else {
    none
  }
}

fn Pen.settle(self, gate: Gate, drawn: [Mark]) -> Gate {
  Gate { ..gate, along: snap.pull(drawn, gate, @reach)?.along else @clear_of_corners(gate) }
}

// A mark that crossed any nearer to a corner would spill onto a third tile.
fn Pen.clear_of_corners(self, gate: Gate) -> Along {
  margin = (1.5 * @brush.half_width).to_int_clamped(low: 0, high: grid.side / 2)
  gate.along.clamp(margin, grid.side - margin)
}

fn Pen.mark(self, run: Run, entry: Gate?, exit: Gate?) -> Mark {
  shaping.mark(run, entry, exit, @brush, @ink, F64(@reach) / 16.0)
}

// A stub is the bit of a stroke that only just overshoots an edge, or the whole of a tiny one.
fn Pen.is_stub(self, run: Run, entry: Gate?, exit: Gate?) -> Bool {
  if run.entry is not none and run.exit is not none { return false }
  if entry is some(first) and exit is some(last) and first.edge == last.edge {
    return spine.length(run.spots) <= 1.5 * F64(@reach)
  }

  run.entry is none and run.exit is none and spine.length(run.spots) < shortest_stroke
}
