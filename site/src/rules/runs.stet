// Follows a pen from tile to tile, and splits its path at each edge.
import ./edges { Edge }
import ./floor
import ./grid { Area }
import ./marks { Gate, depth }
import ./plane { Vec }
import ./tile { Kind, Tile }

// The path is followed in steps no longer than this, so that it can't jump a tile.
const longest_step = 20.0

// The pen has to be this far over an edge to leave its tile. Otherwise a hand that follows an edge
// would make a new mark at every wobble.
const slack = 14.0

// The part of a path that's on one tile, in that tile's own coordinates. One run's exit is the same
// point as the next one's entry, unless the tile is alone.
pub data Run { kind: Kind, entry: Gate? = none, spots: List<Vec> = [], exit: Gate? = none }

// The nearest point of a tile's border, and how far inside that a spot is. Outside, it's negative.
pub fn nearest_border(kind: Kind, spot: Vec) -> (Gate, F64) {
  claim never panics
  claim result.0.edge.kind == kind

  edge = edges.edges_of(kind).min_by(edge => depth(edge, spot).ordered_bits())
    else panic("a tile has edges")
  (gate_nearest(edge, spot), depth(edge, spot))
}

pub fn gate_nearest(edge: Edge, spot: Vec) -> Gate {
  along = (spot - Gate { edge, along: 0 }.spot()).dot(marks.heading(edge))
  Gate { edge, along: along.round().to_int_clamped(low: 0, high: grid.side) }
}

// Where a step between the inside of a tile and the outside passes over an edge.
fn crossing(edge: Edge, inside: Vec, outside: Vec) -> Gate {
  share = depth(edge, inside) / max(depth(edge, inside) - depth(edge, outside), 1e-9)
  gate_nearest(edge, inside.mix(outside, share.clamp(0.0, 1.0)))
}

// Ends a run at the point where the pen went over an edge, which may be a few spots back.
fn Run.leave(edit self, edge: Edge, spot: Vec) -> Gate {
  claim result.edge == edge and @exit == result and @entry == old @entry

  var outside = spot
  while @spots.last() is some(last) and depth(edge, last) < 0.0 {
    outside = last
    @spots.pop()
  }

  exit = crossing(edge, @spots.last() else @entry?.spot() else outside, outside)
  @exit = exit
  exit
}

pub fn tile_under(spot: Vec) -> Tile? {
  floor.tiles_over(Area.around(plane.rounded(spot), 0))
    .max_by(tile => nearest_border(tile.kind, plane.to_tile(tile, spot)).1.ordered_bits())
}

// Whether one run leaves its tile just where the next comes in, by an edge that meets that one.
pub spec fn leads_into(run: Run, next: Run) -> Bool {
  run.exit is some(exit)
    and next.entry is some(entry)
    and edges.can_meet(exit.edge, entry.edge)
    and exit.along == entry.along
}

pub spec fn is_unbroken(crossed: [Run]) -> Bool {
  every i in 1..crossed.size { leads_into(crossed[i - 1], crossed[i]) }
}

pub fn over_floor(path: [Vec]) -> List<Run> {
  claim is_unbroken(result)

  var tile = tile_under(path.first() else return []) else return []
  var done = List<Run>(), run = Run { kind: tile.kind }
  for spot in in_small_steps(path) {
    invariant is_unbroken(done) and if done.last() is some(last) { leads_into(last, run) }

    // One step past a corner can cross several of the seven tiles that may meet there.
    for _ in 0..7 {
      (nearest, inside) = nearest_border(tile.kind, plane.to_tile(tile, spot))
      if inside > -slack { break }
      (beside, edge) = edges.neighbor(tile, nearest.edge) else break
      exit = run.leave(nearest.edge, plane.to_tile(tile, spot))
      done.push(run)
      run = Run { kind: beside.kind, entry: Gate { edge, along: exit.along } }
      tile = beside
    }

    run.spots.push(plane.to_tile(tile, spot))
  }

  done + [run]
}

// For a tile with nothing round it, and a path in its own coordinates. What's outside is left out.
pub fn over_lone_tile(kind: Kind, path: [Vec]) -> List<Run> {
  var done = List<Run>(), current: Run? = none
  steps = in_small_steps(path)
  for i, spot in steps {
    (gate, inside) = nearest_border(kind, spot)
    if edit current is some(run) {
      if inside > -slack {
        run.spots.push(spot)
      } else {
        _ = run.leave(gate.edge, spot)
        done.push(run)
        current = none
      }
    } else if inside >= 0.0 {
      current = Run {
        kind,
        entry: if i > 0 { crossing(gate.edge, spot, steps[i - 1]) } else { none },
        spots: [spot],
      }
    }
  }

  if current is some(run) { done.push(run) }
  done
}

fn in_small_steps(path: [Vec]) -> List<Vec> {
  var steps: List<Vec> = [path.first() else return []]
  for i in 1..path.size {
    count = ((path[i] - path[i - 1]).length() / longest_step).ceil().to_int_clamped()
    for step in 1..=count { steps.push(path[i - 1].mix(path[i], F64(step) / F64(count))) }
  }

  steps
}
