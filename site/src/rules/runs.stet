// Follows a pen from tile to tile, and splits its path at each edge.
import ./edges { Edge }
import ./floor
import ./grid { Area }
import ./marks { Gate }
import ./plane { Vec }
import ./tile { Kind, Tile }

// The path is followed in steps no longer than this, so that it can't jump a tile.
const longest_step = 20.0

// The pen has to be this far over an edge to leave its tile. Otherwise a hand that follows an edge
// would make a new mark at every wobble.
const slack = 14.0

// The part of a path that's on one tile, in that tile's own coordinates. One run's exit is the same
// point as the next one's entry, unless the tile is alone.
pub data Run { kind: Kind, entry: Gate? = none, spots: List<Vec> = [], exit: Gate? = none }

// The nearest point of a tile's border, and how far inside that a spot is. Outside, it's negative.
pub fn nearest_border(kind: Kind, spot: Vec) -> (Gate, F64) {
  edge = edges.edges_of(kind).min_by(edge => depth(edge, spot).ordered_bits())
    else panic("a tile has edges")
  along = (spot - Gate { edge, along: 0 }.spot()).dot(marks.heading(edge))
  (Gate { edge, along: along.round().to_int_clamped(low: 0, high: grid.side) }, depth(edge, spot))
}

pub fn depth(edge: Edge, spot: Vec) -> F64 {
  (spot - Gate { edge, along: 0 }.spot()).dot(marks.inward(edge))
}

pub fn tile_under(spot: Vec) -> Tile? {
  floor.tiles_over(Area.around(plane.rounded(spot), 0))
    .max_by(tile => nearest_border(tile.kind, plane.to_tile(tile, spot)).1.ordered_bits())
}

pub fn over_floor(path: [Vec]) -> List<Run> {
  var tile = tile_under(path.first() else return []) else return []
  var done = List<Run>(), run = Run { kind: tile.kind }
  for spot in in_small_steps(path) {
    // One step past a corner can cross several of the seven tiles that may meet there.
    for _ in 0..7 {
      (exit, inside) = nearest_border(tile.kind, plane.to_tile(tile, spot))
      if inside > -slack { break }
      (beside, edge) = edges.neighbor(tile, exit.edge) else break
      done.push(Run { ..run, exit })
      run = Run { kind: beside.kind, entry: Gate { edge, along: exit.along } }
      tile = beside
    }

    run.spots.push(plane.to_tile(tile, spot))
  }

  done + [run]
}

// For a tile with nothing round it, and a path in its own coordinates. What's outside is left out.
pub fn over_lone_tile(kind: Kind, path: [Vec]) -> List<Run> {
  var done = List<Run>(), current: Run? = none
  for i, spot in in_small_steps(path) {
    (gate, inside) = nearest_border(kind, spot)
    if edit current is some(run) {
      if inside > -slack {
        run.spots.push(spot)
      } else {
        done.push(Run { ..run, exit: gate })
        current = none
      }
    } else if inside >= 0.0 {
      current = Run { kind, entry: if i > 0 { gate } else { none }, spots: [spot] }
    }
  }

  if current is some(run) { done.push(run) }
  done
}

fn in_small_steps(path: [Vec]) -> List<Vec> {
  var steps: List<Vec> = [path.first() else return []]
  for i in 1..path.size {
    count = ((path[i] - path[i - 1]).length() / longest_step).ceil().to_int_clamped()
    for step in 1..=count { steps.push(path[i - 1].mix(path[i], F64(step) / F64(count))) }
  }

  steps
}
