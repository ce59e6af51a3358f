// The floor once more, made by de Bruijn's method, in which nothing is ever subdivided. Five sets
// of evenly spaced lines are laid over each other, and each place where two lines cross is a tile.
import math
import ./grid { Area, Point }
import ./tile { Tile }

// The side that a tile has across a line of each set.
const sides = [(1000, 0), (309, 951), (-809, 588), (-809, -588), (309, -951)]

// Each set is moved this far, in gaps between its lines, which puts five anchors in the middle.
const shift = 0.6

fn normal(set: Int) -> (F64, F64) {
  angle = math.tau * F64(set) / 5.0
  (angle.cos(), angle.sin())
}

// How many of a set's gaps a spot is along. It's whole on one of the lines.
fn gaps_along(set: Int, spot: (F64, F64)) -> F64 {
  spot.0 * normal(set).0 + spot.1 * normal(set).1 + shift
}

// Each space between the lines is a corner of the floor, and is named by a number for each set.
fn corner_of(space: [Int]) -> Point {
  var x = 0, y = 0
  for set, count in space {
    x += count * sides[set].0
    y += count * sides[set].1
  }

  Point { x, y }
}

fn tile_where(first: Int, first_line: Int, second: Int, second_line: Int) -> Tile {
  ((a, b), (c, d)) = (normal(first), normal(second))
  (one, other) = (F64(first_line) - shift, F64(second_line) - shift)
  spot = ((one * d - other * b) / (a * d - b * c), (other * a - one * c) / (a * d - b * c))
  var space = List.filled_by(5, set => gaps_along(set, spot).ceil().to_int_clamped())
  (space[first], space[second]) = (first_line, second_line)

  // A corner's numbers add up to between 4 and 7, and double arrows set out from a 4 or a 7. The
  // anchor is the corner opposite that one.
  is_reversed = space.sum() == 4
  if is_reversed {
    (space[first], space[second]) = (first_line + 1, second_line + 1)
  }

  Tile {
    kind: if (second - first).floor_mod(5) == 1 { :thick } else { :thin },
    anchor: corner_of(space),
    turn: (2 * first + (if is_reversed { 5 } else { 0 })) % 10,
  }
}

// The lines of a set that may cross under an area of the floor.
fn lines_under(set: Int, area: Area) -> (Int, Int) {
  var (across, down) = (0.0, 0.0)
  for i, (x, y) in sides {
    across += F64(x) * normal(i).0
    down += F64(y) * normal(i).1
  }

  lines = [area.left, area.right]
    .flat_map(x => [area.top, area.bottom].map(y => (F64(x) / across, F64(y) / down)))
    .map(spot => gaps_along(set, spot).to_int_clamped())
    .sorted()
  (lines[0] - 3, lines[3] + 3)
}

// The tiles that have their anchors in an area.
pub fn tiles_in(area: Area) -> List<Tile> {
  var found = List<Tile>()
  for first in 0..5 {
    for second in [(first + 1) % 5, (first + 2) % 5] {
      (ones, others) = (lines_under(first, area), lines_under(second, area))
      for one in ones.0..=ones.1 {
        for other in others.0..=others.1 { found.push(tile_where(first, one, second, other)) }
      }
    }
  }

  found.filter(
    tile => area.left <= tile.anchor.x <= area.right and area.top <= tile.anchor.y <= area.bottom
  )
}
