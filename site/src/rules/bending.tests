import random
import ./marks { Brush }
import ./patterns
import ./samples { at }
import ./stroke { Pen }

fn drawn_through(path: [Vec], brush: Brush) -> Mark {
  stroke.on_lone_tile(:thick, path, Pen { brush, reach: 114 }, [])[0]
}

fn straight_line() -> Mark {
  drawn_through([vec(500.0, -50.0), vec(830.0, 1000.0)], :line)
}

fn zigzag(brush: Brush) -> Mark {
  drawn_through([vec(500.0, -50.0), vec(400.0, 300.0), vec(900.0, 350.0), vec(650.0, 750.0)], brush)
}

fn smooth_marks() -> List<Mark> {
  patterns.marks_of(:lizards) + patterns.marks_of(:ribbons) + [straight_line(), zigzag(:lizard)]
}

fn spot_at(mark: Mark, share: F64) -> Vec {
  curve = spine.of(mark)
  spine.spot_along(curve, spine.length(curve) * share)
}

fn least_depth(mark: Mark, spot: Vec) -> F64 { runs.nearest_border(mark.kind, spot).1 }

// In degrees, from one step of the curve to the next.
fn sharpest_turn(mark: Mark) -> F64 {
  curve = spine.of(mark)
  var most = 0.0
  for i in 2..curve.size {
    (before, after) = (curve[i - 1] - curve[i - 2], curve[i] - curve[i - 1])
    most = max(most, before.cross(after).atan2(before.dot(after)).abs().to_degrees())
  }

  most
}

// The farthest that either curve strays from the other.
fn gap_between(one: Mark, other: Mark) -> F64 {
  (first, second) = (spine.of(one), spine.of(other))
  gaps = first.map(spot => spine.distance_to(second, spot))
    + second.map(spot => spine.distance_to(first, spot))
  gaps.max_by(gap => gap.ordered_bits()) else 0.0
}

test "the point that's held follows the pointer, and the curve gets no corner" {
  var tried = 0
  for mark in smooth_marks() {
    for share in [0.35, 0.5, 0.65] {
      held = spot_at(mark, share)
      aside = (spot_at(mark, share + 0.01) - held).normalize_or_zero().perpendicular()
      for shift in [-200.0, -60.0, 60.0, 200.0].map(far => aside * far) {
        if least_depth(mark, held + shift) < 100.0 { continue }
        after = pulled(mark, held, shift)
        expect spine.distance_to(spine.of(after), held + shift) < 5.0
        expect sharpest_turn(after) < 35.0
        tried += 1
      }
    }
  }

  expect tried > 100
}

test "a mark doesn't jump as a drag begins, or as it goes on" {
  for mark in smooth_marks() + [zigzag(:line)] {
    var (last_pulled, last_moved) = (copy mark, copy mark)
    for step in 1..=30 {
      next = pulled(mark, spot_at(mark, 0.5), vec(8.0, 6.0) * F64(step))
      expect gap_between(last_pulled, next) < 25.0
      last_pulled = next

      gate = mark.start.gate() else continue
      moved = with_ends(mark, at(gate.edge, max(100, gate.along - 10 * step)), mark.finish)
      expect gap_between(last_moved, moved) < 25.0
      last_moved = moved
    }
  }
}

test "a pull that moves nothing leaves the mark as it is" {
  mark = zigzag(each(Brush.line, Brush.lizard))
  expect pulled(mark, spot_at(mark, 0.5), vec(each(0.0, 0.9), 0.0)) == mark
  line = straight_line()
  expect pulled(line, spot_at(line, 0.5), spot_at(line, 0.7) - spot_at(line, 0.5)) == line
}

test "a mark stays within its tile, however often and far it's pulled" (seed: u64) {
  var dice = random.new(seed)
  choices = smooth_marks() + [zigzag(:line)]
  var mark = copy choices[dice.below(choices.size)]
  for _ in 0..200 {
    shift = plane.rotated(vec(dice.float() * 5000.0, 0.0), dice.float() * 360.0)
    mark = pulled(mark, spot_at(mark, dice.float()), shift)
    expect spine.of(mark).all(spot => least_depth(mark, spot) > -2.0)
  }
}

test "a scribble with all the bends that a mark can have is still reshaped" {
  bends = List.filled_by(marks.most_bends, i => Point { x: 350 + 5 * i, y: 100 + 700 * (i % 2) })
  var mark = Mark { kind: :thick, brush: :line, start: at(:a, 300), bends, finish: at(:c, 300) }
  for step in 1..=5 {
    held = spot_at(mark, 0.5)
    mark = pulled(with_ends(mark, at(:a, 300 + step), mark.finish), held, vec(20.0, 0.0))
    expect mark.bends != bends and spine.length(spine.of(mark)) > 70_000.0
  }
}

test "a lizard that's pressed against an edge keeps its body on the tile" {
  ring = patterns.marks_of(:lizards)[0]
  after = pulled(ring, spot_at(ring, 0.5), vec(0.0, 5000.0))
  lowest = spine.of(after).map(spot => spot.y).max_by(y => y.ordered_bits()) else 0.0
  expect 870.0 < lowest < 951.0 - Brush.lizard.half_width
}

test "a straight line stays straight when an end moves, and a zigzag keeps its corners" {
  line = straight_line()
  moved = with_ends(line, at(:a, 200), line.finish)
  expect spine.of(moved)
    .all(spot => plane.distance_to_segment(spot, vec(200.0, 0.0), line.finish.spot()) < 2.0)
  expect sharpest_turn(with_ends(zigzag(:line), at(:a, 300), zigzag(:line).finish)) > 90.0
}

test "a ring that's been bent keeps its shape as it shrinks, and still crosses its edges squarely" {
  ring = Mark { ..patterns.marks_of(:lizards)[0], brush: each(Brush.line, Brush.lizard) }
  bulging = pulled(ring, spot_at(ring, 0.5), vec(120.0, 87.0))
  small = with_ends(bulging, at(:a, 295), at(:d, 295))
  expect (spot_at(small, 0.5) - spot_at(bulging, 0.5) / 2.0).length() < 10.0
  curve = spine.of(small)
  expect (curve[1] - curve[0]).normalize_or_zero().dot(marks.inward(:a)) > 0.98
}
