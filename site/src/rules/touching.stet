// All the steps from a touch to the colors in view, so that claims and tests can span them. The
// page calls these, with the trails that it has kept. The claims hold whatever those are.
import ./creatures { Joints, Piece }
import ./design { Design }
import ./floor
import ./grid { Area }
import ./paint { Colors, Touch }
import ./trails { Trails }

pub fn colors_in(joints: Joints, touches: [Touch], area: Area, edit trails: Trails) -> Colors {
  // A piece never shows the color of a touch on another shape.
  claim every piece, color in result {
    any touch in touches {
      touch.paint == color and joints.are_joined(touch.piece, piece)
    }
  }

  claim paint.is_seamless(joints, paint.surroundings(area), result)

  claim if touches.last() is some(last) and is_in_view(last.piece, area) {
    result.get(last.piece) == last.paint
  }

  // The latest touch on a creature shows on its piece, and all over one that's followed to its
  // ends.
  claim every i, touch in touches {
    if floor.whole_floor(0).has(touch.piece.tile) and paint.is_latest(joints, touches, i) {
      paint.shows(touch, paint.around(joints, touch.piece), paint.surroundings(area), result)
    }
  }

  prove touches.is_empty() or paint.is_latest(joints, touches, touches.size - 1)
  trails.keep_only(touches.map(touch => touch.piece), paint.surroundings(area))
  traced = paint.trace_all(joints, touches, edit trails)
  paint.by_touch(joints, traced, area, edit trails)
}

// The same colors as `colors_in` gives, with the trails left as they are, for claims and tests.
pub fn colors_leaving_trails(
  joints: Joints,
  touches: [Touch],
  area: Area,
  trails: Trails,
) -> Colors {
  var scratch = copy trails
  colors_in(joints, touches, area, edit scratch)
}

spec fn elsewhere(joints: Joints, touch: Touch, touches: [Touch]) -> [Touch] {
  touches.filter(other => not joints.are_joined(touch.piece, other.piece))
}

spec fn is_in_view(piece: Piece, area: Area) -> Bool {
  floor.whole_floor(0).has(piece.tile) and paint.surroundings(area).has(piece.tile.anchor)
}

// Returns false if there's no room for the touch.
pub fn touch_in(
  edit made: Design,
  joints: Joints,
  touch: Touch,
  area: Area,
  edit trails: Trails,
) -> Bool {
  claim made.marks == old made.marks

  // A shape that isn't joined to the touched one keeps its touches, in their order, and gains none.
  claim elsewhere(joints, touch, made.touches) == elsewhere(joints, touch, old made.touches)

  // If the piece showed the chosen color, no touch is left on its creature. Otherwise it shows
  // that.
  spec showed_it = colors_leaving_trails(joints, old made.touches, area, old trails)
      .get(touch.piece)
    == touch.paint
  claim every left in made.touches {
    if paint.around(joints, touch.piece).pieces.has(left.piece) {
      not showed_it and left.paint == touch.paint
    }
  }

  claim if result and not showed_it and is_in_view(touch.piece, area) {
    every later: Trails {
      if colors_leaving_trails(joints, made.touches, area, later) returns colors {
        colors.get(touch.piece) == touch.paint
      }
    }
  }

  shown = colors_in(joints, made.touches, area, edit trails)
  traced = paint.trace_all(joints, made.touches, edit trails)
  shape = paint.shape_in(joints, traced, area, touch.piece, edit trails)
  spec before = made.touches
  has_room = made.touch(touch, shape, shown)
  proof {
    none_outside(joints, touch, shape.all, before)
    none_outside(joints, touch, shape.all, made.touches)
  }

  has_room
}

proof fn none_outside(joints: Joints, touch: Touch, pieces: Set<Piece>, touches: [Touch]) {
  require paint.all_joined_to(joints, touch.piece, pieces)
  claim elsewhere(joints, touch, design.outside(pieces, touches))
    == elsewhere(joints, touch, touches)

  if touches.size > 0 { none_outside(joints, touch, pieces, touches[1..]) }
}
