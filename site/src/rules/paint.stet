// The paints, and the colors that touches lay over whole creatures.
import ./creatures { Creature, Joints, Piece }
import ./floor
import ./grid { Area, Point }
import ./trails { Trails, home_of }
import ./wasm

part paint/proofs

pub table Paint | label: Str | color: Literal {
  gold          | "Gold"     | "#ffc94d"
  coral         | "Coral"    | "#ff7657"
  rose          | "Rose"     | "#ff86c2"
  violet        | "Violet"   | "#b596ff"
  sky           | "Sky"      | "#5ccfff"
  lime          | "Lime"     | "#b9f25c"
}

// Only the piece that was touched is remembered, so the color spreads to whatever is joined on
// later.
pub data Touch { piece: Piece, paint: Paint }

// A touch, and as much of its creature as can be followed from there. It doesn't depend on the
// view.
pub data Traced { touch: Touch, creature: Frozen<Creature> }

pub type Colors = Map<Piece, Paint>

spec fn is_around(joints: Joints, start: Piece, creature: Creature) -> Bool {
  Point { x, y } = start.tile.anchor
  joints.is_traced(creature, start, Area { left: x, top: y, right: x, bottom: y })
}

// Whether each touch comes with its own creature, as `trace_all` gives them.
pub spec fn are_traced(joints: Joints, traced: [Traced]) -> Bool {
  every one in traced { is_around(joints, one.touch.piece, one.creature.value) }
}

// Whether none of the traced touches ahead of this one is on its creature.
pub spec fn is_foremost(joints: Joints, traced: [Traced], at: Int) -> Bool {
  0 <= at < traced.size and every i in 0..at {
    not joints.are_joined(traced[i].touch.piece, traced[at].touch.piece)
  }
}

// Whether no later touch is on this one's creature.
pub spec fn is_latest(joints: Joints, touches: [Touch], at: Int) -> Bool {
  0 <= at < touches.size and every i in at + 1..touches.size {
    not joints.are_joined(touches[i].piece, touches[at].piece)
  }
}

pub fn around(joints: Joints, start: Piece) -> Creature {
  claim is_around(joints, start, result)

  wasm.follow_afresh(joints, start, home_of(start))
}

// The latest touch comes first. If creatures have since been joined, the earlier touches are left
// out.
pub fn trace_all(joints: Joints, touches: [Touch], edit trails: Trails) -> List<Traced> {
  claim are_traced(joints, result) and every one in result { touches.has(one.touch) }
  claim every one in result {
    identical(one.creature.value, around(joints, one.touch.piece))
  }

  claim every i, touch in touches {
    if floor.whole_floor(0).has(touch.piece.tile) and is_latest(joints, touches, i) {
      any at in 0..result.size {
        result[at].touch == touch and is_foremost(joints, result, at)
      }
    }
  }

  var found = List<Traced>()
  for at, touch in reverse touches {
    invariant are_traced(joints, found) and every one in found {
      any i in at..touches.size { touches[i] == one.touch }
    }

    invariant every i in at..touches.size {
      if floor.whole_floor(0).has(touches[i].piece.tile) and is_latest(joints, touches, i) {
        any place in 0..found.size {
          found[place].touch == touches[i] and is_foremost(joints, found, place)
        }
      }
    }

    // A design that was written by hand could name a tile that isn't there.
    if not floor.has(touch.piece.tile) { continue }
    if found.any(later => later.creature.pieces.has(touch.piece)) { continue }
    found.push(Traced { touch, creature: trails.follow(joints, touch.piece, home_of(touch.piece)) })
  }

  found
}

// The anchors of the tiles that may show in an area.
pub fn surroundings(area: Area) -> Area {
  claim if floor.tiles_over(area) returns tiles {
    every tile in tiles { result.has(tile.anchor) }
  }

  area.grown(2 * grid.side)
}

// Each color is that of a touch on the same creature.
spec fn come_from(joints: Joints, traced: [Traced], colors: Colors) -> Bool {
  every piece, color in colors {
    any one in traced {
      one.touch.paint == color and joints.are_joined(one.touch.piece, piece)
    }
  }
}

// Within an area, a color never stops or changes where two pieces meet.
pub spec fn is_seamless(joints: Joints, near: Area, colors: Colors) -> Bool {
  every piece, color in colors {
    near.has(piece.tile.anchor) and every next: Piece {
      if near.has(next.tile.anchor) and joints.meets(piece, next) and joints.meets(next, piece) {
        colors.get(next) == color
      }
    }
  }
}

// Within an area, the touched piece has the touch's color, and so does all of a creature that ends.
pub spec fn shows(touch: Touch, creature: Creature, near: Area, colors: Colors) -> Bool {
  every piece in creature.pieces {
    if near.has(piece.tile.anchor) and (creature.is_whole or piece == touch.piece) {
      colors.get(piece) == touch.paint
    }
  }
}

spec fn foremost_show(
  joints: Joints,
  traced: [Traced],
  count: Int,
  near: Area,
  colors: Colors,
) -> Bool {
  every i, one in traced {
    if i < count and is_foremost(joints, traced, i) {
      shows(one.touch, one.creature.value, near, colors)
    }
  }
}

// The colors that touches give to the pieces in and around an area.
pub fn by_touch(joints: Joints, traced: [Traced], area: Area, edit trails: Trails) -> Colors {
  spec is_sound = are_traced(joints, traced)
  claim if is_sound { come_from(joints, traced, result) }
  claim if is_sound { is_seamless(joints, surroundings(area), result) }
  claim if is_sound {
    foremost_show(joints, traced, traced.size, surroundings(area), result)
  }

  near = surroundings(area)
  var colors = Colors()
  for at, one in traced {
    invariant if is_sound { come_from(joints, traced[..at], colors) }
    invariant if is_sound { is_seamless(joints, near, colors) }
    invariant if is_sound { foremost_show(joints, traced, at, near, colors) }

    proof if is_sound and is_foremost(joints, traced, at) { still_bare(joints, traced, at, colors) }
    if colors.has(one.touch.piece) { continue }
    spec before = colors
    if one.is_known_in(near) {
      spread(one.touch.paint, one.creature.value, near, edit colors)
      proof if is_sound {
        spread_keeps(joints, traced, at, one.creature.value, near, before, colors)
      }
    } else {
      creature = trails.follow(joints, one.touch.piece, near)
      spread(one.touch.paint, creature.value, near, edit colors)
      proof if is_sound {
        spread_keeps(joints, traced, at, creature.value, near, before, colors)
      }
    }
  }

  colors
}

// A piece's creature as it's followed from the piece itself, and `all` that's known to be joined to
// it from one view.
pub type Shape { pub readonly nearby: Creature, pub readonly all: Set<Piece> }
  claim every piece in @nearby.pieces { @all.has(piece) }

pub spec fn all_joined_to(joints: Joints, start: Piece, pieces: Set<Piece>) -> Bool {
  every piece in pieces { joints.are_joined(start, piece) }
}

// Color comes into a view from touches that are much farther off than `around` looks. So each touch
// is followed as `by_touch` follows it, and those that run into the shape are part of it.
pub fn shape_in(
  joints: Joints,
  traced: [Traced],
  area: Area,
  piece: Piece,
  edit trails: Trails,
) -> Shape {
  claim result.all.has(piece) and identical(result.nearby, around(joints, piece))
  claim if are_traced(joints, traced) { all_joined_to(joints, piece, result.all) }
  claim if result.nearby.is_whole {
    every found in result.all { joints.is_followed(found, result.all) }
  }

  nearby = trails.follow(joints, piece, home_of(piece)).value
  if nearby.is_whole { return Shape { nearby, all: nearby.pieces } }

  near = surroundings(area)
  var parts = List<Frozen<Creature>>()
  for one in traced {
    invariant if are_traced(joints, traced) { are_connected(joints, parts) }

    parts.push(one.creature)
    if not one.is_known_in(near) { parts.push(trails.follow(joints, one.touch.piece, near)) }
  }

  in_view = trails.follow(joints, piece, near)
  Shape {
    nearby,
    all: joined_up(
      in_view.pieces.union(nearby.pieces),
      parts,
      proof_only(joints),
      proof_only(piece),
    ),
  }
}

// Adds each part that shares a piece with the shape, or with a part that's been added.
fn joined_up(
  take shape: Set<Piece>,
  take parts: List<Frozen<Creature>>,
  joints: ProofOnly<Joints>,
  start: ProofOnly<Piece>,
) -> Set<Piece> {
  spec is_sound = all_joined_to(joints, start, old shape) and are_connected(joints, old parts)
  claim if is_sound { all_joined_to(joints, start, result) }
  claim result.has_all(old shape)
  claim every part in old parts {
    result.has_all(part.pieces) or not result.has_any(part.pieces)
  }

  while parts.find_where(part => shape.has_any(part.pieces)) is some(i) {
    invariant every part in old parts { parts.has(part) or shape.has_all(part.pieces) }
    invariant if is_sound {
      all_joined_to(joints, start, shape) and are_connected(joints, parts)
    }

    proof if is_sound { part_is_joined(joints, start, shape, parts[i].pieces) }
    shape.add_all(parts.swap_remove(i).pieces)
  }

  shape
}

// Whether the creature has been followed to its ends, or else well beyond an area.
fn Traced.is_known_in(self, area: Area) -> Bool {
  @creature.is_whole
    or Area.around(@touch.piece.tile.anchor, @creature.followed_for / 4).covers(area)
}

// A piece that has a color keeps it, and the creature's other pieces in the area get this one.
pub spec fn is_spread(
  paint: Paint,
  creature: Creature,
  area: Area,
  before: Colors,
  after: Colors,
) -> Bool {
  every piece: Piece {
    after.get(piece)
      == if not before.has(piece) and creature.pieces.has(piece) and area.has(piece.tile.anchor) {
        some(paint)
      } else {
        before.get(piece)
      }
  }
}

pub fn spread(paint: Paint, creature: Creature, area: Area, edit colors: Colors) {
  claim is_spread(paint, creature, area, old colors, colors)

  for piece in creature.pieces {
    invariant every done: Piece {
      colors.get(done)
        == if not (old colors).has(done)
            and creature.pieces.has(done)
            and not _rest.has(done)
            and area.has(done.tile.anchor) {
              some(paint)
            } else {
              (old colors).get(done)
            }
    }

    if area.has(piece.tile.anchor) and not colors.has(piece) { colors[piece] = paint }
  }
}
