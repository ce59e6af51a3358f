// Why colors stay on the creatures that were touched.
part of paint

// Whether these are pieces of one creature, and none that they run into within an area is missing.
spec fn fills(joints: Joints, creature: Creature, start: Piece, near: Area) -> Bool {
  creature.pieces.has(start) and every piece in creature.pieces {
    joints.are_joined(start, piece)
      and if near.has(piece.tile.anchor) { joints.is_followed(piece, creature.pieces) }
  }
}

// The touches that are ahead of a foremost one have colored none of its creature.
proof fn still_bare(joints: Joints, traced: [Traced], at: Int, colors: Colors) {
  require is_foremost(joints, traced, at) and are_traced(joints, traced)
  require come_from(joints, traced[..at], colors)
  claim every piece in traced[at].creature.pieces { not colors.has(piece) }

  spec start = traced[at].touch.piece
  prove every piece in traced[at].creature.pieces {
    every one in traced[..at] { not joints.are_joined(one.touch.piece, piece) }
  } by {
    creatures.joined_both_ways(joints, start, piece)
    if joints.are_joined(one.touch.piece, piece) {
      creatures.joined_through(joints, one.touch.piece, piece, start)
    }
  }
}

// Two pieces that meet are both in a creature or both outside it, so a new color makes no seam.
proof fn spread_keeps(
  joints: Joints,
  traced: [Traced],
  at: Int,
  creature: Creature,
  near: Area,
  before: Colors,
  after: Colors,
) {
  require 0 <= at < traced.size and fills(joints, creature, traced[at].touch.piece, near)
  require is_spread(traced[at].touch.paint, creature, near, before, after)
  require come_from(joints, traced[..at], before) and is_seamless(joints, near, before)
  claim come_from(joints, traced[..at + 1], after)
  claim is_seamless(joints, near, after)
}

spec fn is_connected(joints: Joints, part: Set<Piece>) -> Bool {
  any start: Piece { all_joined_to(joints, start, part) }
}

spec fn are_connected(joints: Joints, parts: [Frozen<Creature>]) -> Bool {
  every part in parts { is_connected(joints, part.pieces) }
}

// A part that shares one piece with a shape is joined to it throughout.
proof fn part_is_joined(joints: Joints, start: Piece, shape: Set<Piece>, part: Set<Piece>) {
  require all_joined_to(joints, start, shape) and is_connected(joints, part) and shape.has_any(part)
  claim all_joined_to(joints, start, part)

  prove every root: Piece {
    every shared in part {
      if all_joined_to(joints, root, part) and shape.has(shared) {
        all_joined_to(joints, start, part)
      }
    }
  } by {
    creatures.joined_both_ways(joints, root, shared)
    creatures.joined_through(joints, start, shared, root)
  }
}
