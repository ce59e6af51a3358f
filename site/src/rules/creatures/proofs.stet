// Being joined sorts the pieces into creatures, so that each piece is in just one.
part of creatures

proof fn joined_by(joints: Joints, way: Way, from: Piece, to: Piece) {
  require joints.is_way(way, from, to)
  claim joints.are_joined(from, to)
}

pub proof fn joined_to_itself(joints: Joints, piece: Piece) {
  claim joints.are_joined(piece, piece)

  joined_by(joints, Way { pieces: [piece] }, piece, piece)
}

pub proof fn one_step_on(joints: Joints, from: Piece, last: Piece, to: Piece) {
  require joints.are_joined(from, last) and joints.meets(last, to)
  claim joints.are_joined(from, to)

  joined_by(joints, Way { pieces: [last, to] }, last, to)
  joined_through(joints, from, last, to)
}

pub proof fn joined_through(joints: Joints, from: Piece, middle: Piece, to: Piece) {
  require joints.are_joined(from, middle) and joints.are_joined(middle, to)
  claim joints.are_joined(from, to)

  prove every first: Way {
    every second: Way {
      if joints.is_way(first, from, middle) and joints.is_way(second, middle, to) {
        joints.are_joined(from, to)
      }
    }
  } by {
    joined_by(joints, Way { pieces: first.pieces + second.pieces[1..] }, from, to)
  }
}

pub proof fn joined_both_ways(joints: Joints, one: Piece, other: Piece) {
  require joints.are_joined(one, other)
  claim joints.are_joined(other, one)

  prove any way: Way { joints.is_way(way, one, other) }
  prove every way: Way {
    if joints.is_way(way, one, other) { joints.are_joined(other, one) }
  } by {
    joined_by(joints, Way { pieces: way.pieces.reversed() }, other, one)
  }
}
