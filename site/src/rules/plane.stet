// Positions that needn't be whole, such as the pointer's, and how they look from a tile.
import math
import vectors { Vec2 }
import ./grid { Point }
import ./tile { Tile }

pub type Vec = Vec2<F64>

pub fn vec(x: F64, y: F64) -> Vec { vectors.vec2(x, y) }

pub fn of(point: Point) -> Vec { vec(F64(point.x), F64(point.y)) }

pub fn rounded(spot: Vec) -> Point {
  Point { x: spot.x.round().to_int_clamped(), y: spot.y.round().to_int_clamped() }
}

// Turns clockwise about the origin.
pub fn rotated(spot: Vec, degrees: F64) -> Vec {
  angle = degrees * math.tau / 360.0
  spot.rotate(vec(angle.cos(), angle.sin()))
}

pub fn degrees(tile: Tile) -> Int { tile.turn * 36 }

// In a tile's own coordinates, its anchor is the origin and its first side is the x axis.
pub fn to_tile(tile: Tile, spot: Vec) -> Vec {
  rotated(spot - of(tile.anchor), -F64(degrees(tile)))
}

pub fn to_floor(tile: Tile, spot: Vec) -> Vec {
  of(tile.anchor) + rotated(spot, F64(degrees(tile)))
}

pub fn distance_to_segment(spot: Vec, from: Vec, to: Vec) -> F64 {
  span = to - from
  share = (spot - from).dot(span) / max(span.length_squared(), 1e-9)
  (spot - from.mix(to, share.clamp(0.0, 1.0))).length()
}

// How near one segment comes to another. It's 0 if they cross.
pub fn distance_between(from: Vec, to: Vec, start: Vec, finish: Vec) -> F64 {
  if parts(from, to, start, finish) and parts(start, finish, from, to) { return 0.0 }
  min(
    min(distance_to_segment(from, start, finish), distance_to_segment(to, start, finish)),
    min(distance_to_segment(start, from, to), distance_to_segment(finish, from, to)),
  )
}

// Whether two spots are on different sides of the line through a segment.
fn parts(from: Vec, to: Vec, one: Vec, other: Vec) -> Bool {
  (to - from).cross(one - from) * (to - from).cross(other - from) < 0.0
}

pub fn middle_of(tile: Tile) -> Vec { of(tile.anchor).mix(of(tile.corners()[2]), 0.5) }
