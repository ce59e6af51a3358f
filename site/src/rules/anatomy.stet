// The parts of a piece of lizard, in its tile's own coordinates. Its picture and its silhouette
// both go by this, so what looks joined is joined.
import math
import ./marks { Brush, Mark }
import ./plane { Vec }
import ./spine

const girth = Brush.lizard.half_width
const longest_head = 270.0
const longest_tail = 620.0
const between_legs = 520.0
pub const eye_width = 52
pub const leg_width = 34
pub const toe_width = 16

// The head's half-width in girths, at even steps from the shoulders to the snout.
const head_shape = [1.0, 0.88, 0.84, 0.96, 1.24, 1.42, 1.45, 1.37, 1.22, 1.04, 0.84, 0.6, 0.2]

// `distances` says how far along the curve each of its points is. A piece that has no head or no
// tail has 0 for that length.
pub data Lizard { curve: List<Vec>, distances: List<F64>, length: F64, tail: F64, head: F64 }

// A point of the spine, and the way that the lizard faces there.
pub data Pose { spot: Vec, forward: Vec }

pub fn Lizard.of(mark: Mark) -> Lizard {
  curve = spine.of(mark)
  var distances: List<F64> = [0.0]
  for i in 1..curve.size {
    distances.push(distances[i - 1] + (curve[i] - curve[i - 1]).length())
  }

  length = max(distances[curve.size - 1], 1.0)
  (has_tail, has_head) = (mark.start is :inside(_), mark.finish is :inside(_))
  head = if has_head {
    min(longest_head, length * (if has_tail { 0.3 } else { 0.9 }))
  } else {
    0.0
  }

  tail = if has_tail {
    min(longest_tail, length * (if has_head { 0.4 } else { 0.95 }))
  } else {
    0.0
  }

  Lizard { curve, distances, length, tail, head }
}

// A scribble has thousands of points and as many poses, so this doesn't walk them from the start.
fn Lizard.spot_at(self, distance: F64) -> Vec {
  last = max(@distances.partition_point(gone => gone <= distance) - 1, 0)
  spine.spot_along(@curve[last..], distance - @distances[last])
}

pub fn Lizard.pose(self, distance: F64) -> Pose {
  (behind, ahead) = (@spot_at(distance - 8.0), @spot_at(distance + 8.0))
  Pose { spot: @spot_at(distance), forward: (ahead - behind).normalize_or_zero() }
}

pub fn Pose.offset(self, ahead: F64, aside: F64) -> Vec {
  @spot + @forward * ahead + @forward.perpendicular() * aside
}

pub fn Lizard.half_width(self, distance: F64) -> F64 {
  if distance < @tail {
    return girth * (distance / @tail * math.pi / 2.0).sin().pow(1.3)
  }

  into_head = distance - (@length - @head)
  if into_head <= 0.0 or @head == 0.0 { return girth }

  place = into_head / @head * F64(head_shape.size - 1)
  index = place.to_int_clamped(low: 0, high: head_shape.size - 2)
  girth * (head_shape[index] + (head_shape[index + 1] - head_shape[index]) * (place - F64(index)))
}

// One side of the outline, where `side` is -1 or 1. The head gets more points, since it's curvier.
pub fn Lizard.flank(self, side: F64) -> List<Vec> {
  trunk = @length - @head
  count = max(2, (trunk / 36.0).to_int_clamped())
  var distances = List.filled_by(count + 1, i => trunk * F64(i) / F64(count))
  if @head > 0.0 {
    distances.extend(List.filled_by(12, i => trunk + @head * F64(i + 1) / 12.0))
  }

  distances.map(distance => @pose(distance).offset(0.0, side * @half_width(distance)))
}

pub fn Lizard.outline(self, left: [Vec], right: [Vec]) -> List<Vec> {
  @overlap(left) + @overlap(right).reversed()
}

// The body reaches a little past each edge, so that no seam shows where two pieces join.
fn Lizard.overlap(self, flank: [Vec]) -> List<Vec> {
  var longer = List<Vec>()
  if @tail == 0.0 { longer.push(flank[0] - @pose(0.0).forward * 16.0) }
  longer.extend(flank)
  if @head == 0.0 {
    longer.push(flank[flank.size - 1] + @pose(@length).forward * 16.0)
  }

  longer
}

// How far along the body each pair of legs is.
fn Lizard.hips(self) -> List<F64> {
  first = if @tail > 0.0 { @tail * 0.85 } else { 0.0 }
  last = @length - @head - (if @head > 0.0 { 75.0 } else { 0.0 })
  room = last - first
  if @tail > 0.0 and @head > 0.0 and room > 180.0 {
    count = max(2, (room / between_legs).round().to_int_clamped())
    return List.filled_by(count, i => first + room * F64(i) / F64(count - 1))
  }

  if @head > 0.0 and 0.0 < room < between_legs { return [last] }
  count = max(0, (room / between_legs + 0.3).to_int_clamped())
  List.filled_by(count, i => first + room * (F64(i) + 0.5) / F64(count))
}

// Each leg is a hip, a knee and a foot. In each pair one reaches ahead and one pushes off, as they
// do in a walk.
pub fn Lizard.legs(self) -> List<[Vec; 3]> {
  var found = List<[Vec; 3]>()
  for i, hip in @hips() {
    pose = @pose(hip)
    side = if i % 2 == 0 { 1.0 } else { -1.0 }
    found.push([pose.spot, pose.offset(-22.0, 108.0 * side), pose.offset(52.0, 140.0 * side)])
    found.push([pose.spot, pose.offset(16.0, -108.0 * side), pose.offset(-56.0, -142.0 * side)])
  }

  found
}

// Each toe runs from the foot to its own tip.
pub fn toes_of(leg: [Vec]) -> List<[Vec; 2]> {
  (knee, foot) = (leg[1], leg[2])
  toe = (foot - knee).normalize_or_zero() * 54.0
  [-72.0, -24.0, 24.0, 72.0].map(angle => [foot, foot + plane.rotated(toe, angle)])
}

// The middle of each eye.
pub fn Lizard.eyes(self) -> List<Vec> {
  if @head == 0.0 { return [] }
  pose = @pose(@length - @head * 0.42)
  [-1.0, 1.0].map(side => pose.offset(0.0, side * girth * 1.05))
}
