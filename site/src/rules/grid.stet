// The whole numbers that the floor is laid out in. Nothing here is ever rounded, so two tiles that
// share a corner have exactly the same point for it, however far out they are.

// The length of a tile's side.
pub const side = 1000

// The floor begins as diamonds of this level, and each subdivision gives the level below. The tiles
// are level 0.
pub const top_level = 28

pub type Level = Int where 0 <= it <= top_level

// One of the ten directions in which a side can run. Each is 36 degrees clockwise from the last.
pub type Turn = Int where 0 <= it <= 9

// A point of the plane, with y pointing down.
pub data Point { x: Int = 0, y: Int = 0 }

// A rectangle, which includes its borders.
pub data Area { left: Int, top: Int, right: Int, bottom: Int }

const tile_sides: List<Point> = [
  Point { x: 1000, y: 0 },
  Point { x: 809, y: 588 },
  Point { x: 309, y: 951 },
  Point { x: -309, y: 951 },
  Point { x: -809, y: 588 },
  Point { x: -1000, y: 0 },
  Point { x: -809, y: -588 },
  Point { x: -309, y: -951 },
  Point { x: 309, y: -951 },
  Point { x: 809, y: -588 },
]

// The side of a diamond, for each level and then each turn.
const sides = sides_at_every_level()

// A side grows by the golden ratio at each level. The sum of its two neighbors is just that much
// longer than it, so this needs only addition.
fn sides_at_every_level() -> List<Point> {
  var all = copy tile_sides
  for level in 0..top_level {
    for turn in 0..10 {
      before = all[level * 10 + (turn + 9) % 10]
      after = all[level * 10 + (turn + 1) % 10]
      all.push(Point { x: before.x + after.x, y: before.y + after.y })
    }
  }

  all
}

pub fn turned(turn: Turn, by: Int) -> Turn { (turn + by).floor_mod(10) }

// The point that's one side of a diamond away, in the direction of `turn`.
pub fn Point.step(self, turn: Turn, level: Level = 0) -> Point {
  offset = sides[level * 10 + turn]
  Point { x: @x + offset.x, y: @y + offset.y }
}

pub fn Area.around(point: Point, margin: Int) -> Area {
  Area {
    left: point.x - margin,
    top: point.y - margin,
    right: point.x + margin,
    bottom: point.y + margin,
  }
}

pub fn Area.grown(self, margin: Int) -> Area {
  Area {
    left: @left - margin,
    top: @top - margin,
    right: @right + margin,
    bottom: @bottom + margin,
  }
}

pub fn Area.has(self, point: Point) -> Bool {
  @left <= point.x <= @right and @top <= point.y <= @bottom
}

pub fn Area.is_empty(self) -> Bool { @left > @right or @top > @bottom }

pub fn Area.covers(self, other: Area) -> Bool {
  @left <= other.left and other.right <= @right and @top <= other.top and other.bottom <= @bottom
}

pub fn Area.shared_with(self, other: Area) -> Area {
  Area {
    left: max(@left, other.left),
    top: max(@top, other.top),
    right: min(@right, other.right),
    bottom: min(@bottom, other.bottom),
  }
}

// How far a point is outside, counting across and down as a taxi would. It's 0 for one inside.
pub spec fn Area.gap_to(self, point: Point) -> Int {
  max(0, max(@left - point.x, point.x - @right)) + max(0, max(@top - point.y, point.y - @bottom))
}

pub fn Area.distance_to(self, point: Point) -> Int {
  claim result == @gap_to(point) and (result == 0) == @has(point)

  max(0, max(@left - point.x, point.x - @right)) + max(0, max(@top - point.y, point.y - @bottom))
}
