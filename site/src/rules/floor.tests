import math
import random
import ./pentagrid

type Coordinate = Int where -extent <= it <= extent

fn tiles_near(x: Int, y: Int, margin: Int) -> List<Tile> {
  tiles_in(Area.around(Point { x, y }, margin))
}

fn Tile.surrounds(self, x: Int, y: Int) -> Bool {
  corners = @corners()
  [0, 1, 2, 3].all(i => {
    (from, to) = (corners[i], corners[(i + 1) % 4])

    // The point is nudged off the grid, so that it's never right on a side.
    (
      F64(to.x - from.x) * (F64(y - from.y) + 0.25)
        - F64(to.y - from.y) * (F64(x - from.x) + 0.1234)
    ) > 0.0
  })
}

test "every point is on exactly one tile" (x: Coordinate, y: Coordinate) {
  tiles = tiles_near(x, y, 4000)
  for i in 0..40 {
    expect tiles.count(tile => tile.surrounds(x - 2000 + i * 97, y + 2000 - i * 89)) == 1
  }
}

test "the floor reaches its four far corners" {
  (x, y) = (each(-extent, extent), each(-extent, extent))
  expect tiles_near(x, y, 2000).count(tile => tile.surrounds(x, y)) == 1
}

test "there are five thick tiles round the middle" {
  middle = tiles_in(Area.around(Point {}, 2000)).filter(tile => tile.corners().has(Point {}))
  expect middle.map(tile => tile.kind) == [:thick, :thick, :thick, :thick, :thick]
}

test "thick tiles outnumber thin ones by the golden ratio, which no repeating floor could do" {
  tiles = tiles_near(123_456_789, -98_765_432, 400_000)
  ratio =
    F64(tiles.count(tile => tile.kind == :thick)) / F64(tiles.count(tile => tile.kind == :thin))
  expect ratio.is_near((1.0 + 5.0.sqrt()) / 2.0, 0.002)
}

test "no slide of up to 20 tiles takes the floor onto itself" {
  patch = tiles_near(0, 0, 40_000)
  first = patch[patch.size / 2]
  everywhere = Set.of(tiles_near(0, 0, 61_000))
  for twin in tiles_in(Area.around(first.anchor, 20_000)) {
    if twin == first or twin.kind != first.kind or twin.turn != first.turn { continue }
    (dx, dy) = (twin.anchor.x - first.anchor.x, twin.anchor.y - first.anchor.y)
    expect patch.any(tile => not everywhere.has(Tile {
      ..tile,
      anchor: Point { x: tile.anchor.x + dx, y: tile.anchor.y + dy },
    }))
  }
}

test "a small area has the tiles that a large one has there" (x: Coordinate, y: Coordinate) {
  small = Area.around(Point { x, y }, 1500)
  expect tiles_in(small)
    == tiles_near(x + 700, y - 900, 5000).filter(tile => small.has(tile.anchor))
}

test "a tile is on the floor, and the same tile turned about its middle isn't" {
  for tile in tiles_near(5000, 7000, 3000) {
    expect has(tile)
    expect not has(Tile { ..tile, anchor: tile.corners()[2], turn: turned(tile.turn, 5) })
  }
}

test "each side points the way that its turn says" (turn: Turn) {
  end = Point {}.step(turn)
  angle = F64(turn) * math.tau / 10.0
  expect F64(end.x).is_near(1000.0 * angle.cos(), 0.5)
    and F64(end.y).is_near(1000.0 * angle.sin(), 0.5)
}

test "a half of any shape has all of its parts within its bounds" {
  (kind, hand) = (each(Kind.thick, Kind.thin), each(Hand.right, Hand.left))
  for level in 1..=top_level {
    for turn in 0..10 {
      half = Half { kind, anchor: Point {}, turn, hand }
      expect half.parts(level).all(part => half.bounds(level).covers(part.bounds(level - 1)))
    }
  }
}

fn check_against_pentagrid(area: Area) {
  (cut, crossed) = (tiles_in(area), pentagrid.tiles_in(area))
  expect cut.size == crossed.size and cut.size > 0
  expect Set.of(cut) == Set.of(crossed)
}

test "the floor is the one that de Bruijn's pentagrid gives, in the middle and at the corners" {
  (x, y) = (each(-extent, 0, extent), each(-extent, 0, extent))
  check_against_pentagrid(Area.around(Point { x, y }, 30_000))
}

// Generated coordinates would mostly be close to the middle, so these are drawn evenly.
test "the floor is the pentagrid's, in a patch anywhere on it" (seed: u64) {
  var dice = random.new(seed)
  center = Point { x: dice.between(-extent, extent), y: dice.between(-extent, extent) }
  check_against_pentagrid(Area.around(center, 6000))
}

type ShownLevel = Int where 0 <= it <= 4

test "the tiles over an area are all those that show in it, at each level that's shown" (
  x: Coordinate,
  y: Coordinate,
  level: ShownLevel,
) {
  area = Area.around(Point { x, y }, 1500)
  over = tiles_over(area, level: level)
  for tile in tiles_in(area.grown(20_000), level: level) {
    if tile.corners(level: level).any(corner => area.has(corner)) { expect over.has(tile) }
  }
}
