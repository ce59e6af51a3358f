// Why a stencil has the tiles of every wedge of its sort.
part of floor

proof fn parts_fit(half: Half, level: Level) {
  require level > 0 and fits(half, level)
  claim half.bounds(level) returns _ and half.parts(level) returns _
  claim every part in half.parts(level) { fits(part, level - 1) }
}

proof fn one_cut(half: Half, level: Level, tile: Tile) {
  require level > 0 and fits(half, level)
  claim all_within(half, level, 0).has(tile)
    == (half.bounds(level).has(tile.anchor) and comes_from(half.parts(level), level - 1, tile))

  parts_fit(half, level)
  spec bounds = half.bounds(level)
  spec inside = half.parts(level).flat_map(part => all_within(part, level - 1, 0))
  prove all_within(half, level, 0) == inside.filter(one => bounds.has(one.anchor))
  prove inside.has(tile) == comes_from(half.parts(level), level - 1, tile)
  clipping_keeps(inside, bounds, tile)
}

proof fn clipping_keeps(tiles: [Tile], area: Area, tile: Tile) {
  claim tiles.filter(one => area.has(one.anchor)).has(tile)
    == (area.has(tile.anchor) and tiles.has(tile))
}

// Moving a half moves its tiles along with it.
proof fn cut_alike(half: Half, tile: Tile, other: Half, its_tile: Tile, level: Level) {
  require fits(half, level) and fits(other, level)
  require other == Half { ..half, anchor: other.anchor }
  require its_tile == Tile { ..tile, anchor: its_tile.anchor }
  require tile.anchor.x - half.anchor.x == its_tile.anchor.x - other.anchor.x
  require tile.anchor.y - half.anchor.y == its_tile.anchor.y - other.anchor.y
  claim all_within(half, level, 0).has(tile) == all_within(other, level, 0).has(its_tile)

  if level > 0 {
    parts_fit(half, level)
    parts_fit(other, level)
    one_cut(half, level, tile)
    one_cut(other, level, its_tile)
    prove half.parts(level).size == other.parts(level).size
    prove every i, part in half.parts(level) {
      all_within(part, level - 1, 0).has(tile)
        == all_within(other.parts(level)[i], level - 1, 0).has(its_tile)
    } by {
      cut_alike(part, tile, other.parts(level)[i], its_tile, level - 1)
    }
  }
}
