// Says whether a tile is on the floor without cutting all the way down to it. Large halves that are
// turned alike are cut alike, so the last few cuts are made just once for each sort.
part of floor

// A half of this level has about sixty tiles.
const wedge_level = 5

// A large half, and the area in which its tiles count.
pub type Wedge { half: Half, within: Area }
  claim fits(@half, wedge_level)

// Whether a half can be cut all the way down with no number overflowing.
spec fn fits(half: Half, level: Int) -> Bool {
  most = (1 << 40) - level * (1 << 32)
  -most <= half.anchor.x <= most and -most <= half.anchor.y <= most
}

spec fn Wedge.holds(self, tile: Tile) -> Bool {
  @within.has(tile.anchor) and all_within(@half, wedge_level, 0).has(tile)
}

pub spec fn any_holds(wedges: [Wedge], tile: Tile) -> Bool {
  any wedge in wedges { wedge.holds(tile) }
}

spec fn comes_from(halves: [Half], level: Level, tile: Tile) -> Bool {
  any half in halves { all_within(half, level, 0).has(tile) }
}

fn gather(halves: [Half], level: Level, area: Area, edit found: List<Wedge>) {
  require level >= wedge_level
  proved require every half in halves { fits(half, level) }
  claim every tile: Tile {
    any_holds(found, tile)
      == (any_holds(old found, tile) or (area.has(tile.anchor) and comes_from(halves, level, tile)))
  }

  for i, half in halves {
    invariant every tile: Tile {
      any_holds(found, tile)
        == (any_holds(old found, tile)
          or (area.has(tile.anchor) and comes_from(halves[..i], level, tile)))
    }

    prove every tile: Tile {
      all_within(half, level, 0).has(tile)
        == (half.bounds(level).has(tile.anchor) and comes_from(half.parts(level), level - 1, tile))
    } by {
      one_cut(half, level, tile)
    }

    proof parts_fit(half, level)
    within = half.bounds(level).shared_with(area)
    if within.is_empty() { continue }
    if level == wedge_level {
      found.push(Wedge { half, within })
    } else {
      gather(half.parts(level), level - 1, within, edit found)
    }
  }
}

pub fn wedges_in(area: Area) -> List<Wedge> {
  claim every tile: Tile {
    any_holds(result, tile) == (area.has(tile.anchor) and whole_floor(0).has(tile))
  }

  var found = List<Wedge>()
  gather(star, top_level, area, edit found)
  found
}

// The tiles of each sort of wedge that has been cut so far, with its anchor at the origin.
pub type Stencils { tiles_of: Map<Half, Set<Tile>> = Map() }
  claim every half, tiles in @tiles_of {
    every tile: Tile {
      tiles.has(tile) == all_within(half, wedge_level, 0).has(tile)
    }
  }

pub fn Stencils.new() -> Stencils { Stencils {} }

fn Stencils.has(edit self, half: Half, tile: Tile) -> Bool {
  proved require fits(half, wedge_level)
  claim result == all_within(half, wedge_level, 0).has(tile)

  offset = Point { x: tile.anchor.x - half.anchor.x, y: tile.anchor.y - half.anchor.y }
  (centered, moved) = (Half { ..half, anchor: Point {} }, Tile { ..tile, anchor: offset })
  proof cut_alike(half, tile, centered, moved, wedge_level)
  if @tiles_of.get(centered) is some(tiles) { return tiles.has(moved) }

  var found = List<Tile>()
  centered.collect(wedge_level, 0, centered.bounds(wedge_level), edit found)
  prove every one: Tile {
    found.has(one) == all_within(centered, wedge_level, 0).has(one)
  } by {
    one_cut(centered, wedge_level, one)
  }

  @tiles_of[centered] = Set.of(found)
  found.has(moved)
}

pub fn Stencils.is_on_any(edit self, wedges: [Wedge], tile: Tile) -> Bool {
  claim result == any_holds(wedges, tile)

  for wedge in wedges {
    if wedge.within.has(tile.anchor) and @has(wedge.half, tile) { return true }
  }

  false
}
