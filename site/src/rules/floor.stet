// The floor is a Penrose tiling. It begins as a star of five enormous diamonds, whose halves are
// cut into smaller halves again and again, until they're the size of a tile. There are about a
// trillion tiles, so only the halves that reach the place in question are ever cut.
import ./grid { Area, Level, Point, Turn, top_level, turned }
import ./tile { Kind, Tile }

part floor/proofs
part floor/wedges

// There's floor at least this far from the middle, both across and down.
pub const extent = 480_000 * grid.side

type Hand = right | left

// Half of a diamond. Its two sides lead from the anchor in the direction of `turn`, and then bend
// to the right or the left. The right half stands for the whole diamond.
data Half { kind: Kind, anchor: Point, turn: Turn, hand: Hand }

const star: List<Half> = List.filled_by(10, i => Half {
  kind: :thick,
  anchor: Point {},
  turn: i / 2 * 2,
  hand: if i % 2 == 0 { :right } else { :left },
})

fn Hand.other(self) -> Hand {
  if self == :right { :left } else { :right }
}

// The direction that's this many turns from the half's first side, the way that it bends.
fn Half.bent(self, turns: Turn) -> Turn {
  turned(@turn, if @hand == :right { turns } else { -turns })
}

fn Half.elbow(self, level: Level) -> Point { @anchor.step(@turn, level: level) }

fn Half.tip(self, level: Level) -> Point { @elbow(level).step(@bent(@kind.spread), level: level) }

fn Half.bounds(self, level: Level) -> Area {
  (elbow, tip) = (@elbow(level), @tip(level))
  Area {
    left: min(@anchor.x, min(elbow.x, tip.x)),
    top: min(@anchor.y, min(elbow.y, tip.y)),
    right: max(@anchor.x, max(elbow.x, tip.x)),
    bottom: max(@anchor.y, max(elbow.y, tip.y)),
  }
}

// Robinson's subdivision, into halves of the level below.
fn Half.parts(self, level: Level) -> List<Half> {
  require level > 0

  (hand, other) = (@hand, @hand.other())
  match @kind {
    :thick => [
      Half { kind: :thick, anchor: @tip(level), turn: @bent(6), hand },
      Half {
        kind: :thick,
        anchor: @anchor.step(@bent(1), level: level),
        turn: @bent(7),
        hand: other,
      },
      Half { kind: :thin, anchor: @elbow(level - 1), turn: @bent(2), hand: other },
    ]
    :thin => [
      Half {
        kind: :thin,
        anchor: @elbow(level).step(@bent(5), level: level - 1),
        turn: @bent(3),
        hand,
      },
      Half { kind: :thick, anchor: @tip(level), turn: @bent(8), hand },
    ]
  }
}

fn Half.diamond(self) -> Tile { Tile { kind: @kind, anchor: @anchor, turn: @turn } }

// Every diamond of the `wanted` level that comes from cutting up a half, and lies within its
// bounds. A test shows that those bounds leave nothing out.
spec fn all_within(half: Half, level: Level, wanted: Level) -> [Tile] {
  if level <= wanted {
    return if half.hand == :right { [half.diamond()] } else { [] }
  }

  half.parts(level)
    .flat_map(part => all_within(part, level - 1, wanted))
    .filter(tile => half.bounds(level).has(tile.anchor))
}

// The whole floor, which is far too large to work out, and knows nothing of any view.
pub spec fn whole_floor(level: Level) -> [Tile] {
  star.flat_map(half => all_within(half, top_level, level))
}

proof fn clipping_twice(tiles: [Tile], first: Area, second: Area) {
  spec clipped =
    tiles.filter(tile => first.has(tile.anchor)).filter(tile => second.has(tile.anchor))
  claim clipped == tiles.filter(tile => first.shared_with(second).has(tile.anchor))
  claim if first.shared_with(second).is_empty() { clipped.size == 0 }

  if tiles.size > 0 { clipping_twice(tiles[1..], first, second) }
}

fn Half.collect(self, level: Level, wanted: Level, area: Area, edit found: List<Tile>) {
  claim found == old found + all_within(self, level, wanted).filter(tile => area.has(tile.anchor))

  if level <= wanted {
    if @hand == :right and area.has(@anchor) { found.push(@diamond()) }
    return
  }

  shared = @bounds(level).shared_with(area)
  spec inside = @parts(level).flat_map(part => all_within(part, level - 1, wanted))
  proof clipping_twice(inside, @bounds(level), area)
  if shared.is_empty() { return }

  parts = @parts(level)
  for i, part in parts {
    invariant found
      == old found + parts[..i]
        .flat_map(done => all_within(done, level - 1, wanted))
        .filter(tile => shared.has(tile.anchor))

    part.collect(level - 1, wanted, shared, edit found)
  }
}

// The diamonds of one level that have their anchors in an area.
pub fn tiles_in(area: Area, level: Level = 0) -> List<Tile> {
  claim result == whole_floor(level).filter(tile => area.has(tile.anchor))

  var found = List<Tile>()
  for half in star { half.collect(top_level, level, area, edit found) }

  found
}

pub fn has(tile: Tile) -> Bool {
  claim result == whole_floor(0).has(tile)

  tiles_in(Area.around(tile.anchor, 0)).has(tile)
}

// Every diamond that shows in an area, or that has a mark which may hang over into it.
pub fn tiles_over(area: Area, level: Level = 0) -> List<Tile> {
  tiles_in(area.grown(2 * Point {}.step(0, level: level).x), level: level)
}
