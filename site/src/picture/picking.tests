import random { Rng }
import ../rules/design { Design }
import ../rules/doodles { somewhere }
import ../rules/grid { Point }
import ../rules/marks { Brush }
import ../rules/patterns
import ../rules/pentagrid
import ../rules/plane { vec }
import ../rules/samples { dash }
import ../rules/spine
import ../rules/stroke { Pen }
import ../scene { Scene }
import ./snapshot { Snapshot }
import ../rules/pieces

const drawn = [
  dash(200, from: 300),
  dash(400, from: 300),
  dash(300, from: 300, kind: :thin),
  dash(410, from: 300),
]

test "the nearest mark of the tile's own kind is picked, or the top one of two" {
  expect piece_near(drawn, [Tile { kind: :thick }], Colors(), vec(600.0, 290.0), 100.0)?.mark == 0
  expect piece_near(drawn, [Tile { kind: :thick }], Colors(), vec(600.0, 290.0), 50.0)?.mark is none
  expect piece_near(drawn, [Tile { kind: :thick }], Colors(), vec(600.0, 400.0), 50.0)?.mark == 3
}

test "a stroke passes over the marks that it crosses" {
  silhouettes = drawn.map(Silhouette.without_legs)
  expect marks_under(silhouettes, [Tile { kind: :thick }], vec(600.0, 250.0), vec(600.0, 800.0))
    == [drawn[1], drawn[3]]
}

test "one long step passes over even the thinnest tip of a tail" {
  lizard = Mark { ..dash(400, from: 300), brush: :lizard }
  (silhouettes, tiles) = ([Silhouette.without_legs(lizard)], [Tile { kind: :thick }])
  expect marks_under(silhouettes, tiles, vec(303.0, -9000.0), vec(303.0, 9000.0)) == [lizard]
  expect marks_under(silhouettes, tiles, vec(297.0, -9000.0), vec(297.0, 9000.0)) == []
  expect marks_on_floor(silhouettes, vec(-9000.0, 4.0), vec(9000.0, 4.0)) == [lizard]
}

// Lizards that join up, with a few strokes of either brush over them.
fn crowded_tiles(edit dice: Rng) -> List<Mark> {
  var made = Design.of(patterns.surprise(u64(dice.below(1000))))
  for brush in Brush.all {
    path = List.filled_by(2, _ => plane.of(somewhere(900, edit dice)))
    _ = made.add(stroke.on_floor(path, Pen { brush }, made.marks))
  }

  made.marks
}

type Seed = u64 where it < 12

test "wherever a piece shows in the picture, that's the one that's picked" (seed: Seed) {
  set_time_limit(120s)
  var dice = random.new(seed), colors = Colors()
  crowd = crowded_tiles(edit dice)
  area = Area { left: 0, top: 0, right: 2000, bottom: 2000 }
  tiles = floor.tiles_over(area)
  for tile in tiles {
    for mark in 0..crowd.size {
      if dice.chance(0.3) { colors[Piece { tile, mark }] = :sky }
    }
  }

  painted = pieces.in_order(crowd, tiles, colors)
  picture =
    scene.in_svg(Snapshot { area, width: 2000, height: 2000, tiles, drawn: crowd, painted }.svg())
  var checked = 0
  for _ in 0..200 {
    spot = vec(dice.float(), dice.float()) * 2000.0
    shown = picture.figure_at(spot) else continue

    // The picture's paths are rounded to whole numbers, so a spot right by a border isn't judged.
    nudges = [vec(-1.5, -1.5), vec(-1.5, 1.5), vec(1.5, -1.5), vec(1.5, 1.5)]
    if nudges.any(nudge => picture.figure_at(spot + nudge) != shown) { continue }
    picked = piece_on_floor(crowd, colors, spot, 50.0)
    expect picked.map(it => ("#mark-{it.mark}", plane.of(it.tile.anchor), F64(it.tile.turn * 36)))
      == shown
    checked += 1
  }

  expect checked > 20
}

// A mark of either brush, which is as likely as not to have an end off its tile.
fn stray_mark(edit dice: Rng) -> Mark {
  mark = doodles.any_mark(Brush.all[dice.below(2)], edit dice)
  if dice.chance(0.5) { return mark }
  tip = plane.rounded(
    plane.middle_of(Tile { kind: mark.kind }) + plane.of(somewhere(600, edit dice))
  )
  Mark { ..mark, finish: :inside(tip) }
}

// Whether these spots pass over a mark's body in the picture. It's none if they only graze it.
fn passes_over(picture: Scene, mark: Int, spots: [Vec]) -> Bool? {
  near = spots.filter(spot => spot.length() < 2200.0 and picture.gap_to_body(mark, spot) < 3.0)
  if near.is_empty() { return false }
  nudges = [vec(-1.5, -1.5), vec(-1.5, 1.5), vec(1.5, -1.5), vec(1.5, 1.5)]
  is_well_over =
    near.any(spot => nudges.all(nudge => picture.gap_to_body(mark, spot + nudge) == 0.0))
  if is_well_over { true } else { none }
}

test "a rub takes just the marks whose bodies it passes over, on their own tiles or off them" (
  seed: Seed,
) {
  set_time_limit(120s)
  var dice = random.new(seed), hits = 0
  strays = List.filled_by(4, _ => stray_mark(edit dice))
  (picture, silhouettes) = (doodles.picture_of(strays), strays.map(Silhouette.without_legs))
  for _ in 0..40 {
    aimed = strays[dice.below(strays.size)]
    is_on_floor = dice.chance(0.5)
    middle = if is_on_floor { somewhere(400_000_000, edit dice) } else { Point {} }
    tiles = if is_on_floor {
      pentagrid.tiles_in(Area.around(middle, 6000))
    } else {
      [Tile { kind: aimed.kind }]
    }

    // The rub begins by some point of a mark, on a tile that has others all round it.
    home = tiles.first_where(
      tile => tile.kind == aimed.kind and Area.around(middle, 2000).has(tile.anchor)
    ) else panic("there's none")
    curve = spine.of(aimed)
    from = plane.to_floor(home, curve[dice.below(curve.size)] + plane.of(somewhere(100, edit dice)))
    to = from + plane.of(somewhere(100, edit dice))
    found = if is_on_floor {
      marks_on_floor(silhouettes, from, to)
    } else {
      marks_under(silhouettes, tiles, from, to)
    }

    for i, mark in strays {
      spots = tiles
        .filter(tile => tile.kind == mark.kind)
        .flat_map(
          tile => List.filled_by(51, step => plane.to_tile(tile, from.mix(to, F64(step) / 50.0)))
        )
      expect found.has(mark) == (passes_over(picture, i, spots) else continue)
      if found.has(mark) { hits += 1 }
    }
  }

  expect hits > 5
}
