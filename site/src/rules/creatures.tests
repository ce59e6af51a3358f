import random
import ./doodles { Doodle }
import ./floor
import ./grid { Point }
import ./plane
import ./runs
import ./samples { at, between, inside, line, lizard, net }
import ./spine
import ./stroke { Pen }
import ./tile { Kind }

const middle = Area.around(Point {}, 3000)
const first_tile = Tile { kind: :thick }

fn traced(drawn: [Mark], start: Piece, in_view: Area, most_outside: Int = patience) -> Creature {
  var remembered = Atlas()
  Joints.of(drawn).trace(start, in_view, edit remembered, most_outside: most_outside)
}

fn size_from_first(drawn: [Mark]) -> Int {
  traced(drawn, Piece { tile: first_tile, mark: 0 }, middle).pieces.size
}

test "an arc round the anchor makes a ring of five on the middle star" {
  expect size_from_first([line(at(:a, 500), at(:d, 500))]) == 5
}

test "ends that miss each other aren't joined" {
  expect size_from_first([line(at(:a, 500), at(:d, 501))]) == 1
}

test "a line joins one that it stops on, but not one that it crosses, and a head joins nothing" {
  bar = line(inside(300, 400), inside(900, 400))
  expect size_from_first([bar, line(inside(600, 100), inside(600, 390))]) == 2
  expect size_from_first([bar, line(inside(600, 100), inside(600, 700))]) == 1
  expect size_from_first([bar, lizard(inside(600, 100), inside(600, 390))]) == 1
}

test "marks that share a gate are joined, even with nothing beyond it" {
  expect size_from_first([line(at(:b, 500), inside(600, 300)), line(at(:b, 500), inside(700, 700))])
    == 2
}

test "a net that never ends is followed all over a view that's far from where it was touched" {
  far = Area.around(Point { x: 300_000, y: -200_000 }, 30_000)
  found = traced(net, Piece { tile: first_tile, mark: 0 }, far)
  expect not found.is_whole
  expect found.pieces.keys().count(piece => far.has(piece.tile.anchor))
    == 3 * floor.tiles_in(far).size
}

// This knows nothing of edges or neighbors. Pieces are joined if they end at one point of the
// floor.
fn by_touching_ends(drawn: [Mark], start: Piece, tiles: [Tile]) -> Set<Piece> {
  var ends = List<(Piece, plane.Vec)>()
  for tile in tiles {
    for i, mark in drawn {
      if mark.kind != tile.kind { continue }
      for end in mark.gates() {
        ends.push((Piece { tile, mark: i }, plane.to_floor(tile, end.spot())))
      }
    }
  }

  var found: List<Piece> = [start], done = 0
  while done < found.size {
    for (_, spot) in ends.filter(((piece, _)) => piece == found[done]) {
      for (other, there) in ends {
        if (there - spot).length() < 3.0 { found.push_unique(other) }
      }
    }

    done += 1
  }

  Set.of(found)
}

test "a creature is just the pieces whose ends touch" (
  links: [(Edge, Bool, Edge, Bool); 6],
  pick: u8,
) {
  drawn = links
    .filter(((from, _, to, _)) => from.kind == to.kind)
    .map(
      ((from, is_low, to, is_also_low)) => lizard(
        at(from, if is_low { 300 } else { 700 }),
        at(to, if is_also_low { 300 } else { 700 }),
      )
    )

  kind = (drawn.first() else return).kind
  choices = floor.tiles_in(middle).filter(tile => tile.kind == kind)
  start = Piece { tile: choices[Int(pick) % choices.size], mark: 0 }
  found = traced(drawn, start, middle, most_outside: 60)
  if not found.pieces.keys().all(piece => middle.grown(4000).has(piece.tile.anchor)) { return }
  expected = by_touching_ends(drawn, start, floor.tiles_in(middle.grown(8000)))
  expect if found.is_whole {
    found.pieces == expected
  } else {
    found.pieces.keys().all(piece => expected.has(piece))
  }
}

test "a line is joined to a mark just when its round end touches that one's body" {
  (brush, widest_gap) = each((Brush.line, 38), (Brush.lizard, 71))
  bar = between(inside(300, 400), inside(900, 400), brush)
  for gap in [widest_gap - 1, widest_gap + 1] {
    stem = line(inside(600, 100), inside(600, 400 - gap))
    expect size_from_first([bar, stem]) == if gap < widest_gap { 2 } else { 1 }
    expect size_from_first([stem, bar]) == size_from_first([bar, stem])
  }
}

test "a line is joined to a lizard just when its round end touches what's drawn of that" (
  seed: u64,
) {
  var dice = random.new(seed)
  bar = doodles.any_mark(:lizard, edit dice)
  (picture, curve) = (doodles.picture_of([bar]), spine.of(bar))
  for _ in 0..40 {
    stop =
      plane.rounded(curve[dice.below(curve.size)] + plane.of(doodles.somewhere(120, edit dice)))
    stem = line(inside(-2000, -2000), :inside(stop), kind: bar.kind)
    gap = picture.gap_to_body(0, plane.of(stop))

    // The picture's paths are rounded to whole numbers, so an end that only grazes isn't judged.
    if (gap - 19.0).abs() < 1.5 { continue }
    expect Joints.of([bar, stem]).on_same_tile[0].has(1) == (gap < 19.0)
    expect Joints.of([stem, bar]).on_same_tile[0].has(1) == (gap < 19.0)
  }
}

test "a line is joined to the mark that its pen stops on, anywhere on a tile" (
  kind: Kind,
  brush: Brush,
  seed: u64,
) {
  var dice = random.new(seed)
  center = plane.middle_of(Tile { kind })
  path = List.filled_by(2, _ => center + plane.of(doodles.somewhere(900, edit dice)))
  bar = stroke.on_lone_tile(kind, path, Pen { brush }, []).first() else return
  picture = doodles.picture_of([bar])

  // A tail that's stretched by a sharp corner may hang over the edge, where a pen is off the tile.
  for stop in spine.of(bar).filter(spot => runs.nearest_border(kind, spot).1 >= 0.0) {
    stem =
      stroke.on_lone_tile(kind, [center, stop], Pen { brush: :line }, [bar]).first() else continue

    // An end may be pulled off the mark, to meet one on the next tile or to keep clear of a corner.
    if stem.finish is :at_gate(end) {
      is_pulled = bar.gates().any(other => other.along == end.along and other.edge != end.edge)
      if is_pulled or not 30 < end.along < 970 { continue }

      // Putting it on the edge can take it clear of a thin tail too. The test above judges those.
      if brush == :lizard and picture.gap_to_body(0, end.spot()) > 17.5 { continue }
    }

    expect Joints.of([bar, stem]).on_same_tile == [[1], [0]]
  }
}

test "a line that's put on an edge is joined to a tail only if it still touches that" {
  (depth, size) = each((15, 2), (29, 1))
  tail = lizard(inside(500, depth), inside(800, 600))
  expect size_from_first([tail, line(inside(300, 300), at(:a, 500))]) == size
}

test "a line that goes on over an edge only crosses the mark that's there" {
  (bar, stem) = (line(inside(300, 20), inside(900, 20)), line(inside(600, 500), at(:a, 500)))
  expect size_from_first([bar, stem, line(at(:d, 500), inside(600, 700))]) == 1
}

test "marks on different kinds of tile aren't joined for having the same coordinates" {
  expect size_from_first([
    line(inside(100, 200), inside(300, 200)),
    line(inside(100, 200), inside(200, 400), kind: :thin),
  ]) == 1
}

// The claims count a way from either piece to the other, but a creature is only followed forward.
test "a piece that another runs into runs back into it" (doodle: Doodle, seed: u64) {
  var dice = random.new(seed)
  drawn = doodles.marks_of(doodle, edit dice)
  joints = Joints.of(drawn)
  for tile in floor.tiles_in(Area.around(doodles.somewhere(400_000_000, edit dice), 500)) {
    for i, mark in drawn {
      piece = Piece { tile, mark: i }
      if mark.kind == tile.kind {
        expect joints.joined_to(piece).all(next => joints.joined_to(next).has(piece))
      }
    }
  }
}
