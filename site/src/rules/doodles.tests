// Designs for the tests of random touches.
import random { Rng }
import ../picture/snapshot { Snapshot }
import ../scene { Scene }
import ./creatures { Joints, Piece }
import ./design { Design }
import ./grid { Area, Point }
import ./marks { Brush, Mark }
import ./paint { Paint, Touch }
import ./patterns
import ./plane
import ./samples { net }
import ./stroke { Pen }
import ./tile { Kind, Tile }

pub type Doodle = one_net | ribbons | garlands | lace | freehand

pub fn marks_of(doodle: Doodle, edit dice: Rng) -> List<Mark> {
  match doodle {
    :one_net => net
    :ribbons => patterns.marks_of(:ribbons)
    :garlands => patterns.marks_of(:garlands)
    :lace => patterns.marks_of(:lace)
    :freehand => ten_strokes(edit dice)
  }
}

fn ten_strokes(edit dice: Rng) -> List<Mark> {
  var made = Design()
  for _ in 0..10 { _ = made.add(any_stroke(made.marks, edit dice)) }
  made.marks
}

// Strokes until there's no room for more. So many lines mostly join into one tangle.
pub fn full_tiles(edit dice: Rng) -> List<Mark> {
  var made = Design()
  while made.add(any_stroke(made.marks, edit dice)) {}
  made.marks
}

pub fn any_stroke(drawn: [Mark], edit dice: Rng) -> List<Mark> {
  from = plane.of(somewhere(3000, edit dice))
  to = from + plane.of(somewhere(1000, edit dice))
  stroke.on_floor([from, to], Pen { brush: :line }, drawn)
}

pub fn somewhere(most: Int, edit dice: Rng) -> Point {
  Point { x: dice.between(-most, most), y: dice.between(-most, most) }
}

// Colors ribbons that cross the one from A to C on the middle tile, which stays bare. They're
// touched `spacing` pieces apart along it. Two ribbons cross only once, so they're all different.
pub fn colored_ribbons(count: Int, spacing: Int = 1) -> Design {
  var made = Design.of(patterns.marks_of(:ribbons))
  bare = paint.around(Joints.of(made.marks), Piece { tile: Tile { kind: :thick }, mark: 0 })
  pieces = bare.pieces.keys()
  for i in 0..count {
    crossed = pieces[i * spacing]
    piece = Piece { ..crossed, mark: crossed.mark ^ 1 }
    expect made.color(Touch { piece, paint: Paint.all[i % Paint.all.size] })
  }

  made
}

// The first mark of a stroke with a turn or two in it, of any length, on a large tile.
pub fn any_mark(brush: Brush, edit dice: Rng) -> Mark {
  loop {
    kind = Kind.all[dice.below(2)]
    (middle, size) =
      (plane.middle_of(Tile { kind }) + plane.of(somewhere(500, edit dice)), dice.between(50, 800))
    path = List.filled_by(dice.between(2, 4), _ => middle + plane.of(somewhere(size, edit dice)))
    if stroke.on_lone_tile(kind, path, Pen { brush }, []).first() is some(mark) { return mark }
  }
}

// The marks as they're drawn in a saved picture.
pub fn picture_of(drawn: [Mark]) -> Scene {
  area = Area.around(Point {}, 1)
  scene.in_svg(Snapshot { area, width: 1, height: 1, tiles: [], drawn, painted: [] }.svg())
}
