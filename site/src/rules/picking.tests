import ./grid { Point }
import ./plane { vec }
import ./tile { Kind }

fn across(kind: Kind, y: Int) -> Mark {
  Mark {
    kind,
    brush: :line,
    start: :inside(Point { x: 300, y }),
    finish: :inside(Point { x: 900, y }),
  }
}

const drawn = [across(:thick, 200), across(:thick, 400), across(:thin, 300), across(:thick, 410)]

test "the nearest mark of the tile's own kind is picked, or the top one of two" {
  expect piece_near(drawn, [Tile { kind: :thick }], vec(600.0, 290.0), 100.0)?.mark == 0
  expect piece_near(drawn, [Tile { kind: :thick }], vec(600.0, 290.0), 50.0)?.mark is none
  expect piece_near(drawn, [Tile { kind: :thick }], vec(600.0, 400.0), 50.0)?.mark == 3
}

test "a stroke passes over the marks that it crosses" {
  expect marks_under(drawn, runs.over_lone_tile(:thick, [vec(600.0, 250.0), vec(600.0, 800.0)]))
    == [1, 3]
}
