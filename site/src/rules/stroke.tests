import random
import ./design { Design }
import ./doodles { somewhere }
import ./marks { End }
import ./patterns
import ./plane { vec }
import ./samples { at, ending_at, inside }

// These strokes are on the middle star, where edge A of the tile below the x axis meets edge D of
// the tile above it.
const line_pen = Pen { brush: :line }

fn ends(made: [Mark]) -> List<(End, End)> { made.map(mark => (mark.start, mark.finish)) }

test "a stroke over an edge makes two marks that join" {
  made = on_floor([vec(600.0, 400.0), vec(600.0, -400.0)], line_pen, [])
  expect ends(made) == [(inside(600, 400), at(:a, 600)), (at(:d, 600), inside(566, 447))]
}

test "a crossing is pulled to a matching point, on both of its tiles" {
  made = on_floor([vec(600.0, 400.0), vec(600.0, -400.0)], line_pen, [ending_at(:e, 700)])
  expect ends(made) == [(inside(600, 400), at(:a, 700)), (at(:d, 700), inside(566, 447))]
}

test "a pen that's lifted near a matching point is pulled to it, from either side of the edge" {
  made =
    on_floor([vec(600.0, 500.0), vec(600.0, each(90.0, -60.0))], line_pen, [ending_at(:d, 650)])
  expect ends(made) == [(inside(600, 500), at(:a, 650))]
}

test "with no matching point, the same pen stays where it's lifted" {
  made = on_floor([vec(600.0, 500.0), vec(600.0, 90.0)], line_pen, [ending_at(:b, 650)])
  expect ends(made) == [(inside(600, 500), inside(600, 90))]
}

test "on the thin tile, an end on E is pulled to a mark on A and not to one on H" {
  path = [vec(200.0, 300.0), vec(400.0, -100.0)]
  expect on_lone_tile(:thin, path, line_pen, [ending_at(:a, 700)])[0].finish == at(:e, 700)
  expect on_lone_tile(:thin, path, line_pen, [ending_at(:h, 700)])[0].finish == at(:e, 650)
}

test "a slip of the hand makes no mark" {
  expect on_floor([], line_pen, []).is_empty()
  expect on_floor([vec(600.0, 400.0), vec(610.0, 410.0)], line_pen, []).is_empty()
  expect on_floor([vec(600.0, 20.0), vec(600.0, -20.0)], line_pen, []).is_empty()
}

test "a long scribble on one tile still makes one mark" {
  path = List.filled_by(900, i => vec(450.0 + F64(i % 2) * 400.0, 200.0 + F64(i) / 2.0))
  expect on_floor(path, line_pen, []).size == 1
}

test "any stroke makes a chain of marks, each of which meets the next" (
  stops: List<(i16, i16)>,
  brush: Brush,
) {
  made = on_floor(
    stops.map(((x, y)) => vec(F64(x), F64(y)) / 16.0),
    Pen { brush },
    patterns.marks_of(:lizards),
  )
  for i in 1..made.size {
    (:at_gate(exit), :at_gate(entry)) =
      (made[i - 1].finish, made[i].start) else panic("the chain is broken")
    expect edges.can_meet(exit.edge, entry.edge) and exit.along == entry.along
  }
}

test "any stroke over a lone tile marks only that tile" (
  stops: List<(i16, i16)>,
  kind: Kind,
  brush: Brush,
) {
  made = on_lone_tile(kind, stops.map(((x, y)) => vec(F64(x), F64(y)) / 24.0), Pen { brush }, [])
  expect made.all(mark => mark.kind == kind)
}

test "a lizard keeps its head near a bare edge, where a line would be pulled onto it" {
  path = [vec(600.0, 600.0), vec(600.0, 30.0)]
  expect on_floor(path, Pen {}, [])[0].finish == inside(600, 30)
  expect on_floor(path, line_pen, [])[0].finish == at(:a, 600)
}

test "an end that only just overshoots its edge isn't pulled to a mark that it can't meet" {
  // D meets H, but the scrap of line on D is dropped, and A doesn't meet H.
  (path, drawn) = ([vec(600.0, 500.0), vec(600.0, -25.0)], [ending_at(:h, 700)])
  expect ends(on_floor(path, line_pen, drawn)) == [(inside(600, 500), at(:a, 600))]
  expect ends(on_floor(path.reversed(), line_pen, drawn)) == [(at(:a, 600), inside(600, 500))]
}

test "an end that overshoots its edge is still pulled to a mark that it can meet" {
  (path, drawn) = ([vec(600.0, 500.0), vec(600.0, -25.0)], [ending_at(:h, 610), ending_at(:e, 700)])
  expect ends(on_floor(path, line_pen, drawn)) == [(inside(600, 500), at(:a, 700))]
  expect ends(on_floor(path.reversed(), line_pen, drawn)) == [(at(:a, 700), inside(600, 500))]
}

test "the last mark that there's room for isn't pulled by the edge beyond it" {
  path = [vec(600.0, 400.0), vec(600.0, -400.0)]
  with_room_for = each(1, 2)
  drawn = List.filled(design.most_marks - with_room_for, ending_at(:h, 700))
  expect on_floor(path, line_pen, drawn)[0].finish
    == at(:a, if with_room_for == 1 { 600 } else { 700 })
}

test "a crossing with nothing to meet is kept clear of the corners, by the brush's width" {
  (brush, x, along) =
    each((Brush.line, 10.0, 28), (Brush.lizard, 10.0, 78), (Brush.lizard, 990.0, 922))
  made =
    on_lone_tile(:thick, [vec(x + 200.0, 500.0), vec(x, 1.0), vec(x, -100.0)], Pen { brush }, [])
  expect made[0].finish == at(:a, along)
}

test "a line that stops within a quarter of its reach of a bare edge is put on it, and a lizard within a twelfth" {
  (brush, nearest_left) = each((Brush.line, 38), (Brush.lizard, 13))
  for depth in [nearest_left - 1, nearest_left] {
    made = on_floor([vec(600.0, 600.0), vec(600.0, F64(depth))], Pen { brush }, [])
    expect made[0].finish == if depth == nearest_left { inside(600, depth) } else { at(:a, 600) }
  }
}

// The ends that were left all but on one that they could meet, and not on any. `ends` are in the
// order that they were drawn.
fn near_misses(ends: [Gate], brush: Brush) -> List<Gate> {
  var missed = List<Gate>()
  for i, end in ends {
    is_near = ends[..i].any(
      other => edges.can_meet(end.edge, other.edge)
        and F64((end.along - other.along).abs()) < brush.half_width
    )
    if is_near and not ends[..i].any(other => other.along == end.along) { missed.push(end) }
  }

  missed
}

test "no end is left all but touching one that it could meet" (seed: u64, brush: Brush) {
  var dice = random.new(seed), drawn = List<Mark>()
  for _ in 0..3 {
    path = List.filled_by(3, _ => plane.of(somewhere(1200, edit dice)))
    drawn += if dice.chance(0.5) {
      on_floor(path, Pen { brush }, drawn)
    } else {
      on_lone_tile(Kind.all[dice.below(2)], path, Pen { brush }, drawn)
    }
  }

  expect near_misses(Design.of(drawn).marks.flat_map(mark => mark.gates()), brush) == []
}
