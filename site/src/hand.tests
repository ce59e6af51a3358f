import test_tabs { css, open_tab }
import ./helpers {
  begin_stroke, drag, draw_stroke, line_ends, mark_counts, open_bare, open_with, pixel,
  point_at_floor, saved_design, tap_floor, the_floor,
}
import ./rules/camera { Camera }
import ./rules/creatures { Piece }
import ./rules/design { Design }
import ./rules/paint { Paint, Touch }
import ./rules/plane { vec }
import ./rules/samples { at, dash, gate, inside, lizard }
import ./rules/tile { Tile }

with test_tabs

test "a stroke spreads as it's drawn, and stays when it ends" {
  tab = open_tab("/")
  begin_stroke(tab)
  expect mark_counts(tab, artwork: "draft") == (2, 0) and mark_counts(tab) == (3, 2)
  tab.pointer_up()
  expect mark_counts(tab, artwork: "draft") == (0, 0) and mark_counts(tab) == (5, 2)
}

test "a line is kept in its tile's own coordinates, in the chosen ink" {
  tab = open_bare("Line")
  tab.click("Clay")
  draw_stroke(tab)
  expect line_ends(tab, 1) == ("750 0", "750 500")
  expect tab.attribute(css("#marks-thick > g:last-child"), "color") == "#b3806a"
}

test "a stroke is one step to undo and redo" {
  tab = open_tab("/")
  expect tab.is_disabled("Undo")
  draw_stroke(tab)
  tab.click("Undo")
  expect mark_counts(tab) == (3, 2) and tab.is_disabled("Undo")
  tab.click("Redo")
  expect mark_counts(tab) == (5, 2) and tab.is_disabled("Redo")
}

test "the eraser takes a mark off every tile, by a touch or a rub" {
  tab = open_tab("/")
  tab.click("Clear")
  draw_stroke(tab)
  tab.click("Erase")
  tap_floor(tab, 750.0, 400.0)
  expect mark_counts(tab) == (1, 0)

  point_at_floor(tab, 900.0, -40.0)
  tab.pointer_down()
  point_at_floor(tab, 680.0, -40.0)
  expect tab.count(css(".fading")) == 1
  tab.pointer_up()
  expect mark_counts(tab) == (0, 0)
}

test "a stroke that's interrupted, or that becomes a pinch, leaves no mark" {
  tab = open_tab("/")
  (x, y) = pixel(tab, 750.0, -500.0)
  tab.finger_down(the_floor, x, y)
  tab.finger_move(the_floor, x, y + 90.0)
  expect mark_counts(tab, artwork: "draft") != (0, 0)
  if each(true, false) {
    tab.cancel_touch()
  } else {
    tab.finger_down(the_floor, x + 100.0, y, finger: 2)
    tab.finger_move(the_floor, x + 200.0, y, finger: 2)
    tab.finger_up(finger: 2)
    tab.finger_move(the_floor, x, y + 150.0)
    tab.finger_up()
  }

  expect mark_counts(tab, artwork: "draft") == (0, 0) and tab.is_disabled("Undo")
}

test "when the tiles are full, the page keeps what fits and says so" {
  set_time_limit(120s)
  tab = open_tab("/")
  point_at_floor(tab, -5000.0, -3000.0)
  tab.pointer_down()
  for i in 0..4 {
    point_at_floor(tab, if i % 2 == 0 { 5000.0 } else { -5000.0 }, F64(i) * 700.0 - 2000.0)
  }

  tab.pointer_up()
  (thick, thin) = mark_counts(tab)
  expect thick + thin == 48
  expect tab.is_visible("The tiles are full. Erase some marks to make room for more.")
}

test "one rub erases the marks that it passes over, and the others keep their colors" {
  var made = Design.of([dash(150), dash(700), dash(400), dash(850)])
  for mark in 0..4 {
    expect made.color(Touch {
      piece: Piece { tile: Tile { kind: :thick }, mark },
      paint: Paint.all[mark],
    })
  }

  tab = open_with(made)
  tab.click("Erase")
  point_at_floor(tab, 650.0, 60.0)
  tab.pointer_down()
  point_at_floor(tab, 650.0, 520.0)
  tab.pointer_up()
  left = saved_design(tab)
  expect left.marks == [dash(700), dash(850)]
  expect left.touches.map(touch => (touch.piece.mark, touch.paint))
    == [(0, Paint.coral), (1, Paint.violet)]
  expect tab.count(css(".coats > path")) == 2
  expect tab.count(css(".coats > .violet[marker-start$='-1)']")) == 1
}

test "however far in the view is zoomed, a lizard is pulled to an end that it would overlap" {
  waiting = lizard(inside(0, 300), at(:e, 700))
  tab = open_with(Design.of([waiting]), camera: Camera { center: vec(600.0, 0.0), zoom: 480.0 })
  stage = tab.bounding_box(the_floor)
  drag(
    tab,
    (stage.width / 2.0, stage.height / 2.0 + 200.0),
    (stage.width / 2.0, stage.height / 2.0 - 200.0),
  )
  expect saved_design(tab).marks.map(mark => mark.gates())
    == [[gate(:e, 700)], [gate(:a, 700)], [gate(:d, 700)]]
}
