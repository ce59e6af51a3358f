// Drawing with Lizard and Line, on the page.
import test_tabs { css, open_tab }
import ./helpers {
  begin_stroke, drag, draw_stroke, line_ends, mark_counts, open_bare, open_with, point_at_floor,
  saved_design, stroke_through, the_floor,
}
import ./rules/camera { Camera }
import ./rules/design { Design }
import ./rules/plane { vec }
import ./rules/samples { at, gate, inside, lizard }
import ./rules/spine

with test_tabs

test "a stroke spreads as it's drawn, and stays when it ends" {
  tab = open_tab("/")
  begin_stroke(tab)
  expect mark_counts(tab, artwork: "draft") == (2, 0) and mark_counts(tab) == (3, 2)
  tab.pointer_up()
  expect mark_counts(tab, artwork: "draft") == (0, 0) and mark_counts(tab) == (5, 2)
}

test "a line is kept in its tile's own coordinates, in the chosen ink" {
  tab = open_bare("Line")
  tab.click("Clay")
  draw_stroke(tab)
  expect line_ends(tab, 1) == ("750 0", "750 500")
  expect tab.attribute(css("#marks-thick > g:last-child"), "color") == "#b3806a"
}

test "a stroke is one step to undo and redo" {
  tab = open_tab("/")
  expect tab.is_disabled("Undo")
  draw_stroke(tab)
  tab.click("Undo")
  expect mark_counts(tab) == (3, 2) and tab.is_disabled("Undo")
  tab.click("Redo")
  expect mark_counts(tab) == (5, 2) and tab.is_disabled("Redo")
}

test "when the tiles are full, the page keeps what fits and says so" {
  set_time_limit(120s)
  tab = open_tab("/")
  point_at_floor(tab, -5000.0, -3000.0)
  tab.pointer_down()
  for i in 0..4 {
    point_at_floor(tab, if i % 2 == 0 { 5000.0 } else { -5000.0 }, F64(i) * 700.0 - 2000.0)
  }

  tab.pointer_up()
  (thick, thin) = mark_counts(tab)
  expect thick + thin == 48
  expect tab.is_visible("The tiles are full. Erase some marks to make room for more.")
}

test "however far in the view is zoomed, a lizard is pulled to an end that it would overlap" {
  waiting = lizard(inside(0, 300), at(:e, 700))
  tab = open_with(Design.of([waiting]), camera: Camera { center: vec(600.0, 0.0), zoom: 480.0 })
  stage = tab.bounding_box(the_floor)
  drag(
    tab,
    (stage.width / 2.0, stage.height / 2.0 + 200.0),
    (stage.width / 2.0, stage.height / 2.0 - 200.0),
  )
  expect saved_design(tab).marks.map(mark => mark.gates())
    == [[gate(:e, 700)], [gate(:a, 700)], [gate(:d, 700)]]
}

test "a small curl makes a whole lizard, whether or not it's closed" {
  curl = [
    (199, 235), (195, 245), (185, 249), (175, 245), (171, 235), (175, 225), (185, 221), (195, 225),
    (198, 231), (199, 235),
  ]
  tab = open_with(Design())
  stroke_through(tab, curl[..each(9, 10)])
  [lizard] = saved_design(tab).marks else panic("it should make one mark")
  expect lizard.kind == :thick and lizard.gates().is_empty()
  expect spine.length(spine.of(lizard)) > 288.0
}
