// The eraser, on the floor and on the large tiles.
import test_tabs { css, open_tab }
import ./helpers {
  draw_stroke, line_ends, mark_counts, open_bare, open_with, point_at_floor, point_at_window,
  saved_design, stroke_on, stroke_through, tap_floor,
}
import ./rules/design { Design }
import ./rules/paint { Paint }
import ./rules/samples { dash, touch_on }

with test_tabs

test "the eraser takes a mark off every tile, by a touch or a rub" {
  tab = open_tab("/")
  tab.click("Clear")
  draw_stroke(tab)
  tab.click("Erase")
  tap_floor(tab, 750.0, 400.0)
  expect mark_counts(tab) == (1, 0)

  point_at_floor(tab, 900.0, -40.0)
  tab.pointer_down()
  point_at_floor(tab, 680.0, -40.0)
  expect tab.count(css(".fading")) == 1
  tab.pointer_up()
  expect mark_counts(tab) == (0, 0)
}

test "a touch with the eraser takes a mark off a large tile" {
  tab = open_tab("/")
  stroke_on(tab, "The thick tile", (-700.0, 0.0), (-500.0, 0.0))
  expect mark_counts(tab) == (4, 2)
  tab.click("Erase")
  stroke_on(tab, "The thick tile", (-650.0, 0.0), (-650.0, 0.0))
  expect mark_counts(tab) == (3, 2)
}

test "only the eraser removes a mark that's tapped on a large tile" {
  tab = open_bare("Line")

  // This runs from A to C, through the tile's middle.
  stroke_on(tab, "The thick tile", (-500.0, -363.0), (500.0, 363.0))
  expect mark_counts(tab) == (1, 0)
  for tool in ["Line", "Lizard", "Color", "Move"] {
    tab.click(tool)
    stroke_on(tab, "The thick tile", (0.0, 0.0), (0.0, 0.0))
    expect mark_counts(tab) == (1, 0)
  }

  tab.click("Erase")
  stroke_on(tab, "The thick tile", (0.0, 0.0), (0.0, 0.0))
  expect mark_counts(tab) == (0, 0)
}

test "one rub erases the marks that it passes over, and the others keep their colors" {
  var made = Design.of([dash(150), dash(700), dash(400), dash(850)])
  for mark in 0..4 { expect made.color(touch_on(mark, Paint.all[mark])) }

  tab = open_with(made)
  tab.click("Erase")
  point_at_floor(tab, 650.0, 60.0)
  tab.pointer_down()
  point_at_floor(tab, 650.0, 520.0)
  tab.pointer_up()
  left = saved_design(tab)
  expect left.marks == [dash(700), dash(850)]
  expect left.touches.map(touch => (touch.piece.mark, touch.paint))
    == [(0, Paint.coral), (1, Paint.violet)]
  expect tab.count(css(".coats > path")) == 2
  expect tab.count(css(".coats > .violet[marker-start$='-1)']")) == 1
}

test "a line that sticks out in an old link looks as it did, and a rub out there erases it" {
  set_time_limit(120s)
  tab = open_tab(
    "/#floor=eyJkZXNpZ24iOnsibWFya3MiOlt7ImtpbmQiOiJ0aGluIiwiYnJ1c2giOiJsaW5lIiwiaW5rIjoiYm9uZSIsInN0YXJ0Ijp7Imluc2lkZSI6eyJ4Ijo5OSwieSI6Mjk0fX0sImJlbmRzIjpbeyJ4Ijo1MDEsInkiOjE0N31dLCJmaW5pc2giOnsiYXRfZ2F0ZSI6eyJlZGdlIjoiZSIsImFsb25nIjo5Nn19fSx7ImtpbmQiOiJ0aGljayIsImJydXNoIjoibGluZSIsImluayI6ImJvbmUiLCJzdGFydCI6eyJhdF9nYXRlIjp7ImVkZ2UiOiJhIiwiYWxvbmciOjk2fX0sImJlbmRzIjpbXSwiZmluaXNoIjp7ImF0X2dhdGUiOnsiZWRnZSI6ImQiLCJhbG9uZyI6OTZ9fX0seyJraW5kIjoidGhpbiIsImJydXNoIjoibGluZSIsImluayI6ImJvbmUiLCJzdGFydCI6eyJhdF9nYXRlIjp7ImVkZ2UiOiJoIiwiYWxvbmciOjk2fX0sImJlbmRzIjpbXSwiZmluaXNoIjp7Imluc2lkZSI6eyJ4IjotMzUzLCJ5Ijo2NjJ9fX1dLCJ0b3VjaGVzIjpbXX0sImNhbWVyYSI6eyJjZW50ZXIiOnsieCI6MCwieSI6MH0sInpvb20iOjg0fSwiY29sb3JzX2FsbCI6ZmFsc2V9"
  )
  expect line_ends(tab, 2) == ("-731 532", "-353 662")
  tab.click("Erase")

  // One rub is beside the large tile, and the other is on the floor.
  stroke_through(tab, each([(95, 420), (85, 450)], [(886, 312), (883, 334)]))
  expect saved_design(tab).marks.map(mark => mark.gates()[0].edge.letter) == ["E", "A"]
}

test "a rub goes on through an Undo, and erases only the mark that it passed over" {
  tab = open_bare("Line")
  for y in [210, 260] { stroke_through(tab, [(150, y), (220, y)]) }
  [first, second] = saved_design(tab).marks else panic("it should make two marks")
  tab.click("Erase")
  stroke_through(tab, [(185, 210)])
  expect saved_design(tab).marks == [second]

  point_at_window(tab, 185, 245)
  tab.pointer_down()
  point_at_window(tab, 185, 275)
  tab.press("ctrl+z")
  expect saved_design(tab).marks == [first, second]
  tab.pointer_up()
  expect saved_design(tab).marks == [first]
}
