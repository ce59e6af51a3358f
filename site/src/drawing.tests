import test_tabs { css, open_blank_tab, open_tab }
import ./helpers { draw_stroke, mark_counts, pick_pattern }

with test_tabs

test "marks and colors are still there after a reload" {
  tab = open_tab("/")
  draw_stroke(tab)
  colored = tab.count(css(".coats > path"))
  tab.reload()
  expect mark_counts(tab) == (5, 2) and tab.count(css(".coats > path")) == colored and colored > 0
}

test "two tabs draw on one design, and neither can undo the other's work" {
  (first, second) = (open_tab("/"), open_tab("/"))
  first.click("Clear")
  draw_stroke(second)
  expect mark_counts(first) == (2, 0) and first.is_disabled("Undo")
  draw_stroke(first, x: 300.0)
  expect mark_counts(second) == mark_counts(first) and mark_counts(second).0 > 2
}

test "a saved design that's damaged gives way to the opening one" {
  tab = open_blank_tab()
  missing_mark =
    `{"marks":[],"touches":[{"piece":{"tile":{"kind":"thick"},"mark":3},"paint":"sky"}]}`
  tab.store(:local, "design", each("not json", missing_mark))
  tab.visit("/")
  expect mark_counts(tab) == (3, 2)
}

test "drawing goes on when the browser's storage is full" {
  tab = open_tab("/")
  tab.set_storage_full(true)
  draw_stroke(tab)
  expect mark_counts(tab) == (5, 2)
}

test "Clear and the patterns replace the design, and Undo brings it back" {
  tab = open_tab("/")
  draw_stroke(tab)
  tab.click("Clear")
  tab.click("Clear it")
  expect mark_counts(tab) == (0, 0)
    and tab.is_disabled("Clear")
    and tab.is_visible("The tiles are bare.")
  pick_pattern(tab, "Surprise me")
  expect mark_counts(tab) != (0, 0) and tab.is_visible("There are no loose ends.")
  tab.click("Undo")
  tab.click("Undo")
  expect mark_counts(tab) == (5, 2)
}
