// Join them up, on the page.
import test_tabs { css, open_tab }
import ./helpers { mark_counts, open_bare, open_with, saved_design, stroke_on, stroke_through }
import ./rules/design { Design }
import ./rules/runs
import ./rules/spine

with test_tabs

test "Join them up closes every matching point, as one step" {
  tab = open_tab("/")
  expect tab.is_visible("There are no loose ends.") and tab.is_disabled("Join them up")
  tab.click("Line")
  stroke_on(tab, "The thin tile", (761.0, 0.0), (761.0, -250.0))
  expect tab.is_visible("Loose ends wait at 1 point.")
  tab.click("Join them up")

  // The thick tile gets a line from A to D, and the thin one a short one from H.
  expect mark_counts(tab) == (4, 4) and tab.count(css(".open-gate")) == 0
  tab.click("Undo")
  expect mark_counts(tab) == (3, 3)
}

test "Join them up keeps its lines within their tiles, where a rub erases them" {
  tab = open_with(Design())
  tab.click("Line")
  stroke_through(tab, [(186, 407), (321, 402)])
  tab.click("Join them up")
  drawn = saved_design(tab).marks
  expect tab.is_visible("There are no loose ends.") and drawn[2].gates()[0].edge == :h
  for mark in drawn {
    expect spine.of(mark).all(spot => runs.nearest_border(mark.kind, spot).1 > -2.0)
  }

  tab.click("Erase")
  stroke_through(tab, [(95, 380), (85, 450)])
  expect saved_design(tab).marks == drawn[..2]
}

test "the key J joins them up as the button does, and pressing it again makes no step" {
  tab = open_bare("Line")
  stroke_through(tab, [(186, 407), (321, 402)])
  drawn = saved_design(tab)
  tab.click("Join them up")
  joined = saved_design(tab)
  tab.click("Undo")
  tab.press("j")
  expect saved_design(tab) == joined and joined.marks.size == 3
  tab.press("j")
  tab.click("Undo")
  expect saved_design(tab) == drawn and drawn.marks.size == 1
}
