// What a jump of the view does to a press that's still held.
import test_tabs { BrowserTab, css }
import ./helpers { draw_stroke, mark_counts, open_with, point_at_window, saved_design }
import ./rules/design { Design }
import ./rules/patterns

with test_tabs

const ribbons = Design.of(patterns.marks_of(:ribbons))

fn press_by_keys(tab: BrowserTab, button: Str) {
  tab.focus(button)
  tab.press("enter")
}

test "a jump in mid-stroke drops the stroke, and the next one works as usual" {
  set_time_limit(120s)
  tab = open_with(ribbons)
  tab.click(each("Lizard", "Line", "Erase", "Reshape"))
  point_at_window(tab, 886, 402)
  tab.pointer_down()
  point_at_window(tab, 876, 402)
  press_by_keys(tab, "Jump far away")
  expect tab.has_text(css(".hint"), "tiles from the middle.")
  point_at_window(tab, 871, 402)
  tab.pointer_up()
  expect saved_design(tab) == ribbons and tab.is_disabled("Undo")

  tab.click("Line")
  draw_stroke(tab)
  expect mark_counts(tab) != (2, 2)
}
