import test_tabs { css, open_tab, role }
import ./helpers {
  begin_stroke, count_colored, draw_stroke, mark_counts, pick_pattern, point_at_floor, the_floor,
}

with test_tabs

test "keys pick tools, undo and redo" {
  tab = open_tab("/")
  draw_stroke(tab)
  tab.press("ctrl+z")
  expect mark_counts(tab) == (3, 2)
  tab.press("ctrl+shift+z")
  expect mark_counts(tab) == (5, 2)
  tab.press("e")
  expect tab.texts(css(".tools [aria-pressed=true]")) == ["Erase"]
}

test "Escape drops a stroke, and the rest of the drag does nothing" {
  tab = open_tab("/")
  before = tab.attribute(css(".sheet:first-child"), "style")
  begin_stroke(tab)
  tab.press("escape")
  point_at_floor(tab, 2000.0, 2000.0)
  tab.pointer_up()
  expect tab.is_disabled("Undo") and mark_counts(tab, artwork: "draft") == (0, 0)
  expect tab.attribute(css(".sheet:first-child"), "style") == before
}

test "Escape drops a press that hasn't moved yet, so letting go erases and colors nothing" {
  tab = open_tab("/")
  tab.click(each("Erase", "Lizard", "Line"))

  // These are on the gold ring, and on the large tile's piece of it.
  if each(true, false) {
    point_at_floor(tab, 590.0, 0.0)
  } else {
    tab.point_at(role(:img, "The thick tile"), -220.0, 0.0)
  }

  tab.pointer_down()
  tab.press("escape")
  tab.pointer_up()
  expect tab.is_disabled("Undo")
}

test "the keyboard alone can move the floor and color a creature" {
  tab = open_tab("/")
  pick_pattern(tab, "Garlands")

  // A tenth of the view is a little over one side, and the ring is at 0.78 of one.
  tab.press_in(the_floor, "up")
  tab.press("enter")
  expect tab.texts(css(".hint")) == ["A ring of 5 pieces."] and count_colored(tab, :coral) == 5
}

test "the help opens and closes" {
  tab = open_tab("/")
  tab.press("?")
  expect tab.is_visible(role(:dialog, "How it works"))
  tab.click("Got it")
  expect not tab.is_visible(role(:dialog, "How it works"))
}
