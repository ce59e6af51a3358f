import test_tabs { BrowserTab, css, open_tab }
import ./helpers { drag, draw_stroke, point_at_floor, tap_floor }

with test_tabs

fn pieces_painted(tab: BrowserTab, color: Str) -> Int { tab.count(css(".coats > .{color}")) }

fn remark(tab: BrowserTab) -> Text { tab.texts(css(".hint"))[0] }

// Draws an arc round the middle, from edge to edge of one tile, which makes a ring of five.
fn draw_ring(tab: BrowserTab) {
  tab.click("Clear")
  tab.click("Line")
  point_at_floor(tab, 250.0, 0.0)
  tab.pointer_down()
  point_at_floor(tab, 202.0, 147.0)
  point_at_floor(tab, 77.0, 238.0)
  tab.pointer_up()
}

test "touching a line colors its whole ring, and touching it again washes it" {
  tab = open_tab("/")
  draw_ring(tab)
  tab.click("Color")
  tab.click("Lime")
  tap_floor(tab, -250.0, 0.0)
  expect pieces_painted(tab, "lime") == 5 and remark(tab) == "A ring of 5 pieces."
  tap_floor(tab, 0.0, 250.0)
  expect pieces_painted(tab, "lime") == 0
}

test "another color replaces the first, and Undo brings that back" {
  tab = open_tab("/")
  draw_ring(tab)
  tab.click("Color")
  tab.click("Lime")
  tap_floor(tab, -250.0, 0.0)
  tab.click("Violet")
  tap_floor(tab, 0.0, 250.0)
  expect (pieces_painted(tab, "lime"), pieces_painted(tab, "violet")) == (0, 5)
  tab.click("Undo")
  expect (pieces_painted(tab, "lime"), pieces_painted(tab, "violet")) == (5, 0)
}

test "a touch on bare floor changes nothing" {
  tab = open_tab("/")
  tap_floor(tab, 0.0, 0.0)
  expect tab.is_disabled("Undo")
}

test "a color is still there after panning away and back" {
  tab = open_tab("/")
  draw_ring(tab)
  tab.click("Color")
  tab.click("Lime")
  tap_floor(tab, -250.0, 0.0)
  for _ in 0..3 { drag(tab, (700.0, 600.0), (100.0, 200.0)) }
  expect pieces_painted(tab, "lime") == 0
  for _ in 0..3 { drag(tab, (100.0, 200.0), (700.0, 600.0)) }
  expect pieces_painted(tab, "lime") == 5
}

test "Color all gives creatures of one length one color, and can be turned off" {
  tab = open_tab("/")
  tab.click("Patterns")
  tab.click("Garlands")
  tab.click("Color all")
  in_middle = "[transform^='translate(0 0)']"
  expect tab.count(css(".coats > .rose{in_middle}[marker-start$='-0)']")) == 5
  expect tab.count(css(".coats > path")) == 2 * tab.count(css(".stage .stamps.marks > path"))
  tab.click("Color all")
  expect tab.count(css(".coats > path")) == 0
}

test "paint is the chosen color, and lies on the touched tile however far out that is" {
  tab = open_tab("/")
  tab.click("Clear")
  tab.click("Jump far away")
  tab.click("Line")
  draw_stroke(tab)
  tab.click("Color")
  tab.click("Sky")
  tap_floor(tab, 750.0, 0.0)
  first = css(".coats > path:first-child")
  marker = (tab.attribute(first, "marker-start") else "").replace("url(", "").replace(")", "")
  expect tab.attribute(css("{marker} use"), "color") == "#5ccfff"
  expect tab.count(
    css(".stage .stamps.marks > [transform='{tab.attribute(first, "transform") else ""}']")
  ) > 0
}
