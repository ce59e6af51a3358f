import test_tabs { css, open_tab }
import ./helpers { draw_stroke, ground_drawn, mark_counts, saved_camera, the_floor, tile_count }

with test_tabs

test "zooming out shows more tiles, until it stops" {
  tab = open_tab("/")
  before = tile_count(tab)
  for _ in 0..4 {
    if tab.is_enabled("Zoom out") { tab.click("Zoom out") }
  }

  expect tab.is_disabled("Zoom out") and tile_count(tab) > 4 * before
  tab.scroll_by(the_floor, 0.0, -200.0)
  expect tab.is_enabled("Zoom out")
}

test "zooming in stops at the fifth press, where a side is 480 pixels" {
  tab = open_tab("/")
  for _ in 0..4 { tab.click("Zoom in") }
  expect tab.is_enabled("Zoom in")
  tab.click("Zoom in")
  expect tab.is_disabled("Zoom in") and saved_camera(tab).zoom == 480.0
}

test "a person can jump far away, draw there, and come back to the same floor" {
  tab = open_tab("/")
  home = ground_drawn(tab)
  tab.click("Jump far away")
  expect ground_drawn(tab) != home and tab.has_text(css(".hint"), "tiles from the middle.")
  draw_stroke(tab)
  expect mark_counts(tab) != (3, 2)
  tab.click("Back to the middle")
  expect ground_drawn(tab) == home
}

test "the larger diamonds grow by the golden ratio at each press, and then go" {
  tab = open_tab("/")
  for step in 1..=4 {
    tab.click("Show the larger diamonds")
    expect tab.has_text(css(".hint"), "in {step} step")
  }

  // The star in the middle comes back every fourth step, with sides of 1000 × 1.618⁴.
  expect (tab.attribute(css(".parents"), "d") else "").contains("M0 0L6854 0L")
  tab.click("Show the larger diamonds")
  expect tab.count(css(".parents")) == 0
}
