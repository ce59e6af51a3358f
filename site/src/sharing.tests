import test_tabs { BrowserTab, css, open_tab }
import ./helpers {
  count_colored, drag, draw_stroke, ground_drawn, mark_counts, pick_pattern, pixel,
}

with test_tabs

// Shows the lace from somewhere off the middle, and returns the end of the link to that.
fn link_to_lace(tab: BrowserTab) -> Text {
  pick_pattern(tab, "Lace")
  tab.click("Color all")
  tab.click("Move")
  drag(tab, (700.0, 600.0), (100.0, 200.0))
  tab.click("Save view")
  tab.click("Copy a link")
  (_, fragment) = (tab.copied() else "").cut('#')
  "/#{fragment else ""}"
}

test "a link opens the same view in another browser, and only once" {
  mine = open_tab("/")
  theirs = open_tab(link_to_lace(mine), browser: "friend")
  expect mark_counts(theirs) == (4, 4) and ground_drawn(theirs) == ground_drawn(mine)
  expect 0 < count_colored(theirs, :sky)
    and count_colored(theirs, :sky) == count_colored(mine, :sky)
  theirs.click("Clear")
  theirs.reload()
  expect mark_counts(theirs) == (0, 0)
}

test "a link asks before it replaces someone's own drawing" {
  address = link_to_lace(open_tab("/"))
  theirs = open_tab("/", browser: "friend")
  draw_stroke(theirs)
  theirs.visit(address)
  theirs.click("Keep mine")
  expect mark_counts(theirs) == (5, 2)
  theirs.visit(address)
  theirs.click("Open it")
  expect mark_counts(theirs) == (4, 4)
  theirs.click("Undo")
  expect mark_counts(theirs) == (5, 2)
}

test "a link asks before it replaces a drawing of just one mark" {
  address = link_to_lace(open_tab("/"))
  theirs = open_tab("/", browser: "friend")
  theirs.click("Clear")
  drag(theirs, pixel(theirs, 350.0, 400.0), pixel(theirs, 1000.0, 400.0))
  theirs.visit(address)
  theirs.click("Keep mine")
  expect mark_counts(theirs) == (1, 0)
}

test "a damaged link says so, and changes nothing" {
  tab = open_tab("/#floor=abc")
  expect tab.is_visible("That link is damaged, so it couldn't be opened.")
  expect mark_counts(tab) == (3, 2)
}
