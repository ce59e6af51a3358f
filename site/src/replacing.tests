import test_tabs { BrowserTab, css, open_tab, role }
import ./helpers { mark_counts, stroke_on }

with test_tabs

fn choose(tab: BrowserTab, pattern: Str) {
  tab.click("Patterns")
  tab.click(pattern)
}

fn is_asking(tab: BrowserTab) -> Bool { tab.count(css("dialog[open]")) > 0 }

test "two lines outlast a look at Lace, a press on Clear and a reload" {
  tab = open_tab("/")
  tab.click("Clear")
  tab.click("Line")

  // These run from A to C, and from F to G.
  stroke_on(tab, "The thick tile", (-500.0, -363.0), (500.0, 363.0))
  stroke_on(tab, "The thin tile", (-600.0, 150.0), (600.0, 150.0))
  expect mark_counts(tab) == (1, 1)

  choose(tab, "Lace")
  expect mark_counts(tab) == (1, 1)
  tab.click("Keep mine")
  tab.click("Clear")
  expect is_asking(tab)
  tab.press("escape")
  expect mark_counts(tab) == (1, 1) and not is_asking(tab)
  tab.reload()
  expect mark_counts(tab) == (1, 1)

  choose(tab, "Lace")
  tab.click("Replace it")
  expect mark_counts(tab) == (4, 4)
  tab.click("Undo")
  expect mark_counts(tab) == (1, 1) and tab.is_disabled("Undo")
}
