import test_tabs { BrowserTab, css, open_tab }
import ./helpers { line_ends, mark_counts, open_bare, stroke_on, tap_floor }

with test_tabs

fn rings_on(tab: BrowserTab, kind: Str) -> Int {
  tab.count(css("[aria-label='The {kind} tile'] .open-gate"))
}

test "each edge says which edges it meets" {
  tab = open_tab("/")
  expect tab.texts(css(".edge-label")) == [
    "A meets D or E", "B meets C or G", "C meets B or F", "D meets A or H",
    "E meets A", "F meets C or G", "G meets B or F", "H meets D",
  ]
}

test "an end on E opens a matching point on A, and a stroke near that is pulled to it" {
  tab = open_tab("/")
  tab.click("Line")
  expect (rings_on(tab, "thick"), rings_on(tab, "thin")) == (0, 0)

  // This goes straight up through the point that's a fifth of the way along E.
  stroke_on(tab, "The thin tile", (761.0, 0.0), (761.0, -250.0))
  expect mark_counts(tab) == (3, 3)
  expect (rings_on(tab, "thick"), rings_on(tab, "thin")) == (1, 0)
  along = tab.attribute(css("[aria-label='The thick tile'] .open-gate"), "cx") else ""
  expect (along.to_float() else 0.0).is_near(200.0, 8.0)

  // This crosses A at about 270.
  stroke_on(tab, "The thick tile", (-450.0, 30.0), (-690.0, -300.0))
  expect line_ends(tab, 6).1 == "{along} 0"
}

test "a stroke from A to D closes into a ring, though the hand isn't quite level" {
  tab = open_bare(each("Line", "Lizard"))

  // This comes in about halfway along A, and goes out a little farther along D.
  stroke_on(tab, "The thick tile", (-420.0, -450.0), (-390.0, 450.0))
  expect rings_on(tab, "thick") == 0
  tap_floor(tab, 350.0, 250.0)
  expect tab.texts(css(".hint")) == ["A ring of 5 pieces."]
}

test "a stroke that misses the tile makes no mark and no step" {
  tab = open_tab("/")
  stroke_on(tab, "The thin tile", (-1000.0, 300.0), (-700.0, 400.0))
  expect tab.is_disabled("Undo")
}
