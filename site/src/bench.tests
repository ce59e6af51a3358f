import test_tabs { BrowserTab, css, open_tab, role }
import ./helpers {
  line_ends, mark_counts, open_bare, open_with, saved_design, stroke_on, stroke_through, tap_floor,
}
import ./rules/design { Design }
import ./rules/runs
import ./rules/spine

with test_tabs

fn rings_on(tab: BrowserTab, kind: Str) -> Int {
  tab.count(css("[aria-label='The {kind} tile'] .open-gate"))
}

test "each edge says which edges it meets" {
  tab = open_tab("/")
  expect tab.texts(css(".edge-label")) == [
    "A meets D or E", "B meets C or G", "C meets B or F", "D meets A or H",
    "E meets A", "F meets C or G", "G meets B or F", "H meets D",
  ]
}

test "an end on E opens a matching point on A, and a stroke near that is pulled to it" {
  tab = open_tab("/")
  tab.click("Line")
  expect (rings_on(tab, "thick"), rings_on(tab, "thin")) == (0, 0)

  // This goes straight up through the point that's a fifth of the way along E.
  stroke_on(tab, "The thin tile", (761.0, 0.0), (761.0, -250.0))
  expect mark_counts(tab) == (3, 3)
  expect (rings_on(tab, "thick"), rings_on(tab, "thin")) == (1, 0)
  along = tab.attribute(css("[aria-label='The thick tile'] .open-gate"), "cx") else ""
  expect (along.to_float() else 0.0).is_near(200.0, 8.0)

  // This crosses A at about 270.
  stroke_on(tab, "The thick tile", (-450.0, 30.0), (-690.0, -300.0))
  expect line_ends(tab, 6).1 == "{along} 0"
}

test "a stroke from A to D closes into a ring, though the hand isn't quite level" {
  tab = open_bare(each("Line", "Lizard"))

  // This comes in about halfway along A, and goes out a little farther along D.
  stroke_on(tab, "The thick tile", (-420.0, -450.0), (-390.0, 450.0))
  expect rings_on(tab, "thick") == 0
  tap_floor(tab, 350.0, 250.0)
  expect tab.texts(css(".hint")) == ["A ring of 5 pieces."]
}

test "a touch with the eraser takes a mark off a large tile" {
  tab = open_tab("/")
  stroke_on(tab, "The thick tile", (-700.0, 0.0), (-500.0, 0.0))
  expect mark_counts(tab) == (4, 2)
  tab.click("Erase")
  stroke_on(tab, "The thick tile", (-650.0, 0.0), (-650.0, 0.0))
  expect mark_counts(tab) == (3, 2)
}

test "only the eraser removes a mark that's tapped on a large tile" {
  tab = open_bare("Line")

  // This runs from A to C, through the tile's middle.
  stroke_on(tab, "The thick tile", (-500.0, -363.0), (500.0, 363.0))
  expect mark_counts(tab) == (1, 0)
  for tool in ["Line", "Lizard", "Color", "Move"] {
    tab.click(tool)
    stroke_on(tab, "The thick tile", (0.0, 0.0), (0.0, 0.0))
    expect mark_counts(tab) == (1, 0)
  }

  tab.click("Erase")
  stroke_on(tab, "The thick tile", (0.0, 0.0), (0.0, 0.0))
  expect mark_counts(tab) == (0, 0)
}

test "a stroke that misses the tile makes no mark and no step" {
  tab = open_tab("/")
  stroke_on(tab, "The thin tile", (-1000.0, 300.0), (-700.0, 400.0))
  expect tab.is_disabled("Undo")
}

test "picking a pair lights it on the floor, until it's picked again" {
  tab = open_tab("/")
  tab.click("Show where A meets D")
  lit = tab.count(css(".meetings-on-floor path"))
  expect tab.count(css(".meetings-on-floor path[transform^='translate(0 0)']")) == 5
  tab.click("Show where A meets E")
  expect tab.count(css(".meetings-on-floor path")) > lit
  expect tab.count(css(".meetings-on-floor path[transform^='translate(0 0)']")) == 0
  tab.click("Show where A meets E")
  expect tab.count(css(".meetings-on-floor path")) == 0
}

test "Join them up closes every matching point, as one step" {
  tab = open_tab("/")
  expect tab.is_visible("There are no loose ends.") and tab.is_disabled("Join them up")
  tab.click("Line")
  stroke_on(tab, "The thin tile", (761.0, 0.0), (761.0, -250.0))
  expect tab.is_visible("Loose ends wait at 1 point.")
  tab.click("Join them up")

  // The thick tile gets a line from A to D, and the thin one a stub on H.
  expect mark_counts(tab) == (4, 4) and tab.count(css(".open-gate")) == 0
  tab.click("Undo")
  expect mark_counts(tab) == (3, 3)
}

test "the picture of A and E has a thin tile on the far side of the thick one's first edge" {
  tab = open_tab("/")
  second_tile = css("[aria-label='Show where A meets E'] .outlined:nth-child(2)")
  expect tab.attribute(second_tile, "d") == "M1000 0L0 0L809 -588L1809 -588Z"
}

// What the page says of a touch on a lizard that has a line by it, and how many pieces it colors.
fn touch_lizard(lizard: [(Int, Int)], line: [(Int, Int)]) -> (List<Text>, Int) {
  tab = open_with(Design())
  stroke_through(tab, lizard)
  tab.click("Line")
  stroke_through(tab, line)
  expect mark_counts(tab) == (2, 0)
  stroke_through(tab, [(880, 440)])
  (tab.texts(css(".hint")), tab.count(css(".coats > path")))
}

test "a line that stops on a lizard's head, body or tail is colored with it" {
  set_time_limit(120s)
  line = each([(236, 195), (236, 223)], [(185, 180), (185, 231)], [(140, 200), (140, 234)])
  expect touch_lizard([(115, 235), (255, 235)], line) == (["A lizard of 2 pieces."], 2)
}

test "a line that crosses its head, or stops clear of its tail, stays bare" {
  set_time_limit(120s)
  (lizard, line) = each(
    ([(115, 235), (255, 235)], [(236, 195), (236, 275)]),
    ([(135, 235), (275, 235)], [(85, 235), (124, 235)]),
  )
  expect touch_lizard(lizard, line) == (["A lizard of 1 piece."], 1)
}

test "Join them up keeps its lines within their tiles, where a rub erases them" {
  tab = open_with(Design())
  tab.click("Line")
  stroke_through(tab, [(186, 407), (321, 402)])
  tab.click("Join them up")
  drawn = saved_design(tab).marks
  expect tab.is_visible("There are no loose ends.") and drawn[2].gates()[0].edge == :h
  for mark in drawn {
    expect spine.of(mark).all(spot => runs.nearest_border(mark.kind, spot).1 > -2.0)
  }

  tab.click("Erase")
  stroke_through(tab, [(95, 380), (85, 450)])
  expect saved_design(tab).marks == drawn[..2]
}

test "a line that sticks out in an old link looks as it did, and a rub out there erases it" {
  set_time_limit(120s)
  tab = open_tab(
    "/#floor=eyJkZXNpZ24iOnsibWFya3MiOlt7ImtpbmQiOiJ0aGluIiwiYnJ1c2giOiJsaW5lIiwiaW5rIjoiYm9uZSIsInN0YXJ0Ijp7Imluc2lkZSI6eyJ4Ijo5OSwieSI6Mjk0fX0sImJlbmRzIjpbeyJ4Ijo1MDEsInkiOjE0N31dLCJmaW5pc2giOnsiYXRfZ2F0ZSI6eyJlZGdlIjoiZSIsImFsb25nIjo5Nn19fSx7ImtpbmQiOiJ0aGljayIsImJydXNoIjoibGluZSIsImluayI6ImJvbmUiLCJzdGFydCI6eyJhdF9nYXRlIjp7ImVkZ2UiOiJhIiwiYWxvbmciOjk2fX0sImJlbmRzIjpbXSwiZmluaXNoIjp7ImF0X2dhdGUiOnsiZWRnZSI6ImQiLCJhbG9uZyI6OTZ9fX0seyJraW5kIjoidGhpbiIsImJydXNoIjoibGluZSIsImluayI6ImJvbmUiLCJzdGFydCI6eyJhdF9nYXRlIjp7ImVkZ2UiOiJoIiwiYWxvbmciOjk2fX0sImJlbmRzIjpbXSwiZmluaXNoIjp7Imluc2lkZSI6eyJ4IjotMzUzLCJ5Ijo2NjJ9fX1dLCJ0b3VjaGVzIjpbXX0sImNhbWVyYSI6eyJjZW50ZXIiOnsieCI6MCwieSI6MH0sInpvb20iOjg0fSwiY29sb3JzX2FsbCI6ZmFsc2V9"
  )
  expect line_ends(tab, 2) == ("-731 532", "-353 662")
  tab.click("Erase")

  // One rub is beside the large tile, and the other is on the floor.
  stroke_through(tab, each([(95, 420), (85, 450)], [(886, 312), (883, 334)]))
  expect saved_design(tab).marks.map(mark => mark.gates()[0].edge.letter) == ["E", "A"]
}

test "a small curl makes a whole lizard, whether or not it's closed" {
  curl = [
    (199, 235), (195, 245), (185, 249), (175, 245), (171, 235), (175, 225), (185, 221), (195, 225),
    (198, 231), (199, 235),
  ]
  tab = open_with(Design())
  stroke_through(tab, curl[..each(9, 10)])
  [lizard] = saved_design(tab).marks else panic("it should make one mark")
  expect lizard.kind == :thick and lizard.gates().is_empty()
  expect spine.length(spine.of(lizard)) > 288.0
}
