import json
import test_tabs { BrowserTab, css, open_tab }
import ./helpers {
  draw_stroke, open_with, pick_pattern, pieces_colored, saved_design, tap_floor, tap_tile,
  the_floor,
}
import ./rules/design { Design }
import ./rules/patterns
import ./rules/plane { vec }
import ./rules/samples { dash }

with test_tabs

// How many handles the floor, the thick tile and the thin one show.
fn handle_counts(tab: BrowserTab) -> List<Int> {
  [".stage", "[aria-label='The thick tile']", "[aria-label='The thin tile']"].map(
    place => tab.count(css("{place} .handle"))
  )
}

fn handles(tab: BrowserTab) -> List<Text> {
  List.filled_by(
    tab.count(css(".large-tile .handle")),
    i => tab.attribute(css(".large-tile .handle:nth-of-type({i + 1}) :first-child"), "d") else "",
  )
}

fn open_with_ring_chosen() -> BrowserTab {
  tab = open_tab("/")
  tab.press("r")
  tap_floor(tab, -590.0, 0.0)
  tab
}

test "a touch chooses a mark, there and on its large tile, and never colors" {
  tab = open_with_ring_chosen()
  expect tab.texts(css(".tools [aria-pressed=true]")) == ["Reshape"]
  expect handle_counts(tab) == [2, 2, 0] and handles(tab) == ["M590 0h0", "M182 561h0"]
  expect tab.attribute(css(".stage g:has(> .highlight)"), "transform")
    == "translate(0 0) rotate(144)"

  tap_tile(tab, :thick, vec(477.0, 347.0))
  expect handle_counts(tab) == [2, 2, 0]
  tap_tile(tab, :thin, vec(410.0, 30.0))
  expect handle_counts(tab) == [0, 0, 2]
  tab.press_in(the_floor, "up")
  tab.press("enter")
  expect handle_counts(tab)[0] == 2 and tab.is_disabled("Undo")
}

test "bare ground, Escape or another tool lets the mark go" {
  tab = open_with_ring_chosen()
  tab.click("Reshape")
  expect tab.is_visible("Clay") and tab.is_visible("Turn round")
  match each(0..4) {
    0 => tap_floor(tab, 0.0, 0.0)
    1 => tap_tile(tab, :thick, vec(60.0, 40.0))
    2 => tab.press("escape")
    else => tab.click("Move")
  }

  expect handle_counts(tab) == [0, 0, 0]
  expect not tab.is_visible("Clay") and not tab.is_visible("Turn round")
}

test "the mark stays chosen when an Undo moves it in the list, until it leaves the design" {
  tab = open_with(Design.of([dash(150), dash(700)]))
  tab.click("Erase")
  tap_tile(tab, :thick, vec(650.0, 150.0))
  tab.click("Reshape")
  tap_tile(tab, :thick, vec(650.0, 700.0))
  expect not tab.is_visible("Turn round")
  tab.click("Undo")
  expect handles(tab) == ["M400 700h0", "M900 700h0"]
  tab.click("Clay")
  expect saved_design(tab).marks == [dash(150), Mark { ..dash(700), ink: :clay }]
  tab.click("Undo")
  expect tab.attribute("Jade", "aria-pressed") == "true" and handles(tab).size == 2

  tab.store(:local, "design", json.encode(Design.of([dash(700)])))
  expect handles(tab) == ["M400 700h0", "M900 700h0"]
  tab.store(:local, "design", json.encode(Design.of([dash(400)])))
  expect handles(tab) == []
}

test "the mark stays chosen through Undo and Redo of a reshaping that comes after another step" {
  tab = open_with(Design.of([dash(150), dash(700)]))
  tab.click("Erase")
  tap_tile(tab, :thick, vec(650.0, 150.0))
  tab.click("Reshape")
  tap_tile(tab, :thick, vec(650.0, 700.0))
  tab.click("Clay")
  for (step, ink) in [("Undo", "Jade"), ("Undo", "Jade"), ("Redo", "Jade"), ("Redo", "Clay")] {
    tab.click(step)
    expect handles(tab) == ["M400 700h0", "M900 700h0"]
    expect tab.attribute(ink, "aria-pressed") == "true"
  }
}

test "another pattern lets the mark go, though it has one in the same place in its list" {
  tab = open_with_ring_chosen()
  pick_pattern(tab, "Wanderers")
  expect handles(tab) == []
  tap_tile(tab, :thick, vec(500.0, 30.0))
  expect handles(tab).size == 2
  tab.click("Undo")
  expect handles(tab) == []
  tab.click("Redo")
  expect handles(tab) == []
}

test "a head is turned into a tail and inked, a step at a time" {
  tab = open_tab("/")
  colored = pieces_colored(tab)
  tab.click("Reshape")
  tap_tile(tab, :thick, vec(790.0, 700.0))
  tab.click("Turn round")
  tab.click("Clay")
  var wanted = copy patterns.opening.marks
  wanted[1] = Mark { ..wanted[1], ink: :clay, start: wanted[1].finish, finish: wanted[1].start }
  expect saved_design(tab).marks == wanted and pieces_colored(tab) == colored
  expect tab.attribute(css("#marks-thick > g:nth-child(2)"), "color") == "#b3806a"

  // The thick tile's only eyes are gone.
  eyes = css("#marks-thick [fill='#fff6dc']")
  expect tab.count(eyes) == 0
  tab.click("Clay")
  tab.click("Undo")
  tab.click("Undo")
  expect saved_design(tab) == patterns.opening and tab.is_disabled("Undo") and tab.count(eyes) == 1

  // The pen has kept its own ink.
  tab.click("Lizard")
  draw_stroke(tab)
  expect saved_design(tab).marks.last()?.ink == :bone
}
