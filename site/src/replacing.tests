import test_tabs { BrowserTab, css, open_tab, wait }
import ./helpers {
  draw_stroke, ground_drawn, mark_counts, open_bare, pick_pattern, stroke_on, tap_floor,
}
import ./rules/camera { Camera }
import ./rules/design { Design }
import ./rules/link { Shared }
import ./rules/patterns { Pattern }
import ./rules/plane { vec }
import ./rules/samples { net }

with test_tabs

fn is_asking(tab: BrowserTab) -> Bool { tab.count(css("dialog[open]")) > 0 }

test "two lines outlast a look at Lace, a press on Clear and a reload" {
  tab = open_bare("Line")

  // These run from A to C, and from F to G.
  stroke_on(tab, "The thick tile", (-500.0, -363.0), (500.0, 363.0))
  stroke_on(tab, "The thin tile", (-600.0, 150.0), (600.0, 150.0))
  expect mark_counts(tab) == (1, 1)

  pick_pattern(tab, "Lace")
  expect mark_counts(tab) == (1, 1)
  tab.click("Keep mine")
  tab.click("Clear")
  expect is_asking(tab)
  tab.press("escape")
  expect mark_counts(tab) == (1, 1) and not is_asking(tab)
  tab.reload()
  expect mark_counts(tab) == (1, 1)

  pick_pattern(tab, "Lace")
  tab.click("Replace it")
  expect mark_counts(tab) == (4, 4)
  tab.click("Undo")
  expect mark_counts(tab) == (1, 1) and tab.is_disabled("Undo")
}

// Every way to put another design in the place of this one.
type Replacer = clear | pattern(Pattern) | surprise | link

const replacers: List<Replacer> = [Replacer.clear, Replacer.surprise, Replacer.link]
  + Pattern.all.map(pattern => Replacer.pattern(pattern))

fn use(tab: BrowserTab, replacer: Replacer) {
  shared = Shared {
    design: Design.of(net),
    camera: Camera { center: vec(9000.0, 0.0) },
    colors_all: true,
  }

  match replacer {
    :clear => tab.click("Clear")
    :pattern(pattern) => pick_pattern(tab, pattern.label)
    :surprise => pick_pattern(tab, "Surprise me")
    :link => tab.visit("/#floor={link.encode(shared)}")
  }
}

fn accept(tab: BrowserTab) { tab.click(css("dialog button:last-child")) }

// What's saved, what's drawn, and whether Undo and Redo can be pressed.
fn state_of(tab: BrowserTab) -> (List<Text?>, Text?, Int, Bool, Bool) {
  wait(1s)
  (
    ["design", "view", "colors_all"].map(key => tab.stored(:local, key)),
    ground_drawn(tab),
    tab.count(css(".coats > path")),
    tab.is_enabled("Undo"),
    tab.is_enabled("Redo"),
  )
}

test "whatever would replace one's own work asks, and only a yes changes anything" {
  set_time_limit(300s)
  replacer = each(replacers)
  tab = open_tab("/")
  draw_stroke(tab)
  draw_stroke(tab, x: 300.0)
  tab.click("Undo")
  mine = state_of(tab)
  for is_escaped in [false, true] {
    use(tab, replacer)
    expect tab.has_text(css("dialog"), "Undo brings yours back, but only until you leave the page.")
    if is_escaped { tab.press("escape") } else { tab.click("Keep mine") }
    expect state_of(tab) == mine and not is_asking(tab)
  }

  use(tab, replacer)
  accept(tab)
  expect tab.stored(:local, "design") != mine.0[0]
  tab.click("Undo")
  expect tab.stored(:local, "design") == mine.0[0]
}

fn clear_asks(tab: BrowserTab) -> Bool {
  tab.click("Clear")
  if not is_asking(tab) {
    expect mark_counts(tab) == (0, 0)
    return false
  }

  tab.click("Keep mine")
  true
}

test "leafing through the patterns never asks" {
  tab = open_tab("/")
  for pattern in ["Garlands", "Lace", "Surprise me", "Surprise me"] {
    before = tab.stored(:local, "design")
    pick_pattern(tab, pattern)
    expect not is_asking(tab) and tab.stored(:local, "design") != before
  }

  expect not clear_asks(tab)
}

test "coloring a pattern makes it one's own, but Color all and the view don't" {
  tab = open_tab("/")
  pick_pattern(tab, "Ribbons")
  tap_floor(tab, 720.0, 20.0)
  expect clear_asks(tab)
  tap_floor(tab, 720.0, 20.0)
  tab.click("Color all")
  tab.click("Zoom in")
  expect not clear_asks(tab)
}

test "one mark is enough to be asked about, and a pattern that took its place isn't" {
  tab = open_tab("/")
  tab.click("Clear")
  stroke_on(tab, "The thick tile", (-300.0, 0.0), (300.0, 0.0))
  for replacer in [Replacer.clear, Replacer.surprise, Replacer.link] {
    use(tab, replacer)
    tab.click("Keep mine")
    expect mark_counts(tab) == (1, 0)
  }

  pick_pattern(tab, "Garlands")
  accept(tab)
  use(tab, :link)
  expect not is_asking(tab) and mark_counts(tab) == (3, 3)
}

test "a link that holds the present design doesn't ask, and still sets the view" {
  tab = open_tab("/")
  use(tab, :link)
  linked = ground_drawn(tab)
  tab.click("Back to the middle")
  expect ground_drawn(tab) != linked and clear_asks(tab)
  use(tab, :link)
  expect not is_asking(tab) and ground_drawn(tab) == linked
}

test "a surprise is one's own after a reload, and a pattern isn't" {
  tab = open_tab("/")
  pick_pattern(tab, "Surprise me")
  tab.reload()
  tab.click("Clear")
  tab.click("Clear it")
  pick_pattern(tab, "Wanderers")
  tab.reload()
  expect not clear_asks(tab)
}

test "only the latest surprise is free to go, and one that was declined doesn't count" {
  tab = open_tab("/")
  pick_pattern(tab, "Surprise me")
  pick_pattern(tab, "Surprise me")
  tab.click("Undo")
  pick_pattern(tab, "Surprise me")
  tab.click("Keep mine")
  tab.click("Redo")
  expect not clear_asks(tab)
}

test "what another tab draws is asked about, and Undo brings it back though it came late" {
  (first, second) = (open_tab("/"), open_tab("/"))
  draw_stroke(second)
  first.click("Clear")
  draw_stroke(second, x: 300.0)
  drawn = mark_counts(second)
  first.click("Clear it")
  expect mark_counts(second) == (0, 0)
  first.click("Undo")
  expect mark_counts(second) == drawn and drawn.0 > 5
}

test "no key changes the design behind the question" {
  tab = open_tab("/")
  draw_stroke(tab)
  tab.click("Clear")
  tab.press(each("ctrl+z", "j", "enter"))
  expect mark_counts(tab) == (5, 2)
}

test "a link that comes while Clear is asking has its own question" {
  tab = open_tab("/")
  draw_stroke(tab)
  tab.click("Clear")
  use(tab, :link)
  expect tab.has_text(css("dialog"), "Open the floor in this link?")
  tab.click("Keep mine")
  expect mark_counts(tab) == (5, 2) and not is_asking(tab)
}
