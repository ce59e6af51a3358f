import json
import test_tabs { BrowserTab, css, open_blank_tab, open_tab, wait }
import ./helpers { draw_stroke, ground_drawn, mark_counts, net, stroke_on }
import ./rules/camera { Camera }
import ./rules/design { Design }
import ./rules/link { Shared }
import ./rules/patterns { Pattern }
import ./rules/plane { vec }

with test_tabs

fn choose(tab: BrowserTab, pattern: Str) {
  tab.click("Patterns")
  tab.click(pattern)
}

fn is_asking(tab: BrowserTab) -> Bool { tab.count(css("dialog[open]")) > 0 }

test "two lines outlast a look at Lace, a press on Clear and a reload" {
  tab = open_tab("/")
  tab.click("Clear")
  tab.click("Line")

  // These run from A to C, and from F to G.
  stroke_on(tab, "The thick tile", (-500.0, -363.0), (500.0, 363.0))
  stroke_on(tab, "The thin tile", (-600.0, 150.0), (600.0, 150.0))
  expect mark_counts(tab) == (1, 1)

  choose(tab, "Lace")
  expect mark_counts(tab) == (1, 1)
  tab.click("Keep mine")
  tab.click("Clear")
  expect is_asking(tab)
  tab.press("escape")
  expect mark_counts(tab) == (1, 1) and not is_asking(tab)
  tab.reload()
  expect mark_counts(tab) == (1, 1)

  choose(tab, "Lace")
  tab.click("Replace it")
  expect mark_counts(tab) == (4, 4)
  tab.click("Undo")
  expect mark_counts(tab) == (1, 1) and tab.is_disabled("Undo")
}

// Every way to put another design in the place of this one.
type Replacer = clear | pattern(Pattern) | surprise | link

const replacers: List<Replacer> = [Replacer.clear, Replacer.surprise, Replacer.link]
  + Pattern.all.map(pattern => Replacer.pattern(pattern))

fn use(tab: BrowserTab, replacer: Replacer) {
  shared = Shared {
    design: Design.of(net),
    camera: Camera { center: vec(9000.0, 0.0) },
    colors_all: true,
  }

  match replacer {
    :clear => tab.click("Clear")
    :pattern(pattern) => choose(tab, pattern.label)
    :surprise => choose(tab, "Surprise me")
    :link => tab.visit("/#floor={link.encode(shared)}")
  }
}

fn accept(tab: BrowserTab) { tab.click(css("dialog button:last-child")) }

// What's saved, what's drawn, and whether Undo and Redo can be pressed.
fn state_of(tab: BrowserTab) -> (List<Text?>, Text?, Int, Bool, Bool) {
  wait(1s)
  (
    ["design", "view", "colors_all"].map(key => tab.stored(:local, key)),
    ground_drawn(tab),
    tab.count(css(".coats > path")),
    tab.is_enabled("Undo"),
    tab.is_enabled("Redo"),
  )
}

test "whatever would replace one's own work asks, and only a yes changes anything" {
  set_time_limit(120s)
  replacer = each(replacers)
  tab = open_tab("/")
  draw_stroke(tab)
  draw_stroke(tab, x: 300.0)
  tab.click("Undo")
  mine = state_of(tab)
  for is_escaped in [false, true] {
    use(tab, replacer)
    expect tab.has_text(css("dialog"), "Undo brings yours back, but only until you leave the page.")
    if is_escaped { tab.press("escape") } else { tab.click("Keep mine") }
    expect state_of(tab) == mine and not is_asking(tab)
  }

  use(tab, replacer)
  accept(tab)
  expect tab.stored(:local, "design") != mine.0[0]
  tab.click("Undo")
  expect tab.stored(:local, "design") == mine.0[0]
}
