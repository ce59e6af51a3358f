import random
import test_tabs { BrowserTab, css, open_blank_tab, open_tab, role }
import ./helpers {
  count_colored, download, mark_counts, on_bench, saved_design, stroke_through, tap_floor,
  the_floor, visit_with,
}
import ./rules/design { Design }
import ./rules/doodles
import ./rules/plane { vec }
import ./rules/samples { at, lizard }

with test_tabs

test "README.md's first drawing goes from bare tiles to a colored ring and a saved picture" {
  set_time_limit(120s)
  tab = open_tab("/")
  tab.click("Clear")
  stroke_through(tab, [(122, 170), (122, 300)])
  expect mark_counts(tab) == (1, 0) and tab.is_visible("Loose ends wait at 2 points.")
  tab.click("Join them up")
  expect mark_counts(tab) == (1, 1) and tab.is_visible("There are no loose ends.")
  tap_floor(tab, 500.0, 0.0)
  expect count_colored(tab, :coral) == 5 and tab.is_visible("A ring of 5 pieces.")
  expect download(tab, "PNG picture").name == "lizards.png"
}

fn blank_phone() -> BrowserTab {
  tab = open_blank_tab()
  tab.add_touch_screen()
  tab.resize(360, 740)
  tab
}

test "on a phone, the tiles, the floor and the tools all fit, and a finger draws" {
  tab = blank_phone()
  tab.visit("/")
  expect not tab.overflows_horizontally(css("html, .panel, .dock, .top-bar"))
  expect tab.bounding_box(the_floor).height > 500.0
  trays = tab.bounding_boxes(css(".tray"))
  for i, tray in trays {
    expect tray.x >= 0.0
      and tray.x + tray.width <= 360.0
      and not trays[..i].any(other => other.overlaps(tray))
  }

  thick = role(:img, "The thick tile")
  tab.finger_down(thick, -600.0, 0.0)
  tab.finger_move(thick, -200.0, 0.0)
  tab.finger_up()
  expect mark_counts(tab) == (4, 2)
}

fn open_on_phone(made: Design) -> BrowserTab {
  tab = blank_phone()
  visit_with(tab, made)
  tab.click("Reshape")
  tab
}

// This crosses the thick tile's middle.
const across = lizard(at(:a, 500), at(:c, 500))

test "on a phone, all six tools and the edges that meet show without scrolling" {
  tab = open_on_phone(Design.of([across]))
  tab.finger_down(role(:img, "The thick tile"), 0.0, 0.0)
  tab.finger_up()
  floor_top = tab.bounding_box(the_floor).y
  pairs = tab.bounding_boxes(css(".meeting, .never"))
  buttons = tab.bounding_boxes(css(".tools button, .turn-round, .swatch, .steps button"))
  expect (pairs.size, buttons.size) == (8, 15)
  expect pairs.all(box => box.height > 0.0 and box.y + box.height <= floor_top)
  all = pairs + buttons
  for i, box in all {
    expect box.x >= 0.0 and box.x + box.width <= 360.0 and box.y + box.height <= 740.0
    expect not all[..i].any(other => other.overlaps(box))
  }

  expect tab.texts(css(".meeting"))
    == ["A + D", "A + E", "B + C", "B + G", "C + F", "D + H", "F + G"]
  expect not tab.overflows_horizontally(css("html, .panel, .meeting, .tools button"))
}

test "a finger bends a mark on full tiles, and a second finger anywhere drops a drag" {
  set_time_limit(120s)
  var dice = random.new(1)
  full = Design.of(doodles.full_tiles(edit dice)[1..] + [across])
  tab = open_on_phone(full)
  (thick, bulge) = (role(:img, "The thick tile"), on_bench(:thick, vec(954.0, 475.0)))
  tab.finger_down(thick, 0.0, 0.0)
  tab.finger_move(thick, bulge.x, bulge.y)
  tab.finger_up()
  bent = saved_design(tab)
  expect bent.marks.size == 48 and bent.marks[..47] == full.marks[..47] and bent != full
  expect tab.count(css(".toast")) == 0

  shown = tab.attribute(css("#marks-47 path:first-child"), "d")
  tab.finger_down(thick, bulge.x, bulge.y)
  tab.finger_move(thick, -200.0, 0.0)
  expect tab.attribute(css("#marks-47 path:first-child"), "d") != shown
  second = each(thick, role(:img, "The thin tile"), css(".stage"), css("h1"))
  tab.finger_down(second, 200.0, 10.0, finger: 2)
  tab.finger_move(second, 300.0, 10.0, finger: 2)
  tab.finger_move(thick, -300.0, 0.0)
  expect tab.attribute(css("#marks-47 path:first-child"), "d") == shown
  tab.finger_up(finger: 2)
  tab.finger_up()
  expect saved_design(tab) == bent
}

test "pressing things at random breaks nothing" {
  set_time_limit(240s)
  open_tab("/").run_random_steps(40)
}
