// What drops a press that's still held, and what doesn't.
import test_tabs { BrowserTab, css, open_tab }
import ./hand { Tool }
import ./helpers {
  begin_drag, begin_stroke, draw_stroke, ground_drawn, mark_counts, open_with, pixel, point_at_tile,
  point_at_window, saved_design, the_floor,
}
import ./rules/camera { Camera }
import ./rules/design { Design }
import ./rules/link { Shared }
import ./rules/patterns
import ./rules/plane { vec }

with test_tabs

const ribbons = Design.of(patterns.marks_of(:ribbons))

fn press_by_keys(tab: BrowserTab, button: Str) {
  tab.focus(button)
  tab.press("enter")
}

test "a jump in mid-stroke drops the stroke, and the next one works as usual" {
  set_time_limit(120s)
  tab = open_with(ribbons)
  tab.click(each("Lizard", "Line", "Erase", "Reshape"))
  button = each("Jump far away", "Back to the middle")
  if button == "Back to the middle" { tab.click("Jump far away") }
  point_at_window(tab, 886, 402)
  tab.pointer_down()
  point_at_window(tab, 876, 402)
  before = ground_drawn(tab)
  press_by_keys(tab, button)
  expect ground_drawn(tab) != before
  point_at_window(tab, 871, 402)
  tab.pointer_up()
  expect saved_design(tab) == ribbons and tab.is_disabled("Undo")

  tab.click("Line")
  draw_stroke(tab)
  expect mark_counts(tab) != (2, 2)
}

type Jump = far_away | to_the_middle | by_link

fn jump(tab: BrowserTab, way: Jump) {
  before = ground_drawn(tab)
  match way {
    :far_away => press_by_keys(tab, "Jump far away")
    :to_the_middle => press_by_keys(tab, "Back to the middle")
    :by_link => tab.visit("/#floor={link.encode(Shared { design: ribbons, camera: Camera {} })}")
  }

  expect ground_drawn(tab) != before
}

// Ribbons pass within a fingertip of nearly every spot, so a press that outlives the jump shows.
test "whatever the tool and the jump, a press that's held through it changes nothing" {
  set_time_limit(240s)
  (way, has_moved) = (each(Jump.all), each(true, false))
  for tool in Tool.all {
    tab = open_with(ribbons, camera: Camera { center: vec(30_000.0, 0.0) })
    tab.click(tool.label)
    point_at_window(tab, 886, 402)
    tab.pointer_down()
    if has_moved { point_at_window(tab, 836, 432) }
    jump(tab, way)
    landed = tab.attribute(css(".stage > .sheet:first-child"), "style")
    expect mark_counts(tab, artwork: "draft") == (0, 0) and tab.count(css(".fading")) == 0
    if has_moved { point_at_window(tab, 831, 432) }
    tab.pointer_up()
    expect saved_design(tab) == ribbons and tab.is_disabled("Undo")
    expect landed is not none
      and tab.attribute(css(".stage > .sheet:first-child"), "style") == landed
    tab.close()
  }
}

test "a stroke on a large tile goes on through a jump" {
  tab = open_with(Design())
  tab.click("Line")
  begin_drag(tab, :thick, vec(400.0, 400.0), vec(600.0, 400.0))
  jump(tab, :far_away)
  point_at_tile(tab, :thick, vec(900.0, 400.0))
  tab.pointer_up()
  expect mark_counts(tab) == (1, 0)
}

test "a stroke on the floor goes on through a scroll, an arrow key, or a jump that goes nowhere" {
  set_time_limit(120s)
  tab = open_with(Design())
  begin_stroke(tab)
  match each("scroll", "arrow", "stay") {
    "scroll" => tab.scroll_by(the_floor, 0.0, -100.0)
    "arrow" => tab.press_in(the_floor, "left")
    else => press_by_keys(tab, "Back to the middle")
  }

  tab.pointer_up()
  expect mark_counts(tab) == (2, 0)
}

test "a stroke that's interrupted, or that becomes a pinch, leaves no mark" {
  tab = open_tab("/")
  (x, y) = pixel(tab, 750.0, -500.0)
  tab.finger_down(the_floor, x, y)
  tab.finger_move(the_floor, x, y + 90.0)
  expect mark_counts(tab, artwork: "draft") != (0, 0)
  if each(true, false) {
    tab.cancel_touch()
  } else {
    tab.finger_down(the_floor, x + 100.0, y, finger: 2)
    tab.finger_move(the_floor, x + 200.0, y, finger: 2)
    tab.finger_up(finger: 2)
    tab.finger_move(the_floor, x, y + 150.0)
    tab.finger_up()
  }

  expect mark_counts(tab, artwork: "draft") == (0, 0) and tab.is_disabled("Undo")
}
