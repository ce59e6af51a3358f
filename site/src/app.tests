import test_tabs { css, open_blank_tab, open_tab, role }
import ./helpers { mark_counts, the_floor }

with test_tabs

test "on a phone, the tiles, the floor and the tools all fit, and a finger draws" {
  tab = open_blank_tab()
  tab.add_touch_screen()
  tab.resize(360, 740)
  tab.visit("/")
  expect not tab.overflows_horizontally(css("html, .panel, .dock, .top-bar"))
  expect tab.bounding_box(the_floor).height > 500.0
  trays = tab.bounding_boxes(css(".tray"))
  for i, tray in trays {
    expect tray.x >= 0.0
      and tray.x + tray.width <= 360.0
      and not trays[..i].any(other => other.overlaps(tray))
  }

  thick = role(:img, "The thick tile")
  tab.finger_down(thick, -600.0, 0.0)
  tab.finger_move(thick, -200.0, 0.0)
  tab.finger_up()
  expect mark_counts(tab) == (4, 2)
}

test "pressing things at random breaks nothing" {
  set_time_limit(240s)
  open_tab("/").run_random_steps(40)
}
