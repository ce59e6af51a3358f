import test_tabs { open_tab, wait }
import ./helpers { drag, ground_drawn }

with test_tabs

test "panning away and back shows the same floor" {
  tab = open_tab("/")
  tab.click("Move")
  before = ground_drawn(tab)
  for _ in 0..4 { drag(tab, (700.0, 600.0), (100.0, 200.0)) }
  expect ground_drawn(tab) != before
  for _ in 0..4 { drag(tab, (100.0, 200.0), (700.0, 600.0)) }
  expect ground_drawn(tab) == before
}

test "the view is where it was left after a reload" {
  tab = open_tab("/")
  home = ground_drawn(tab)
  tab.click("Move")
  drag(tab, (700.0, 600.0), (100.0, 200.0))
  moved = ground_drawn(tab)
  wait(1s)
  tab.reload()
  expect ground_drawn(tab) == moved and moved != home
}
