import test_tabs { css, open_tab }

with test_tabs

test "picking a pair lights it on the floor, until it's picked again" {
  tab = open_tab("/")
  tab.click("Show where A meets D")
  lit = tab.count(css(".meetings-on-floor path"))
  expect tab.count(css(".meetings-on-floor path[transform^='translate(0 0)']")) == 5
  tab.click("Show where A meets E")
  expect tab.count(css(".meetings-on-floor path")) > lit
  expect tab.count(css(".meetings-on-floor path[transform^='translate(0 0)']")) == 0
  tab.click("Show where A meets E")
  expect tab.count(css(".meetings-on-floor path")) == 0
}

test "the picture of A and E has a thin tile on the far side of the thick one's first edge" {
  tab = open_tab("/")
  second_tile = css("[aria-label='Show where A meets E'] .outlined:nth-child(2)")
  expect tab.attribute(second_tile, "d") == "M1000 0L0 0L809 -588L1809 -588Z"
}
