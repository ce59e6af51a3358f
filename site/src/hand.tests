import test_tabs { BrowserTab, css, open_tab }
import ./helpers { count_colored, open_bare, saved_design, stroke_through }

with test_tabs

fn tool_in_hand(tab: BrowserTab) -> Text { tab.texts(css(".tools [aria-pressed=true]")).join(" ") }

test "a drag on a large tile with Color or Move picks up Lizard, and draws one" {
  tab = open_bare(each("Color", "Move"))
  stroke_through(tab, [(115, 235), (255, 235)])
  expect tool_in_hand(tab) == "Lizard"
  expect saved_design(tab).marks.map(mark => mark.brush) == [:lizard]
}

test "picking a paint with Erase, or with Reshape and no mark chosen, picks up Color" {
  tab = open_tab("/")
  tab.click(each("Erase", "Reshape"))
  tab.click("Sky")
  expect tool_in_hand(tab) == "Color" and tab.attribute("Sky", "aria-pressed") == "true"
}

test "picking a paint leaves Move in hand, and a touch then colors with it" {
  tab = open_tab("/")
  sky = count_colored(tab, :sky)
  tab.click("Move")
  tab.click("Sky")
  expect tool_in_hand(tab) == "Move"
  stroke_through(tab, [(876, 400)])
  expect (count_colored(tab, :gold), count_colored(tab, :sky)) == (0, sky + 5)
  expect tab.texts(css(".hint")) == ["A ring of 5 pieces."]
}
