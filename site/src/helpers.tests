// Steps and questions that the page tests share.
import test_tabs { BrowserTab, css }

pub const the_floor = "The floor"

pub fn drag(tab: BrowserTab, from: (F64, F64), to: (F64, F64)) {
  tab.point_at(the_floor, from.0, from.1)
  tab.pointer_down()
  tab.point_at(the_floor, to.0, to.1)
  tab.pointer_up()
}

pub fn ground_drawn(tab: BrowserTab) -> Text? {
  tab.attribute(css(".ground path:first-child"), "d")
}
