import test_tabs { BrowserTab, css, open_tab }
import ./helpers { tile_count }

with test_tabs

// The corners that a tile's marks are turned to fit, from its stamp's "translate(X Y) rotate(A)".
fn corners_of(tab: BrowserTab, stamp: Str) -> List<(F64, F64)> {
  transform = tab.attribute(css(stamp), "transform") else ""
  [x, y, degrees] = transform
      .replace("(", " ")
      .replace(")", " ")
      .words()
      .list()
      .filter_map(word => word.to_float())
    else panic("the transform has another form")
  spread = if tab.attribute(css(stamp), "marker-start") == "url(#marks-thick)" {
    72.0
  } else {
    144.0
  }

  (first, second) = (degrees.to_radians(), (degrees + spread).to_radians())
  [
    (x, y),
    (x + 1000.0 * first.cos(), y + 1000.0 * first.sin()),
    (x + 1000.0 * (first.cos() + second.cos()), y + 1000.0 * (first.sin() + second.sin())),
    (x + 1000.0 * second.cos(), y + 1000.0 * second.sin()),
  ]
}

fn slabs(tab: BrowserTab) -> List<List<(F64, F64)>> {
  var found = List<List<(F64, F64)>>()
  for i in 1..=tab.count(css(".ground path")) {
    path = tab.attribute(css(".ground path:nth-child({i})"), "d") else ""
    for slab in path.replace("M", "").split('Z') {
      numbers = slab.replace("L", " ").words().list().filter_map(word => word.to_float())
      if numbers.size == 8 {
        found.push(List.filled_by(4, j => (numbers[2 * j], numbers[2 * j + 1])))
      }
    }
  }

  found
}

test "every tile has the marks of its kind once, turned to fit it" {
  set_time_limit(120s)
  tab = open_tab("/")
  tab.click("Jump far away")
  for _ in 0..3 { tab.click("Zoom in") }
  var bare = slabs(tab)
  expect bare.size > 50 and tile_count(tab) == bare.size
  for i in 1..=bare.size {
    corners = corners_of(tab, ".stage .stamps.marks > path:nth-child({i})")
    fits = bare.find_where(
      slab => [0, 1, 2, 3].all(
        j => (slab[j].0 - corners[j].0).hypot(slab[j].1 - corners[j].1) < 1.0
      )
    )
    bare.remove(fits else panic("some marks fit no tile"))
  }
}
