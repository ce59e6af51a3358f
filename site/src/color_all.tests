// Color all, on the page.
import test_tabs { BrowserTab, css, open_tab }
import ./helpers {
  drag, drag_on_tile, mark_counts, paint_counts, pick_pattern, pieces_colored, saved_design,
  tap_floor, tap_tile, tile_count,
}
import ./rules/edges { Edge }
import ./rules/marks { Gate }
import ./rules/paint { Paint }
import ./rules/plane { vec }
import ./rules/samples { gate, spot_on }

with test_tabs

fn open_colored(pattern: Str) -> BrowserTab {
  tab = open_tab("/")
  pick_pattern(tab, pattern)
  tab.click("Color all")
  tab
}

// The paint of each colored piece, by its tile's place and then by its mark.
type Coats = Map<Text, Map<Int, Paint>>

fn coats_of(tab: BrowserTab) -> Coats {
  var found = Coats()
  for coat in pieces_colored(tab) {
    (marker, some(tile)) = coat.cut_text(") ") else panic("it has no transform")
    [number, mark] = marker.split('-').list().filter_map(part => part.to_int())
      else panic("the marker has another form")
    found.get_or_insert(tile.text(), Map())[mark] = Paint.all[number]
  }

  found
}

// Whether every tile has the two of the first four marks that are its own, in different colors.
fn is_woven(tab: BrowserTab, tiles_above: Int = 300) -> Bool {
  coats = coats_of(tab)
  coats.size == tile_count(tab) and coats.size > tiles_above and coats.all((_, on_tile) => {
    paints = [0, 1, 2, 3].filter_map(mark => on_tile.get(mark))
    paints.size == 2 and paints[0] != paints[1]
  })
}

const middle_tile = "translate(0 0) rotate(0)"

test "Color all gives creatures of one length one color, and can be turned off" {
  tab = open_tab("/")
  pick_pattern(tab, "Garlands")
  tab.click("Color all")
  in_middle = "[transform^='translate(0 0)']"
  expect tab.count(css(".coats > .rose{in_middle}[marker-start$='-0)']")) == 5
  expect tab.count(css(".coats > path")) == 2 * tile_count(tab)
  tab.click("Color all")
  expect tab.count(css(".coats > path")) == 0
}

test "the two ribbons on each tile differ, with no step to undo and nothing to ask about" {
  set_time_limit(120s)
  tab = open_colored("Ribbons")
  expect is_woven(tab) and saved_design(tab).touches.is_empty()
  tab.click("Undo")
  expect mark_counts(tab) == (3, 2) and tab.is_disabled("Undo")
  tab.click("Redo")
  tab.click("Clear")
  expect mark_counts(tab) == (0, 0)
}

test "Color all is still on after a reload" {
  set_time_limit(120s)
  tab = open_colored("Ribbons")
  tab.reload()
  expect tab.attribute("Color all", "aria-pressed") == "true"
  expect paint_counts(tab) == [0, 124, 129, 130, 130, 129]
}

test "ribbons of lizards that are drawn by hand differ where they cross, before and after an end slides" {
  set_time_limit(120s)
  tab = open_tab("/")
  tab.click("Clear")
  tab.click("Color all")
  for (from, to) in [(Edge.a, Edge.c), (:b, :d), (:e, :g), (:f, :h)] {
    drag_on_tile(tab, from.kind, spot_on(from, 500), spot_on(to, 500))
  }

  expect is_woven(tab)
  tab.click("Reshape")
  drag_on_tile(tab, :thick, spot_on(:a, 500), spot_on(:a, 300))
  expect (saved_design(tab).marks[0].gates()[0].along - 300).abs() < 10 and is_woven(tab)
}

test "a touched ribbon may match one that it crosses, and changes no other" {
  set_time_limit(120s)
  tab = open_colored("Ribbons")
  before = coats_of(tab)
  crossed = before[middle_tile][1]
  tab.click("Color")
  tab.click(crossed.label)
  tap_floor(tab, 720.0, 20.0)
  after = coats_of(tab)
  expect before[middle_tile][0] != crossed and after[middle_tile][0] == crossed

  // With Color all off, just the touched ribbon shows.
  tab.click("Color all")
  touched = coats_of(tab)
  expect 10 < touched.size < 40
  for tile, on_tile in before {
    for mark, color in on_tile {
      expect after[tile][mark] == (touched.get(tile)?.get(mark) else color)
    }
  }

  tab.click("Color all")
  tap_floor(tab, 720.0, 20.0)
  expect coats_of(tab) == before
}

test "ribbons that are joined into a net are gold, until that's undone" {
  set_time_limit(120s)
  tab = open_colored("Ribbons")
  tab.click("Line")
  drag_on_tile(tab, :thick, spot_on(:a, 720), spot_on(:d, 720))
  expect paint_counts(tab) == [849, 0, 0, 0, 0, 0]
  tab.click("Undo")
  expect is_woven(tab)
}

test "a ring among the ribbons goes by its length" {
  set_time_limit(120s)
  tab = open_colored("Ribbons")
  tab.click("Line")
  drag_on_tile(tab, :thick, spot_on(:a, 300), spot_on(:d, 300))
  expect coats_of(tab)[middle_tile][4] == :rose and is_woven(tab)
}

test "a twig has its ribbon's color" {
  set_time_limit(120s)
  tab = open_colored("Ribbons")
  tab.click("Line")
  drag_on_tile(tab, :thick, vec(620.0, 400.0), vec(880.0, 486.0))
  expect mark_counts(tab) == (3, 2) and is_woven(tab)
  expect coats_of(tab).all((_, on_tile) => on_tile.get(4) == on_tile.get(0))
}

// Ribbons, with a second set beside them and two lines more.
fn open_two_lanes(links: [(Gate, Gate)]) -> BrowserTab {
  tab = open_colored("Ribbons")
  tab.click("Line")
  for (from, to) in [(Edge.a, Edge.c), (:d, :b), (:e, :g), (:h, :f)] {
    drag_on_tile(tab, from.kind, spot_on(from, 300), spot_on(to, 700))
  }

  for (from, to) in links { drag_on_tile(tab, from.edge.kind, from.spot(), to.spot()) }
  expect saved_design(tab).marks.size == 10
  tab
}

test "ribbons that are joined within their row aren't gold, and differ from those that they cross" {
  set_time_limit(120s)
  tab = open_two_lanes(
    each(
      [(gate(:b, 100), gate(:d, 720)), (gate(:c, 100), gate(:a, 300))],
      [(gate(:f, 100), gate(:h, 720)), (gate(:g, 100), gate(:e, 300))],
    )
  )
  expect paint_counts(tab)[0] == 0 and is_woven(tab)
}

test "ribbons that are joined within their row have one color all along them, away from the middle too" {
  set_time_limit(120s)
  tab = open_two_lanes([(gate(:c, 100), gate(:a, 720)), (gate(:f, 100), gate(:h, 300))])
  tab.click("Move")
  for _ in 0..4 { drag(tab, (700.0, 400.0), (200.0, 400.0)) }
  expect paint_counts(tab)[0] == 0 and is_woven(tab, tiles_above: 290)

  // The marks from the fifth on run beside these, or link up with them.
  beside = [0, 1, 2, 3, 0, 1, 2, 3, 0, 3]
  expect coats_of(tab)
    .all((_, on_tile) => on_tile.all((mark, color) => color == on_tile[beside[mark]]))
}

test "ribbons that are cut short go by their length" {
  set_time_limit(120s)
  tab = open_colored("Ribbons")
  tab.click("Erase")
  tap_tile(tab, :thin, vec(244.0, 124.0))
  expect mark_counts(tab) == (2, 1) and paint_counts(tab) == [0, 0, 220, 0, 52, 256]
}

test "the patterns that have no ribbons are colored by length" {
  set_time_limit(120s)
  tab = open_colored("Lizards")
  var counts: List<List<Int>> = [paint_counts(tab)]
  for pattern in ["Garlands", "Wanderers", "Lace"] {
    pick_pattern(tab, pattern)
    counts.push(paint_counts(tab))
  }

  expect counts == [
    [0, 0, 174, 330, 213, 132],
    [0, 16, 214, 148, 150, 114],
    [0, 220, 150, 0, 386, 0],
    [416, 0, 105, 177, 264, 322],
  ]
}

// This link was made by a version that gave ribbons no colors of their own.
test "an old link with Color all on opens with its ribbons told apart" {
  set_time_limit(120s)
  expect is_woven(
    open_tab(
      "/#floor=eyJkZXNpZ24iOnsibWFya3MiOlt7ImtpbmQiOiJ0aGljayIsImJydXNoIjoibGluZSIsImluayI6InNsYXRlIiwic3RhcnQiOnsiYXRfZ2F0ZSI6eyJlZGdlIjoiYSIsImFsb25nIjo3MjB9fSwiYmVuZHMiOltdLCJmaW5pc2giOnsiYXRfZ2F0ZSI6eyJlZGdlIjoiYyIsImFsb25nIjoyODB9fX0seyJraW5kIjoidGhpY2siLCJicnVzaCI6ImxpbmUiLCJpbmsiOiJzbGF0ZSIsInN0YXJ0Ijp7ImF0X2dhdGUiOnsiZWRnZSI6ImIiLCJhbG9uZyI6MjgwfX0sImJlbmRzIjpbXSwiZmluaXNoIjp7ImF0X2dhdGUiOnsiZWRnZSI6ImQiLCJhbG9uZyI6NzIwfX19LHsia2luZCI6InRoaW4iLCJicnVzaCI6ImxpbmUiLCJpbmsiOiJzbGF0ZSIsInN0YXJ0Ijp7ImF0X2dhdGUiOnsiZWRnZSI6ImUiLCJhbG9uZyI6NzIwfX0sImJlbmRzIjpbXSwiZmluaXNoIjp7ImF0X2dhdGUiOnsiZWRnZSI6ImciLCJhbG9uZyI6MjgwfX19LHsia2luZCI6InRoaW4iLCJicnVzaCI6ImxpbmUiLCJpbmsiOiJzbGF0ZSIsInN0YXJ0Ijp7ImF0X2dhdGUiOnsiZWRnZSI6ImYiLCJhbG9uZyI6MjgwfX0sImJlbmRzIjpbXSwiZmluaXNoIjp7ImF0X2dhdGUiOnsiZWRnZSI6ImgiLCJhbG9uZyI6NzIwfX19XSwidG91Y2hlcyI6W119LCJjYW1lcmEiOnsiY2VudGVyIjp7IngiOjAsInkiOjB9LCJ6b29tIjo4NH0sImNvbG9yc19hbGwiOnRydWV9"
    )
  )
}
