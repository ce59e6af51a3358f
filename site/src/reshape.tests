// Dragging with Reshape, on the page.
import json
import test_tabs { BrowserTab, css, open_tab }
import ./helpers {
  begin_drag, count_colored, download, drag, drag_on_tile, ground_drawn, line_ends, mark_counts,
  open_bare, open_with, pieces_colored, pixel, point_at_tile, saved_design, tap_floor, tap_tile,
}
import ./rules/camera { Camera }
import ./rules/design { Design }
import ./rules/doodles
import ./rules/edges { Edge }
import ./rules/floor
import ./rules/grid { Area, Point }
import ./rules/patterns
import ./rules/plane { vec }
import ./rules/runs
import ./rules/samples { dash, spot_on }
import ./rules/snap
import ./rules/spine

with test_tabs

// The saved ends on edges, to the nearest hundredth of a side.
fn ends(tab: BrowserTab) -> Text {
  snap.ends_of(saved_design(tab).marks)
    .map(gate => "{gate.edge.letter}{(gate.along + 5) / 10}")
    .sorted()
    .join(" ")
}

test "sliding the end on A makes the opening floor's rings smaller, and keeps their colors" {
  set_time_limit(120s)
  tab = open_tab("/")
  colored = pieces_colored(tab)
  tab.click("Reshape")
  drag_on_tile(tab, :thick, spot_on(:a, 590), spot_on(:a, 300))
  expect ends(tab) == "A30 B46 C46 D30 E30 F46 G46 H30"
  expect mark_counts(tab) == (3, 2) and tab.count(css(".open-gate")) == 0
  expect pieces_colored(tab) == colored and tab.count(css(".large-tile .handle")) == 2

  // The gold ring is now this far from the floor's middle, all the way round.
  expect spine.of(saved_design(tab).marks[0]).all(spot => spot.length().is_near(300.0, 5.0))
  tab.click("Clear")
  tab.click("Keep mine")
  tab.click("Undo")
  tab.click("Clear")
  expect mark_counts(tab) == (0, 0)
}

test "the end on A slides just as well on a turned tile, far from the middle" {
  center = Point { x: -312_345_678, y: 298_765_432 }
  tile = floor.tiles_in(Area.around(center, 1500))
      .first_where(tile => tile.kind == :thick and tile.turn % 5 != 0)
    else panic("there's none")
  tab = open_with(patterns.opening, camera: Camera { center: plane.of(center) })
  tab.click("Reshape")
  [from, to] = [spot_on(:a, 590), spot_on(:a, 300)].map(
    spot => plane.to_floor(tile, spot) - plane.of(center)
  ) else panic("there are two")
  drag(tab, pixel(tab, from.x, from.y), pixel(tab, to.x, to.y))
  expect ends(tab) == "A30 B46 C46 D30 E30 F46 G46 H30"
}

test "an end takes just the ends that it's joined to, and isn't pulled back" {
  tab = open_bare("Line")
  drag_on_tile(tab, :thick, spot_on(:a, 500), spot_on(:c, 500))
  drag_on_tile(tab, :thin, spot_on(:e, 500), spot_on(:h, 500))
  expect ends(tab) == "A50 C50 E50 H50"
  tab.click("Reshape")
  drag_on_tile(tab, :thick, spot_on(:a, 500), spot_on(:a, 560))
  expect ends(tab) == "A56 C50 E56 H50"

  tab.click("Undo")
  tab.click("Line")
  drag_on_tile(tab, :thick, spot_on(:d, 500), spot_on(:b, 500))
  tab.click("Reshape")
  drag_on_tile(tab, :thick, spot_on(:a, 500), spot_on(:a, 250))
  expect ends(tab) == "A25 B50 C50 D25 E25 H25"
}

test "shapes that a slide joins take the later color, until it's undone" {
  tab = open_with(Design.of(patterns.marks_of(:lace)))
  tab.click("Color")
  tap_floor(tab, 226.0, 165.0)
  tab.click("Sky")
  tap_floor(tab, 730.0, 150.0)
  expect (count_colored(tab, :coral), count_colored(tab, :sky)) == (5, 20)
  tab.click("Reshape")
  drag_on_tile(tab, :thick, spot_on(:a, 280), spot_on(:a, 690))
  expect ends(tab) == "A72 A72 B28 B72 C28 C72 D72 D72 E72 E72 F28 F72 G28 G72 H72 H72"
  expect (count_colored(tab, :coral), count_colored(tab, :sky)) == (0, 25)
  tab.click("Undo")
  expect (count_colored(tab, :coral), count_colored(tab, :sky)) == (5, 20)
}

test "a loose end goes to another edge or inside, and closes a ring with the mark's other end" {
  tab = open_bare("Lizard")
  tail = vec(750.0, 550.0)
  drag_on_tile(tab, :thick, tail, spot_on(:a, 500))
  tab.click("Reshape")
  drag_on_tile(tab, :thick, spot_on(:a, 500), spot_on(:d, 560))
  expect ends(tab) == "D56"
  drag_on_tile(tab, :thick, spot_on(:d, 560), vec(400.0, 300.0))
  expect ends(tab) == "" and tab.count(css("#marks-0 [fill='#fff6dc']")) == 1

  tab.click("Undo")
  tab.click("Undo")
  drag_on_tile(tab, :thick, tail, spot_on(:d, 560))
  expect ends(tab) == "A50 D50"
  tab.click("Color")
  tap_floor(tab, 500.0, 0.0)
  expect count_colored(tab, :coral) == 5 and tab.texts(css(".hint")) == ["A ring of 5 pieces."]

  tab.click("Reshape")
  drag_on_tile(tab, :thick, spot_on(each(Edge.a, Edge.d), 500), vec(654.0, 475.0))
  expect ends(tab) == "A65 D65"
}

test "a line that stopped on a mark loses its color once that's bent clear of it" {
  tab = open_bare("Line")
  middle = vec(654.0, 475.0)
  drag_on_tile(tab, :thick, spot_on(:a, 500), spot_on(:c, 500))
  drag_on_tile(tab, :thick, vec(300.0, 475.0), middle)
  tab.click("Color")
  tap_floor(tab, 560.0, 180.0)
  expect count_colored(tab, :coral) == 2

  tab.click("Reshape")
  held = vec(700.0, 616.0)
  drag_on_tile(tab, :thick, held, held + vec(300.0, 0.0))
  expect ends(tab) == "A50 C50"
  expect spine.distance_to(spine.of(saved_design(tab).marks[0]), vec(1000.0, 616.0)) < 10.0
  expect pieces_colored(tab) == ["url(#paint-1-0) translate(0 0) rotate(0)"]
}

test "a body that's dragged far outside 200 times stays within its tile, and is saved" {
  set_time_limit(300s)
  tab = open_bare("Line")
  drag_on_tile(tab, :thick, spot_on(:a, 500), spot_on(:c, 500))
  tab.click("Reshape")

  // Close up, there are few tiles to paint.
  for _ in 0..4 { tab.click("Zoom in") }
  var steps = 0
  for i in 0..200 {
    before = saved_design(tab).marks[0]
    held = spine.of(before).max_by(
      spot => min((spot - spot_on(:a, 500)).length(), (spot - spot_on(:c, 500)).length())
        .ordered_bits()
    ) else panic("a curve has points")
    drag_on_tile(
      tab,
      :thick,
      held,
      vec(654.0, 475.0) + plane.rotated(vec(1040.0, 0.0), F64(i) * 137.5),
    )
    after = saved_design(tab).marks[0]
    expect spine.of(after).all(spot => runs.nearest_border(:thick, spot).1 > -2.0)
    if after != before { steps += 1 }
  }

  expect steps == 200 and ends(tab) == "A50 C50"
  shown = tab.attribute(css("#marks-0 path:last-child"), "d")
  tab.reload()
  expect mark_counts(tab) == (1, 0) and tab.attribute(css("#marks-0 path:last-child"), "d") == shown
}

test "with 300 ribbons colored, a slide shows at once, and keeps every touch and color" {
  set_time_limit(300s)
  ribbons = doodles.colored_ribbons(300)
  tab = open_with(ribbons, camera: Camera { zoom: 300.0 })
  colored = pieces_colored(tab)
  tab.click("Reshape")
  tap_tile(tab, :thick, spot_on(:a, 720))
  tab.click("Clay")
  tab.click("Undo")

  begin_drag(tab, :thick, spot_on(:a, 720), spot_on(:a, 500))
  expect line_ends(tab, 0).0 == "500 0" and line_ends(tab, 2).0 == "500 0"
  tab.press("escape")
  tab.pointer_up()
  expect line_ends(tab, 0).0 == "720 0" and saved_design(tab) == ribbons
  expect tab.is_disabled("Undo") and not tab.is_disabled("Redo")

  drag_on_tile(tab, :thick, spot_on(:a, 720), spot_on(:a, 500))
  expect ends(tab) == "A50 B28 C28 D50 E50 F28 G28 H50"
  expect saved_design(tab).touches == ribbons.touches
  expect colored.size > 50 and pieces_colored(tab) == colored

  tab.click("Save view")
  tab.click("Copy a link")
  friend = open_tab("/#{(tab.copied() else "").cut('#').1 else ""}", browser: "friend")
  tab.reload()
  for other in [tab, friend] {
    expect line_ends(other, 0).0 == "500 0" and pieces_colored(other) == colored
  }
}

test "a saved picture has the new shape, and no highlight or handles" {
  set_time_limit(120s)
  choice = each("SVG drawing", "PNG picture")
  tab = open_tab("/")
  before = download(tab, choice).body
  tab.click("Reshape")
  drag(tab, pixel(tab, 590.0, 0.0), pixel(tab, 300.0, 0.0))
  chosen = download(tab, choice).body
  expect tab.count(css(".stage .handle")) == 2
  tab.click("Move")
  expect chosen != before and download(tab, choice).body == chosen
}

test "a handle is grabbed though another mark lies over it" {
  dashes = [dash(400, from: 300, to: 600), dash(400, from: 600, to: 900)]
  tab = open_with(Design.of(dashes))
  tab.click("Reshape")
  tap_tile(tab, :thick, vec(450.0, 400.0))
  drag_on_tile(tab, :thick, vec(610.0, 400.0), vec(610.0, 700.0))
  expect line_ends(tab, 0) == ("300 400", "600 700") and line_ends(tab, 1) == ("600 400", "900 400")
}

test "a drag that comes back makes no step, and one on bare ground moves the floor" {
  tab = open_tab("/")
  tab.click("Reshape")
  from = each(spot_on(:a, 590), vec(477.0, 347.0), vec(730.0, 450.0))
  begin_drag(tab, :thick, from, from + vec(200.0, 0.0))
  point_at_tile(tab, :thick, from)
  tab.pointer_up()

  ground = ground_drawn(tab)
  drag(tab, pixel(tab, 0.0, 0.0), pixel(tab, 4000.0, 0.0))
  expect ground_drawn(tab) != ground and tab.count(css(".large-tile .handle")) == 2
  expect tab.is_disabled("Undo")
}

test "a change to the design, or another tool, drops a drag" {
  ribbons = Design.of(patterns.marks_of(:ribbons))
  tab = open_with(ribbons)
  tab.click("Reshape")
  tap_tile(tab, :thin, spot_on(:f, 280))
  tab.click("Clay")
  var wanted = saved_design(tab)
  begin_drag(tab, :thin, spot_on(:e, 720), spot_on(:e, 500))
  expect line_ends(tab, 0).0 == "500 0"
  match each(0..3) {
    0 => {
      tab.press("ctrl+z")
      wanted = ribbons
    }
    1 => {
      wanted = Design.of(ribbons.marks[..1])
      tab.store(:local, "design", json.encode(wanted))
    }
    else => tab.press("l")
  }

  point_at_tile(tab, :thin, spot_on(:e, 400))
  expect line_ends(tab, 0).0 == "720 0"
  tab.pointer_up()
  expect saved_design(tab) == wanted
}
