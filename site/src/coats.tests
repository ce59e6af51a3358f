import json
import test_tabs { BrowserTab, css, open_blank_tab, open_tab }
import ./helpers {
  count_colored, drag, draw_stroke, mark_counts, open_bare, open_with, paint_counts, pick_pattern,
  pieces_colored, pixel, point_at_floor, saved_camera, saved_design, stroke_through, tap_floor,
  the_floor, tile_count, visit_with,
}
import ./rules/camera { Camera, Frame }
import ./rules/creatures { Joints, Piece }
import ./rules/design { Design }
import ./rules/doodles
import ./rules/floor
import ./rules/grid { Area, Point }
import ./rules/marks { Mark }
import ./rules/patterns
import ./rules/plane { Vec, vec }
import ./rules/samples { dash, net, touch_on }
import ./rules/spine
import ./rules/tile { Tile }

with test_tabs

fn remark(tab: BrowserTab) -> Text { tab.texts(css(".hint"))[0] }

// Draws an arc round the middle, from edge to edge of one tile, which makes a ring of five.
fn draw_ring(tab: BrowserTab) {
  tab.click("Clear")
  tab.click("Line")
  point_at_floor(tab, 250.0, 0.0)
  tab.pointer_down()
  point_at_floor(tab, 202.0, 147.0)
  point_at_floor(tab, 77.0, 238.0)
  tab.pointer_up()
}

test "touching a line colors its whole ring, and touching it again washes it" {
  tab = open_tab("/")
  draw_ring(tab)
  tab.click("Color")
  tab.click("Lime")
  tap_floor(tab, -250.0, 0.0)
  expect count_colored(tab, :lime) == 5 and remark(tab) == "A ring of 5 pieces."
  tap_floor(tab, 0.0, 250.0)
  expect count_colored(tab, :lime) == 0
}

test "another color replaces the first, and Undo brings that back" {
  tab = open_tab("/")
  draw_ring(tab)
  tab.click("Color")
  tab.click("Lime")
  tap_floor(tab, -250.0, 0.0)
  tab.click("Violet")
  tap_floor(tab, 0.0, 250.0)
  expect (count_colored(tab, :lime), count_colored(tab, :violet)) == (0, 5)
  tab.click("Undo")
  expect (count_colored(tab, :lime), count_colored(tab, :violet)) == (5, 0)
}

test "where a colored lizard lies over another, a touch washes it and the eraser takes it" {
  tab = open_tab("/")
  tab.click("Clear")
  drag(tab, pixel(tab, 350.0, 400.0), pixel(tab, 1000.0, 400.0))
  drag(tab, pixel(tab, 650.0, 120.0), pixel(tab, 650.0, 760.0))
  tab.click("Color")
  tap_floor(tab, 900.0, 400.0)
  expect count_colored(tab, :coral) == 1
  tab.click(each("Color", "Erase"))
  tap_floor(tab, 650.0, 400.0)
  expect count_colored(tab, :coral) == 0
}

test "a touch on a lizard's foot colors that lizard, and not the one that it's reaching toward" {
  tab = open_tab("/")
  pick_pattern(tab, "Lizards")
  tap_floor(tab, 610.0, 1651.0)
  by_foot = pieces_colored(tab)
  tab.click("Undo")
  tile = Tile { kind: :thick, anchor: Point { x: 309, y: 951 }, turn: 1 }
  touch_piece(tab, patterns.marks_of(:lizards), Piece { tile, mark: 0 })
  expect by_foot == pieces_colored(tab) and not by_foot.is_empty()
}

test "a line that stops on another right by an edge is colored with it" {
  tab = open_bare("Line")
  drag(tab, pixel(tab, 300.0, 10.0), pixel(tab, 900.0, 120.0))
  drag(tab, pixel(tab, 600.0, 600.0), pixel(tab, 420.0, 22.0))
  tap_floor(tab, 570.0, 500.0)
  expect count_colored(tab, :coral) == 2
}

// What the page says of a touch on a lizard that has a line by it, and how many pieces it colors.
fn touch_lizard(lizard: [(Int, Int)], line: [(Int, Int)]) -> (List<Text>, Int) {
  tab = open_with(Design())
  stroke_through(tab, lizard)
  tab.click("Line")
  stroke_through(tab, line)
  expect mark_counts(tab) == (2, 0)
  stroke_through(tab, [(880, 440)])
  (tab.texts(css(".hint")), tab.count(css(".coats > path")))
}

test "a line that stops on a lizard's head, body or tail is colored with it" {
  set_time_limit(120s)
  line = each([(236, 195), (236, 223)], [(185, 180), (185, 231)], [(140, 200), (140, 234)])
  expect touch_lizard([(115, 235), (255, 235)], line) == (["A lizard of 2 pieces."], 2)
}

test "a line that crosses a lizard's head, or stops clear of its tail, stays bare" {
  set_time_limit(120s)
  (lizard, line) = each(
    ([(115, 235), (255, 235)], [(236, 195), (236, 275)]),
    ([(135, 235), (275, 235)], [(85, 235), (124, 235)]),
  )
  expect touch_lizard(lizard, line) == (["A lizard of 1 piece."], 1)
}

test "a touch on bare floor changes nothing" {
  tab = open_tab("/")
  tap_floor(tab, 0.0, 0.0)
  expect tab.is_disabled("Undo")
}

test "with 300 touches saved, a touch on another shape warns, and changes nothing" {
  var full = Design.of([dash(200), dash(700)])
  for _ in 0..300 { expect full.color(touch_on(0, :sky)) }
  tab = open_with(full)
  tap_floor(tab, 650.0, 700.0)
  expect tab.is_visible("The floor can't hold more colors. Wash a creature first.")
  expect saved_design(tab) == full and tab.is_disabled("Undo")
}

test "a color is still there after panning away and back" {
  tab = open_tab("/")
  draw_ring(tab)
  tab.click("Color")
  tab.click("Lime")
  tap_floor(tab, -250.0, 0.0)
  for _ in 0..3 { drag(tab, (700.0, 600.0), (100.0, 200.0)) }
  expect count_colored(tab, :lime) == 0
  for _ in 0..3 { drag(tab, (100.0, 200.0), (700.0, 600.0)) }
  expect count_colored(tab, :lime) == 5
}

test "paint is the chosen color, and lies on the touched tile however far out that is" {
  tab = open_tab("/")
  tab.click("Clear")
  tab.click("Jump far away")
  tab.click("Line")
  draw_stroke(tab)
  tab.click("Color")
  tab.click("Sky")
  tap_floor(tab, 750.0, 0.0)
  first = css(".coats > path:first-child")
  marker = (tab.attribute(first, "marker-start") else "").replace("url(", "").replace(")", "")
  expect tab.attribute(css("{marker} use"), "color") == "#5ccfff"
  expect tab.count(
    css(".stage .stamps.marks > [transform='{tab.attribute(first, "transform") else ""}']")
  ) > 0
}

fn open_net() -> BrowserTab {
  tab = open_with(Design.of(net))
  tab.click("Color")
  tab
}

fn zoom_all_the_way_out(tab: BrowserTab) {
  while tab.is_enabled("Zoom out") { tab.click("Zoom out") }
}

fn frame_of(tab: BrowserTab) -> Frame {
  box = tab.bounding_box(the_floor)
  Frame { width: box.width, height: box.height }
}

// It's touched near its start, which is clear of the marks that cross it.
fn touch_piece(tab: BrowserTab, drawn: [Mark], piece: Piece) {
  curve = spine.of(drawn[piece.mark])
  spot = plane.to_floor(piece.tile, curve[curve.size / 6])
  on_screen = saved_camera(tab).pixel_of(spot, frame_of(tab))
  tab.point_at(the_floor, on_screen.x, on_screen.y)
  tab.pointer_down()
  tab.pointer_up()
}

// These are shares of the view's width and height.
const top_left = vec(0.06, 0.14)
const center = vec(0.5, 0.5)
const bottom_right = vec(0.94, 0.82)

fn touch_net(tab: BrowserTab, place: Vec) {
  frame = frame_of(tab)
  spot = saved_camera(tab).spot_under(vec(place.x * frame.width, place.y * frame.height), frame)
  tile = floor.tiles_over(Area.around(plane.rounded(spot), 0))
      .min_by(tile => (plane.middle_of(tile) - spot).length().to_int_clamped())
    else panic("there's no floor")
  touch_piece(tab, net, Piece { tile, mark: if tile.kind == :thick { 0 } else { 3 } })
}

fn is_whole_net(tab: BrowserTab, color: Paint) -> Bool {
  count_colored(tab, color) == 3 * tile_count(tab)
}

fn is_unpainted(tab: BrowserTab) -> Bool { tab.count(css(".coats > path")) == 0 }

test "an endless net is washed from the opposite corner of the view" {
  set_time_limit(120s)
  tab = open_net()
  zoom_all_the_way_out(tab)
  touch_net(tab, top_left)
  expect is_whole_net(tab, :coral)
  touch_net(tab, bottom_right)
  expect is_unpainted(tab)
  touch_net(tab, bottom_right)
  expect is_whole_net(tab, :coral)
}

test "no older color comes back when a net is washed, and each touch is one step to undo" {
  set_time_limit(120s)
  tab = open_net()
  zoom_all_the_way_out(tab)
  touch_net(tab, top_left)
  tab.click("Sky")
  touch_net(tab, bottom_right)
  expect is_whole_net(tab, :sky)
  touch_net(tab, bottom_right)
  expect is_unpainted(tab)
  tab.click("Undo")
  expect is_whole_net(tab, :sky)
  tab.click("Undo")
  expect is_whole_net(tab, :coral)
}

test "a net that's washed after panning is washed where it was touched, and after a reload" {
  set_time_limit(120s)
  tab = open_net()
  touch_net(tab, center)
  for _ in 0..3 { drag(tab, (800.0, 400.0), (50.0, 400.0)) }
  expect is_whole_net(tab, :coral)
  touch_net(tab, center)
  expect is_unpainted(tab)
  tab.click("Back to the middle")
  expect is_unpainted(tab)
  tab.reload()
  expect is_unpainted(tab) and tab.count(css("#marks-thick > g")) == 3
}

test "washing a ribbon by the border of the view leaves the one that crosses it" {
  set_time_limit(120s)
  ribbons = patterns.marks_of(:ribbons)
  (washed, kept) =
    (Piece { tile: Tile { kind: :thick }, mark: 0 }, Piece { tile: Tile { kind: :thick }, mark: 1 })
  tab = open_tab("/")
  pick_pattern(tab, "Ribbons")
  tab.click("Color")
  zoom_all_the_way_out(tab)
  touch_piece(tab, ribbons, kept)
  kept_alone = pieces_colored(tab)
  touch_piece(tab, ribbons, washed)
  expect 20 < kept_alone.size < count_colored(tab, :coral) - 20

  border = saved_camera(tab).in_view(frame_of(tab)).top + 2000
  by_border = paint.around(Joints.of(ribbons), washed).pieces
      .keys()
      .min_by(piece => (piece.tile.anchor.y - border).abs())
    else panic("it has no pieces")
  touch_piece(tab, ribbons, by_border)
  expect pieces_colored(tab) == kept_alone
}

test "a touch that's too far off to show is left alone" {
  set_time_limit(120s)
  tab = open_net()
  touch_net(tab, center)
  tab.store(:local, "view", json.encode(Camera { center: vec(100_000_000.0, 0.0) }))
  tab.reload()
  expect is_unpainted(tab)
  touch_net(tab, center)
  expect is_whole_net(tab, :coral)
  touch_net(tab, center)
  expect is_unpainted(tab)
  tab.click("Back to the middle")
  expect is_whole_net(tab, :coral)
}

test "washing the gold ring of a first visit leaves the five lizards round it" {
  tab = open_tab("/")
  before = paint_counts(tab)
  expect before[0] == 5 and before.all(count => count > 0)
  tab.click("Color")
  tab.click("Gold")
  touch_piece(tab, patterns.opening.marks, Piece { tile: Tile { kind: :thick }, mark: 0 })
  expect paint_counts(tab) == [0] + before[1..]
}

test "a color that comes only from Color all doesn't make a touch wash" {
  set_time_limit(120s)
  tab = open_net()
  tab.click("Color all")
  tab.click("Gold")
  expect is_whole_net(tab, :gold)
  touch_net(tab, center)
  tab.click("Color all")
  expect is_whole_net(tab, :gold)
}

fn colored_on_fresh_visit(tab: BrowserTab) -> List<Text> {
  fresh = open_blank_tab(browser: "fresh")
  visit_with(fresh, saved_design(tab))
  pieces_colored(fresh)
}

test "with 299 ribbons colored, a touch changes no other, and erasing shows what a visit would" {
  set_time_limit(300s)
  tab = open_with(doodles.colored_ribbons(299))
  tab.click("Color")
  others = pieces_colored(tab)
  tap_floor(tab, 720.0, 20.0)
  one_more = pieces_colored(tab)
  expect others.size > 100 and one_more.size > others.size + 10
  expect others.all(coat => one_more.has(coat))
  tab.click("Undo")
  expect pieces_colored(tab) == others
  tab.click("Redo")
  expect pieces_colored(tab) == one_more
  tap_floor(tab, 720.0, 20.0)
  expect pieces_colored(tab) == others

  tab.click("Erase")
  tap_floor(tab, 720.0, 20.0)
  expect mark_counts(tab) == (1, 2) and pieces_colored(tab) == colored_on_fresh_visit(tab)
  tab.click("Undo")
  expect pieces_colored(tab) == others
}
