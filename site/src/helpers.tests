// Steps and questions that the page tests share.
import json
import test_tabs { BrowserTab, TestFile, becomes_true, css, open_blank_tab, open_tab, role, wait }
import ./rules/camera { Camera }
import ./rules/design { Design }
import ./rules/paint { Paint }
import ./rules/plane { Vec }
import ./rules/tile { Kind, Tile }

pub const the_floor = "The floor"

// Visits the page in a browser that has this design saved, and this view if there is one.
pub fn visit_with(tab: BrowserTab, made: Design, camera: Camera? = none) {
  tab.store(:local, "design", json.encode(made))
  if camera is some(saved) { tab.store(:local, "view", json.encode(saved)) }
  tab.visit("/")
}

pub fn open_with(made: Design, camera: Camera? = none) -> BrowserTab {
  tab = open_blank_tab()
  visit_with(tab, made, camera: camera)
  tab
}

// A first visit, after pressing Clear and picking a tool.
pub fn open_bare(tool: Str) -> BrowserTab {
  tab = open_tab("/")
  tab.click("Clear")
  tab.click(tool)
  tab
}

pub fn pick_pattern(tab: BrowserTab, pattern: Str) {
  tab.click("Patterns")
  tab.click(pattern)
}

pub fn saved_design(tab: BrowserTab) -> Design {
  json.try_decode<Design>(tab.stored(:local, "design") else "") else panic("nothing is saved")
}

// The page saves its view a moment after the last move.
pub fn saved_camera(tab: BrowserTab) -> Camera {
  wait(1s)
  saved = tab.stored(:local, "view") else return Camera {}
  json.try_decode<Camera>(saved) else panic("the saved view is damaged")
}

pub fn drag(tab: BrowserTab, from: (F64, F64), to: (F64, F64)) {
  tab.point_at(the_floor, from.0, from.1)
  tab.pointer_down()
  tab.point_at(the_floor, to.0, to.1)
  tab.pointer_up()
}

pub fn download(tab: BrowserTab, choice: Str) -> TestFile {
  before = tab.downloads().size
  tab.click("Save view")
  tab.click(choice)
  expect becomes_true(10s, () => tab.downloads().size > before)
  tab.downloads()[before]
}

pub fn ground_drawn(tab: BrowserTab) -> Text? {
  tab.attribute(css(".ground path:first-child"), "d")
}

// The pixel of the stage that shows a point of the floor, until the view is moved.
pub fn pixel(tab: BrowserTab, x: F64, y: F64) -> (F64, F64) {
  box = tab.bounding_box(the_floor)
  (box.width / 2.0 + x * 0.084, box.height / 2.0 + y * 0.084)
}

pub fn point_at_floor(tab: BrowserTab, x: F64, y: F64) {
  (across, down) = pixel(tab, x, y)
  tab.point_at(the_floor, across, down)
}

// Points at a pixel of the window, which is 1280 by 800.
pub fn point_at_window(tab: BrowserTab, x: Int, y: Int) {
  tab.point_at(css(".app"), F64(x), F64(y))
}

// Presses at the first of these pixels, and lets go at the last.
pub fn stroke_through(tab: BrowserTab, pixels: [(Int, Int)]) {
  for i, (x, y) in pixels {
    point_at_window(tab, x, y)
    if i == 0 { tab.pointer_down() }
  }

  tab.pointer_up()
}

pub fn tap_floor(tab: BrowserTab, x: F64, y: F64) {
  point_at_floor(tab, x, y)
  tab.pointer_down()
  tab.pointer_up()
}

// Draws down over the edge between two thick tiles of the middle star, and keeps the button held.
pub fn begin_stroke(tab: BrowserTab, x: F64 = 750.0) {
  point_at_floor(tab, x, -500.0)
  tab.pointer_down()
  point_at_floor(tab, x, 500.0)
}

pub fn draw_stroke(tab: BrowserTab, x: F64 = 750.0) {
  begin_stroke(tab, x: x)
  tab.pointer_up()
}

// Draws on a large tile. These points are in its picture, whose origin is the tile's middle.
pub fn stroke_on(tab: BrowserTab, target: Str, from: (F64, F64), to: (F64, F64)) {
  tab.point_at(role(:img, target), from.0, from.1)
  tab.pointer_down()
  tab.point_at(role(:img, target), to.0, to.1)
  tab.pointer_up()
}

// Where a large tile's picture shows a point of the tile.
pub fn on_bench(kind: Kind, spot: Vec) -> Vec {
  plane.rotated(spot - plane.middle_of(Tile { kind }), if kind == :thick { -36.0 } else { 18.0 })
}

pub fn point_at_tile(tab: BrowserTab, kind: Kind, spot: Vec) {
  shown = on_bench(kind, spot)
  tab.point_at(role(:img, "The {kind.name} tile"), shown.x, shown.y)
}

pub fn tap_tile(tab: BrowserTab, kind: Kind, spot: Vec) {
  point_at_tile(tab, kind, spot)
  tab.pointer_down()
  tab.pointer_up()
}

// Drags between two points of a large tile, in its own coordinates, and keeps the button held.
pub fn begin_drag(tab: BrowserTab, kind: Kind, from: Vec, to: Vec) {
  point_at_tile(tab, kind, from)
  tab.pointer_down()
  point_at_tile(tab, kind, to)
}

pub fn drag_on_tile(tab: BrowserTab, kind: Kind, from: Vec, to: Vec) {
  begin_drag(tab, kind, from, to)
  tab.pointer_up()
}

// Each colored piece in view: its paint, its mark and its tile.
pub fn pieces_colored(tab: BrowserTab) -> List<Text> {
  List.filled_by(tab.count(css(".coats > path")), i => {
    piece = css(".coats > path:nth-child({i + 1})")
    "{tab.attribute(piece, "marker-start") else ""} {tab.attribute(piece, "transform") else ""}"
  })
}

// How many pieces in view have a paint.
pub fn count_colored(tab: BrowserTab, paint: Paint) -> Int {
  tab.count(css(".coats > .{paint.name}"))
}

// How many are gold, coral, rose, violet, sky and lime.
pub fn paint_counts(tab: BrowserTab) -> List<Int> {
  Paint.all.map(paint => count_colored(tab, paint))
}

pub fn tile_count(tab: BrowserTab) -> Int { tab.count(css(".stage .stamps.marks > path")) }

// How many marks the thick tile and the thin one have.
pub fn mark_counts(tab: BrowserTab, artwork: Str = "marks") -> (Int, Int) {
  (tab.count(css("#{artwork}-thick > g")), tab.count(css("#{artwork}-thin > g")))
}

// The first and last points of a mark that's a plain line, in its tile's own coordinates.
pub fn line_ends(tab: BrowserTab, index: Int) -> (Text, Text) {
  path =
    tab.attribute(css("#marks-{index} path:last-child"), "d") else panic("there's no such mark")
  points = path[1..].split('L').list()
  (points[0], points[points.size - 1])
}
