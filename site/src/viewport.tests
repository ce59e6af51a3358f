import test_tabs { BrowserTab, open_tab, wait }
import ./helpers { drag, ground_drawn, open_with, the_floor }
import ./picture/ground
import ./rules/camera { Camera }
import ./rules/design { Design }
import ./rules/grid { Area }
import ./rules/marks { Ink, Mark }
import ./rules/pentagrid
import ./rules/plane { Vec, vec }
import ./rules/samples { dash }
import ./rules/tile { Kind }
import ./scene { rgb }

with test_tabs

test "panning away and back shows the same floor" {
  tab = open_tab("/")
  tab.click("Move")
  before = ground_drawn(tab)
  for _ in 0..4 { drag(tab, (700.0, 600.0), (100.0, 200.0)) }
  expect ground_drawn(tab) != before
  for _ in 0..4 { drag(tab, (100.0, 200.0), (700.0, 600.0)) }
  expect ground_drawn(tab) == before
}

test "the view is where it was left after a reload" {
  tab = open_tab("/")
  home = ground_drawn(tab)
  tab.click("Move")
  drag(tab, (700.0, 600.0), (100.0, 200.0))
  moved = ground_drawn(tab)
  wait(1s)
  tab.reload()
  expect ground_drawn(tab) == moved and moved != home
}

test "panning away and back shows the same marks and colors too" {
  set_time_limit(120s)
  tab = open_tab("/")
  tab.click("Move")
  for _ in 0..2 { tab.click("Zoom in") }
  before = scene.on_page(tab)
  for _ in 0..4 { drag(tab, (700.0, 600.0), (100.0, 200.0)) }
  for _ in 0..4 { drag(tab, (100.0, 200.0), (700.0, 600.0)) }
  expect scene.on_page(tab) == before
}

// A straight line along a tile's first side, a little way in from it.
fn by_first_side(kind: Kind, ink: Ink) -> Mark {
  Mark { ..dash(100, from: 200, to: 600, kind: kind), ink }
}

// Checks each tile that the pentagrid has in view, whose side is `zoom` pixels long.
fn check_tiles_shown(tab: BrowserTab, center: Vec, zoom: F64) {
  (page, stage) = (scene.on_page(tab), tab.bounding_box(the_floor))
  var checked = 0
  for tile in pentagrid.tiles_in(Area.around(plane.rounded(center), 8000)) {
    anchor = vec(stage.width, stage.height) / 2.0
      + (vec(F64(tile.anchor.x), F64(tile.anchor.y)) - center) * zoom / 1000.0
    angle = (36.0 * F64(tile.turn)).to_radians()
    (along, inward) = (vec(angle.cos(), angle.sin()) * zoom, vec(-angle.sin(), angle.cos()) * zoom)
    on_side = anchor + along * 0.4
    (on_dash, bare) = (on_side + inward * 0.1, on_side + inward * 0.3)
    if not (0.0 < on_dash.x < stage.width and 0.0 < on_dash.y < stage.height) { continue }
    expect page.color_at(on_side) == rgb(ground.grout)
    expect page.color_at(on_dash) == rgb(if tile.kind == :thick { "#b3806a" } else { "#5b8bb0" })
    expect ground.shades(tile.kind).any(shade => page.color_at(bare) == rgb(shade))
    checked += 1
  }

  expect checked > 30
}

test "each tile and its mark are at the pixels where the pentagrid puts them, before and after a pan" {
  set_time_limit(120s)
  center = each(vec(0.0, 0.0), vec(-398_765_432.0, 123_456_789.0))
  made = Design.of([by_first_side(:thick, :clay), by_first_side(:thin, :slate)])
  tab = open_with(made, camera: Camera { center, zoom: 125.0 })
  check_tiles_shown(tab, center, 125.0)
  tab.click("Move")
  drag(tab, (700.0, 600.0), (200.0, 350.0))
  check_tiles_shown(tab, center + vec(4000.0, 2000.0), 125.0)
}
