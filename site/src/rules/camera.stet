// Which part of the floor is in view.
import json { Json }
import ./floor
import ./grid { Area, Point }
import ./plane { Vec, vec }

// A zoom is the length of a tile's side on the screen, in pixels.
pub const usual_zoom = 84.0
pub const closest_zoom = 480.0

// A browser can draw about this many tiles and still keep up with a hand.
const most_tiles_in_view = 1400.0

// The camera stops well short of the floor's rim, so that nobody ever sees it.
pub const range = floor.extent - 80_000 * grid.side

pub data Camera { center: Vec = vec(0.0, 0.0), zoom: F64 = usual_zoom }
pub Camera is Json

// The size of the view, in pixels.
pub data Frame { width: F64, height: F64 }

pub fn Frame.middle(self) -> Vec { vec(@width, @height) / 2.0 }

pub fn Frame.farthest_zoom(self) -> F64 {
  (@width * @height / most_tiles_in_view).sqrt().clamp(20.0, usual_zoom)
}

// The middle of the floor, with about as many tiles across on a small screen as on a large one.
pub fn Frame.home(self) -> Camera {
  Camera { zoom: (min(@width, @height) * 0.105).round().clamp(56.0, 120.0) }
}

// Pixels for each unit of the floor.
pub fn Camera.scale(self) -> F64 { @zoom / F64(grid.side) }

pub fn Camera.spot_under(self, pixel: Vec, frame: Frame) -> Vec {
  @center + (pixel - frame.middle()) / @scale()
}

pub fn Camera.pixel_of(self, spot: Vec, frame: Frame) -> Vec {
  frame.middle() + (spot - @center) * @scale()
}

pub fn Camera.within_limits(self, frame: Frame) -> Camera {
  Camera {
    center: @center.map(it => it.clamp(-F64(range), F64(range))),
    zoom: @zoom.clamp(frame.farthest_zoom(), closest_zoom),
  }
}

// Takes what was under one pixel to another, and zooms about it by `growth`.
pub fn Camera.moved(self, from: Vec, to: Vec, growth: F64, frame: Frame) -> Camera {
  zoomed = Camera { ..self, zoom: @zoom * growth }.within_limits(frame)
  center = @spot_under(from, frame) - (to - frame.middle()) / zoomed.scale()
  Camera { ..zoomed, center }.within_limits(frame)
}

pub fn Camera.in_view(self, frame: Frame) -> Area {
  first = plane.rounded(@spot_under(vec(0.0, 0.0), frame))
  last = plane.rounded(@spot_under(vec(frame.width, frame.height), frame))
  Area { left: first.x, top: first.y, right: last.x, bottom: last.y }.grown(1)
}

// The part of the floor to have drawn. It's what's in view, rounded out to a coarse grid, so most
// moves only slide a picture that's already there.
pub fn Camera.sheet(self, frame: Frame) -> Area {
  cell = if @zoom > 160.0 { 1000 } else if @zoom > 50.0 { 3000 } else { 6000 }
  seen = @in_view(frame)
  Area {
    left: seen.left.floor_div(cell) * cell,
    top: seen.top.floor_div(cell) * cell,
    right: seen.right.ceil_div(cell) * cell,
    bottom: seen.bottom.ceil_div(cell) * cell,
  }
}

// A browser draws with less precision than the far floor needs, so a picture is measured from a
// round point near it.
pub fn origin_near(area: Area) -> Point {
  cell = 200 * grid.side
  Point {
    x: (area.left + cell / 2).floor_div(cell) * cell,
    y: (area.top + cell / 2).floor_div(cell) * cell,
  }
}
