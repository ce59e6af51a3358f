const frame = Frame { width: 800.0, height: 600.0 }

test "what's under the hand stays under it" (x: i16, y: i16, percent: u8) {
  (from, to) = (vec(100.0, 450.0), vec(F64(x), F64(y)))
  before = Camera { center: vec(5000.0, -9000.0) }
  after = before.moved(from, to, F64(percent) / 50.0, frame)
  expect (after.spot_under(to, frame) - before.spot_under(from, frame)).length() < 0.001
  expect frame.farthest_zoom() <= after.zoom <= closest_zoom
}

test "the camera stops before the floor does" {
  far = Camera {}.moved(vec(0.0, 0.0), vec(1e12, -1e12), 0.0, frame)
  expect Area.around(Point {}, floor.extent).covers(far.sheet(frame))
}

test "the sheet covers all that's in view" (x: i32, y: i32, zoom: u8) {
  camera = Camera { center: vec(F64(x), F64(y)), zoom: F64(zoom) }.within_limits(frame)
  expect camera.sheet(frame).covers(camera.in_view(frame))
}
