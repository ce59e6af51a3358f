// Where the person is looking, and the tiles that are there.
import extra/gestures { Motion }
import ./rules/camera { Camera, Frame }
import ./rules/floor
import ./rules/plane { Vec, vec }

pub var frame = Frame { width: 1.0, height: 1.0 }
pub var eye = Camera {}

pub live sheet = @eye.sheet(@frame)
pub live origin = camera.origin_near(@sheet)
pub live tiles = floor.tiles_over(@sheet)

pub fn resize(width: F64, height: F64) {
  @frame = Frame { width, height }
  look(@eye)
}

pub fn look(wanted: Camera) { @eye = wanted.within_limits(@frame) }

pub fn follow(motion: Motion) {
  to = vec(motion.x, motion.y)
  @eye = @eye.moved(to - vec(motion.dx, motion.dy), to, motion.scale, @frame)
}

pub fn zoom_by(growth: F64) {
  @eye = @eye.moved(@frame.middle(), @frame.middle(), growth, @frame)
}

pub fn spot_under(event: PointerEvent) -> Vec { @eye.spot_under(vec(event.x, event.y), @frame) }
