// Where the person is looking, and the tiles that are there.
import storage
import extra/gestures { Motion }
import ./press
import ./remarks
import ./rules/camera { Camera, Frame }
import ./rules/floor
import ./rules/grid
import ./rules/plane { Vec, vec }

live last_view = storage.slot("view", Camera {}, shows_notice: false)

pub var frame = Frame { width: 1.0, height: 1.0 }
pub var is_measured = false
pub var eye = @last_view.value.within_limits(@frame)

// Whether a view has been chosen, by an earlier visit or a link. If not, it's fitted to the frame.
var has_looked = @last_view.found is not none

pub live sheet = @eye.sheet(@frame)
pub live origin = camera.origin_near(@sheet)
pub live tiles = floor.tiles_over(@sheet)

task remember_view {
  restart on @eye

  await sleep(300ms)
  if @eye != @last_view.value { @last_view.set(@eye) }
}

pub fn resize(width: F64, height: F64) {
  @frame = Frame { width, height }
  @is_measured = true
  look(if @has_looked { @eye } else { @frame.home() })
}

fn look(wanted: Camera) {
  @eye = wanted.within_limits(@frame)
  @has_looked = true
}

// A pointer that's down would go on from a spot that may now be thousands of tiles away.
pub fn jump_to(wanted: Camera) {
  if wanted.within_limits(@frame) != @eye { press.drop_pan_and_floor_gesture() }
  look(wanted)
}

pub fn follow(motion: Motion) {
  to = vec(motion.x, motion.y)
  @eye = @eye.moved(to - vec(motion.dx, motion.dy), to, motion.scale, @frame)
}

pub fn zoom_by(growth: F64) {
  @eye = @eye.moved(@frame.middle(), @frame.middle(), growth, @frame)
}

pub fn go_home() { jump_to(@frame.home()) }

pub fn jump_far_away() {
  (across, down) = (Random.below(2 * camera.range), Random.below(2 * camera.range))
  center = vec(F64(across - camera.range), F64(down - camera.range))
  jump_to(Camera { ..@eye, center })
  tiles_away = (center.length() / F64(grid.side)).to_int_clamped()
  remarks.say("You're {tiles_away.with_commas()} tiles from the middle.")
}

pub fn spot_under(event: PointerEvent) -> Vec { @eye.spot_under(vec(event.x, event.y), @frame) }
