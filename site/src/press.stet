// A press, on the floor or on a large tile, from when a pointer goes down until it's lifted or
// dropped. It makes the tool's gesture or pans the floor, and if it goes nowhere it's a touch.
import extra/gestures { Pointers }
import ./aiming { Aim, Surface }
import ./drawing
import ./gesture { Gesture }
import ./hand
import ./rules/design
import ./rules/marks { Mark }
import ./rules/reshaping
import ./viewport

var pointers = Map<Surface, Pointers>()

// The whole page has one gesture at a time, but a pan can go on beside one on a large tile.
var under_way: Gesture? = none
var is_panning = false

// The pointer that began a drag, for as long as it's down.
var dragging_pointer: Int? = none

// A press that's been dropped does nothing more, even as it's lifted.
fn is_live(surface: Surface) -> Bool { has_gesture(surface) or pans(surface) }

fn has_gesture(surface: Surface) -> Bool { @under_way?.surface == surface }

fn pans(surface: Surface) -> Bool { surface == :floor and @is_panning }

fn is_dragging() -> Bool { @under_way?.is_drag() == true }

// One pointer uses the tool. On the floor, a press pans if it has no gesture to make, and so do a
// second finger and the other buttons.
pub fn begin(event: PointerEvent, aim: Aim) {
  edit down = @pointers.get_or_insert(aim.surface, Pointers.new())
  down.press(event)
  uses_tool = down.count() <= 1 and event.button == 0
  if uses_tool and aim.surface != :floor and hand.tool is :color | :move { hand.pick_tool(:lizard) }
  @under_way = if uses_tool { Gesture.begin(aim) } else { none }
  if aim.surface == :floor { @is_panning = @under_way?.has_missed() else true }
}

pub fn move(event: PointerEvent, aim: Aim) {
  motion = @pointers.get_or_insert(aim.surface, Pointers.new()).move(event) else return
  if pans(aim.surface) {
    viewport.follow(motion)
  } else if has_gesture(aim.surface) {
    @under_way = @under_way.take()?.extended(aim.spot)
  }
}

pub fn lift(event: PointerEvent, aim: Aim) {
  is_tap = @pointers.get_or_insert(aim.surface, Pointers.new()).lift(event)
  if not is_live(aim.surface) { return }

  // The other buttons pan the floor, so a click of one there is no touch.
  if is_tap and (event.button == 0 or aim.surface != :floor) {
    drop_gesture()
    hand.touch(aim)
  } else if has_gesture(aim.surface) {
    finish_gesture()
  }
}

pub fn cancel(event: PointerEvent, surface: Surface) {
  @pointers.get_or_insert(surface, Pointers.new()).cancel(event)
  drop_gesture()
}

// A second finger drops a drag wherever on the page it lands, and can't make one of its own. The
// page calls this after the floor or a large tile has heard the press.
pub fn notice_pointer_down(pointer: Int) {
  if @dragging_pointer is some(first) and first != pointer { return drop_gesture_if_drag() }
  @dragging_pointer = if is_dragging() { pointer } else { none }
}

pub fn notice_pointer_up(pointer: Int) {
  if @dragging_pointer == pointer { @dragging_pointer = none }
}

// A pan goes on.
pub fn drop_gesture() { @under_way = none }

// A stroke or a rub can go on after the design or the tool has changed under it, but a drag can't.
pub fn drop_gesture_if_drag() {
  if is_dragging() { drop_gesture() }
}

// A gesture on a large tile goes on.
pub fn drop_pan_and_floor_gesture() {
  @is_panning = false
  if has_gesture(:floor) { drop_gesture() }
}

// What the gesture would do if it ended now. The design and its colors wait until it does.
live draft = @under_way?.draft() else List<Mark>()
pub live rubbed = @under_way?.rubbed() else List<Mark>()
live dragged = @under_way?.dragged()

// As much of the draft as there's room for.
pub live draft_shown = @draft[..min(@draft.size, design.most_marks - drawing.drawn.size)].list()

// The design's marks, as the drag would leave them.
pub live marks_shown = if @dragged is some((index, drag)) {
  reshaping.reshaped(drawing.drawn, index, :drag(drag))
} else {
  drawing.drawn
}

fn finish_gesture() {
  (made, unwanted, moved) = (copy @draft, copy @rubbed, copy @dragged)
  drop_gesture()
  drawing.add(made)
  drawing.erase(unwanted)
  if moved is some((index, drag)) { drawing.reshape(index, :drag(drag)) }
}
