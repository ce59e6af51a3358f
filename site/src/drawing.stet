// The person's design, and the steps that led to it.
import storage
import extra/undo { History }
import widgets/toasts
import ./choosing
import ./press
import ./remarks
import ./rules/creatures { Joints }
import ./rules/design { Design }
import ./rules/joining
import ./rules/marks { Mark }
import ./rules/patterns
import ./rules/reshaping { Change }

// Undo would wipe out what another tab has drawn, so a change from there ends the history.
live saved = storage.slot("design", patterns.opening, on.outside_change: forget_steps())

// `came_by_reshaping` is about the step that first led to the design.
pub data Version { design: Design, came_by_reshaping: Bool }

pub var history = History<Version>.new(max_steps: 200)
var came_by_reshaping = false

pub live current = @saved.value
pub live drawn = @current.marks
pub live joints = Joints.of(@drawn)

// Every change goes through here, as one step that can be undone.
pub fn change_to(next: Design, is_reshaping: Bool = false) {
  if next == @current { return }
  @history.record(present())
  show(Version { design: next, came_by_reshaping: is_reshaping }, is_reshaping)
  remarks.dismiss()
}

fn present() -> Version {
  Version { design: @current, came_by_reshaping: @came_by_reshaping }
}

// `was_reshaped` is about the step between the present version and this one, in either direction.
fn show(version: Version, was_reshaped: Bool) {
  @came_by_reshaping = version.came_by_reshaping
  press.drop_gesture_if_drag()
  @saved.set(version.design)
  choosing.find_again(was_reshaped)
}

pub fn add(more: [Mark]) {
  var next = copy @current
  if not next.add(more) {
    toasts.show("The tiles are full. Erase some marks to make room for more.", kind: :warning)
  }

  change_to(next)
}

pub fn join_loose_ends() { add(joining.missing_marks(@drawn)) }

// Marks are named by value, since an Undo in the middle of a stroke may have moved them.
pub fn erase(unwanted: [Mark]) {
  var next = copy @current
  for i, mark in reverse @drawn {
    if unwanted.has(mark) { next.erase(i) }
  }

  change_to(next)
}

pub fn reshape(index: Int, change: Change) {
  var next = copy @current
  next.reshape(index, change)
  change_to(next, is_reshaping: true)
}

pub fn step_back() {
  var earlier = present()
  if @history.undo(edit earlier) { show(earlier, @came_by_reshaping) }
  remarks.dismiss()
}

pub fn step_forward() {
  var later = present()
  if @history.redo(edit later) { show(later, later.came_by_reshaping) }
  remarks.dismiss()
}

fn forget_steps() {
  @history.clear()
  press.drop_gesture_if_drag()
  choosing.find_again(false)
  remarks.dismiss()
}
