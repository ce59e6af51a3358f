// The person's design, and the steps that led to it.
import storage
import extra/undo { History }
import widgets/toasts
import ./remarks
import ./rules/creatures { Joints }
import ./rules/design { Design }
import ./rules/joining
import ./rules/marks { Mark }
import ./rules/patterns
import ./rules/snap

// Undo would wipe out what another tab has drawn, so a change from there ends the history.
live saved = storage.slot("design", patterns.opening, on.outside_change: forget_steps())

pub var history = History<Design>.new(max_steps: 200)

pub live current = @saved.value
pub live drawn = @current.marks
pub live joints = Joints.of(@drawn)
pub live open_gates = snap.open_gates(@drawn)

// Every change goes through here, as one step that can be undone.
pub fn change_to(next: Design) {
  if next == @current { return }
  @history.record(@current)
  @saved.set(next)
  remarks.dismiss()
}

pub fn add(more: [Mark]) {
  var next = copy @current
  if not next.add(more) {
    toasts.show("The tiles are full. Erase some marks to make room for more.", kind: :warning)
  }

  change_to(next)
}

pub fn join_loose_ends() { add(joining.missing_marks(@drawn)) }

// Marks are named by value, since an Undo in the middle of a stroke may have moved them.
pub fn erase(unwanted: [Mark]) {
  var next = copy @current
  for i, mark in reverse @drawn {
    if unwanted.has(mark) { next.erase(i) }
  }

  change_to(next)
}

pub fn step_back() {
  var earlier = copy @current
  if @history.undo(edit earlier) { @saved.set(earlier) }
  remarks.dismiss()
}

pub fn step_forward() {
  var later = copy @current
  if @history.redo(edit later) { @saved.set(later) }
  remarks.dismiss()
}

fn forget_steps() {
  @history.clear()
  remarks.dismiss()
}
