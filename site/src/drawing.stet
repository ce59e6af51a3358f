// The person's design, and the steps that led to it.
import extra/undo { History }
import widgets/toasts
import ./rules/design { Design }
import ./rules/marks { Mark }
import ./rules/patterns
import ./rules/snap

pub var current = Design.of(patterns.lizards())
pub var history = History<Design>.new(max_steps: 200)

pub live drawn = @current.marks
pub live open_gates = snap.open_gates(@drawn)

// Every change goes through here, as one step that can be undone.
pub fn change_to(next: Design) {
  if next == @current { return }
  @history.record(@current)
  @current = next
}

pub fn add(more: [Mark]) {
  var next = copy @current
  if not next.add(more) {
    toasts.show("The tiles are full. Erase some marks to make room for more.", kind: :warning)
  }

  change_to(next)
}

// Marks are named by value, since an Undo in the middle of a stroke may have moved them.
pub fn erase(unwanted: [Mark]) {
  var next = copy @current
  for i, mark in reverse @drawn {
    if unwanted.has(mark) { next.erase(i) }
  }

  change_to(next)
}

pub fn step_back() { @history.undo(edit @current) }

pub fn step_forward() { @history.redo(edit @current) }
