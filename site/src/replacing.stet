// Putting another design in the place of this one, as Clear, the patterns and links do.
import widgets/dialog
import ./drawing
import ./rules/design { Design }
import ./rules/marks { Mark }
import ./rules/patterns { Pattern }

pub type Start = bare | pattern(Pattern) | surprise

// It isn't saved, so after a reload those marks are the person's own.
var latest_surprise: List<Mark> = []

// Returns false if the person would rather keep their own work.
pub fn replace_with(next: Design, question: Str, accept: Str) -> Bool {
  if next == drawing.current { return true }
  if not await may_replace(question, accept) { return false }
  drawing.change_to(next)
  true
}

fn may_replace(question: Str, accept: Str) -> Bool {
  claim not result or patterns.is_own_work returned false or dialog.confirm returned true

  if not patterns.is_own_work(drawing.current, @latest_surprise) { return true }
  await dialog.confirm(
    question,
    detail: "This takes the place of your own drawing. Undo brings yours back, but only until you leave the page.",
    accept: accept,
    decline: "Keep mine",
    is_destructive: true,
  )
}

pub action start_over(start: Start) {
  skip if running

  match start {
    :bare => _ = await replace_with(Design(), "Start again with bare tiles?", "Clear it")
    :pattern(pattern) => {
      next = Design.of(patterns.marks_of(pattern))
      _ = await replace_with(next, "Change to {pattern.label}?", "Replace it")
    }
    :surprise => {
      drawn = patterns.surprise(u64(Random.below(1_000_000_000)))
      if await replace_with(Design.of(drawn), "Change to a surprise?", "Replace it") {
        @latest_surprise = drawn
      }
    }
  }
}
