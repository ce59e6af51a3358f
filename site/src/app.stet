import site
import widgets/dialog
import widgets/toasts
import widgets/tooltips
import ./artwork { Artwork }
import ./coats
import ./commands
import ./compass { Compass }
import ./drawing
import ./panel { Panel }
import ./press
import ./replacing
import ./stage { Stage }
import ./toolbar { Toolbar }
import ./top_bar { TopBar }

const config = site.Config { base: "./", wasm: ["site/src/rules/wasm"] }

// A stroke, the eraser, Reshape and a touch each change a part of the design. Whatever else changes
// it has to ask first, if it's the person's own work.
claim never uses drawing.change_to except [
  drawing.add,
  drawing.erase,
  drawing.reshape,
  coats.touch,
  replacing.replace_with,
]

view Page() {
  <main
    class="app dark"
    on.keydown={commands.obey(event)}
    on.pointerdown={press.notice_pointer_down(event.id)}
    on.pointerup={press.notice_pointer_up(event.id)}
    on.pointercancel={press.notice_pointer_up(event.id)}
  >
    <Artwork name="marks" drawn={press.marks_shown} fading={press.rubbed}/>
    <Artwork name="draft" drawn={press.draft_shown}/>
    <Panel/>
    <section class="workspace" aria-label="Floor and tools">
      <Stage/>
      <TopBar/>
      <Compass/>
      <Toolbar/>
    </section>
    <commands.Help/>
    <dialog.ConfirmDialog/>
    <toasts.ToastList/>
    <tooltips.Tooltips/>
  </main>
}
