import site
import widgets/dialog
import widgets/toasts
import widgets/tooltips
import ./artwork { Artwork }
import ./commands
import ./compass { Compass }
import ./drawing
import ./hand
import ./panel { Panel }
import ./stage { Stage }
import ./toolbar { Toolbar }
import ./top_bar { TopBar }

const config = site.Config { base: "./" }

view Page() {
  <main class="app dark" on.keydown={commands.press(event)}>
    <Artwork name="marks" drawn={drawing.drawn} fading={hand.rubbed}/>
    <Artwork name="draft" drawn={hand.draft_shown}/>
    <Panel/>
    <section class="workspace" aria-label="Floor and tools">
      <Stage/>
      <TopBar/>
      <Compass/>
      <Toolbar/>
    </section>
    <commands.Help/>
    <dialog.ConfirmDialog/>
    <toasts.ToastList/>
    <tooltips.Tooltips/>
  </main>
}
