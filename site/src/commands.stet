// The keyboard's shortcuts, and the page's help.
import widgets/dialog
import widgets/shortcuts { Command }
import ./choosing
import ./drawing
import ./hand { Tool }
import ./press

type Job = pick(Tool) | step_back | step_forward | join | drop | help

live commands: List<Command<Job>> = Tool.all.map(tool => Command {
  id: Job.pick(tool),
  label: tool.label,
  keys: shortcuts.Keys(tool.key),
})
  + [
    Command { id: Job.step_back, label: "Undo", keys: "mod+z" },
    Command { id: Job.step_forward, label: "Redo", keys: "mod+shift+z" },
    Command { id: Job.join, label: "Join up the loose ends", keys: "j" },
    Command { id: Job.drop, label: "Drop the stroke, or let the mark go", keys: "escape" },
    Command { id: Job.help, label: "Help", keys: "?" },
  ]

var listener = shortcuts.Listener()
var shows_help = false

pub fn obey(event: KeyEvent) {
  job = @listener.press(event, @commands) else return
  match job {
    :pick(tool) => hand.pick_tool(tool)
    :step_back => drawing.step_back()
    :step_forward => drawing.step_forward()
    :join => drawing.join_loose_ends()
    :drop => {
      press.drop_gesture()
      choosing.let_go()
    }
    :help => open_help()
  }
}

pub fn open_help() { @shows_help = true }

pub view Help() {
  if not @shows_help { return }
  <dialog.Dialog class="help" aria-label="How it works" on.close={@shows_help = false}>
    <h2>"How it works"</h2>
    <div class="columns">
      <div class="stack">
        <p>
          "This is a Penrose floor. It began as five huge diamonds, which were cut into smaller ones 28 times. However far you go, it never settles into a repeat."
        </p>
        <p>
          <strong>"Draw"</strong>
          " a short stroke over an edge or two. It's cut at each edge, and each piece appears on every tile of its kind. To begin with bare tiles, press Clear."
        </p>
        <p>
          <strong>"Join."</strong>
          " A small white ring shows where a neighbor's line ends. Come near it, and your stroke is pulled in. Or press Join them up, and see what crawls out."
        </p>
        <p>
          <strong>"Touch"</strong>
          " a line to color all that it's joined to. Lines that only cross pass over and under."
        </p>
        <p>
          <strong>"Reshape"</strong>
          " a mark by dragging its body or an end. A joined end slides along its edge with all that's joined to it, and any other end goes anywhere in its tile. Touch a mark to choose it, and you can pick its ink or turn a lizard round."
        </p>
        <p>
          <strong>"Move"</strong>
          " with the Move tool, the right mouse button or two fingers. While the floor has the focus, the arrow keys move it, + and − zoom, and Enter touches its middle."
        </p>
      </div>
      <shortcuts.Sheet commands={@commands}/>
    </div>
    <footer><button class="primary" on.click={@shows_help = false}>"Got it"</button></footer>
  </dialog.Dialog>
}
