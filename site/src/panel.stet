// The column beside the floor.
import ./bench { LargeTile }
import ./drawing
import ./meetings { Meetings }
import ./rules/snap

pub view Panel() {
  <aside class="panel" aria-label="The two tiles">
    <header>
      <h1>"Lizards That Never Repeat"</h1>
      <p>
        "The whole floor is made of these two tiles. Draw on one, here or out there, and you've drawn on all of its kind."
      </p>
    </header>
    <section class="bench" aria-label="Draw on a tile">
      <LargeTile kind={:thick}/>
      <LargeTile kind={:thin}/>
      <LooseEnds/>
    </section>
    <section class="edges-that-meet">
      <h2>"Edges that meet"</h2>
      <Meetings/>
    </section>
  </aside>
}

view LooseEnds() {
  live count = snap.open_gates(drawing.drawn).size

  <div class="loose-ends">
    <p>
      if drawing.drawn.is_empty() {
        "The tiles are bare."
      } else if @count == 0 {
        "There are no loose ends."
      } else {
        "Loose ends wait at {@count.with_noun("point", "points")}."
      }
    </p>
    <button
      class="small"
      class.primary={@count > 0}
      disabled={@count == 0}
      on.click={drawing.join_loose_ends()}
    >
      "Join them up"
    </button>
  </div>
}
