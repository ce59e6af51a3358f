// The column beside the floor.
import ./bench { LargeTile }
import ./meetings { Meetings }

pub view Panel() {
  <aside class="panel" aria-label="The two tiles">
    <header>
      <h1>"Lizards That Never Repeat"</h1>
      <p>
        "The whole floor is made of these two tiles. Draw on one, here or out there, and you've drawn on all of its kind."
      </p>
    </header>
    <section aria-label="Draw on a tile">
      <LargeTile kind={:thick}/>
      <LargeTile kind={:thin}/>
    </section>
    <section>
      <h2>"Edges that meet"</h2>
      <Meetings/>
    </section>
  </aside>
}
