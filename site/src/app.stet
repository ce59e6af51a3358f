import ./artwork { Artwork }
import ./rules/patterns
import ./stage { Stage }

view Page() {
  <main class="app dark">
    <Artwork name="marks" drawn={patterns.lizards()}/>
    <Stage/>
  </main>
}
