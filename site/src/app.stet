import ./stage { Stage }

view Page() {
  <main class="app dark"><Stage/></main>
}
