import ./stage { Stage }

view Page() {
  <main class="dark">
    <header><h1>"Carve From the Top"</h1></header>
    <div class="stage"><Stage/></div>
  </main>
}
