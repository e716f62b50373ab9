view Page() {
  <main><h1>"Carve From the Top"</h1></main>
}
