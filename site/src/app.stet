import widgets/tooltips { Tooltips }
import ./game
import ./journey { SitePicker }
import ./panel { Panel }
import ./stage { Stage }
import ./words

view Page() {
  <main class="dark">
    <header>
      <h1>"Carve From the Top"</h1>
      <SitePicker/>
    </header>
    <div class="stage">
      <Stage/>
      <p role="status">{words.status(game.current, game.aimed, game.hint_to_tell)}</p>
    </div>
    <Panel/>
    <Tooltips/>
  </main>
}
