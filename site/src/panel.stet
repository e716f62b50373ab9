// The figures and the buttons beside the picture.
import icons { Icon }
import ./compass { Compass }
import ./film
import ./game
import ./hints
import ./journey { Result }

pub view Panel() {
  live is_finished = game.current.is_won() and not film.is_playing

  <aside>
    if game.place is :desert(plot) {
      <Compass open={plot}/>
    } else {
      <hgroup>
        <h2>{game.site.name}</h2>
        <p>{game.site.advice}</p>
      </hgroup>
    }
    <Score/>
    <Ledger/>
    <Buttons/>
    if @is_finished { <Result/> } else { <div class="room-for-result"></div> }
  </aside>
}

view Score() {
  live percent = game.current.exposed() * 100 / game.current.blocks_at_start

  <dl class="score">
    <div><dt>"Moves"</dt><dd>"{game.current.moves}"</dd></div>
    <div><dt>"Par"</dt><dd>"{game.site.par}"</dd></div>
    <div><dt>"Exposed"</dt><dd>"{@percent}%"</dd></div>
  </dl>
}

// Shows where every block has got to.
view Ledger() {
  live waste = game.current.terrain.wall.count_waste()
  live rubble = game.current.terrain.rubble.piles.sum(pile => pile.units)
  live has_way_down = game.current.way_down() is not none

  <div class="ledger">
    <div class="bar" aria-hidden="true">
      <span class="waste" style.flex-grow="{@waste}"></span>
      <span class="rubble" style.flex-grow="{@rubble}"></span>
      <span class="carted" style.flex-grow="{game.current.carted}"></span>
    </div>
    <dl>
      <div><dt class="waste">"Still in the wall"</dt><dd>"{@waste}"</dd></div>
      <div><dt class="rubble">"Lying as rubble"</dt><dd>"{@rubble}"</dd></div>
      <div><dt class="carted">"Carted away"</dt><dd>"{game.current.carted}"</dd></div>
      <div>
        <dt class="way" class.open={@has_way_down}>"Way down"</dt>
        <dd>
          if @has_way_down { "open" } else { "none" }
        </dd>
      </div>
    </dl>
  </div>
}

view Buttons() {
  <div class="buttons">
    <button disabled={not game.can_undo} on.click={game.take_back()}>
      <Icon name={icons.undo_2}/>"Undo"
    </button>
    <button disabled={not game.can_redo} on.click={game.redo()}>
      <Icon name={icons.redo_2}/>"Redo"
    </button>
    <button disabled={game.current.moves == 0} on.click={game.start_over()}>
      <Icon name={icons.rotate_ccw}/>"Start over"
    </button>
    <button
      disabled={game.current.is_won()}
      aria-busy={hints.find.running}
      on.click={game.ask_for_hint()}
    >
      <Icon name={icons.lightbulb}/>"Hint"
    </button>
  </div>
}
