// The keyboard's shortcuts, and the help that lists them.
import widgets/dialog { Dialog }
import widgets/shortcuts { Command, Listener }
import ./game

type Shortcut = undo | redo | start_over | hint | help

const commands: List<Command<Shortcut>> = [
  Command { id: Shortcut.undo, label: "Undo", keys: "z" },
  Command { id: Shortcut.redo, label: "Redo", keys: "y" },
  Command { id: Shortcut.start_over, label: "Start over", keys: "r" },
  Command { id: Shortcut.hint, label: "Hint", keys: "h" },
  Command { id: Shortcut.help, label: "Show this help", keys: "?" },
]

var listener = Listener()
var shows_help = false

pub fn open_help() { @shows_help = true }

pub fn press(event: KeyEvent) {
  shortcut = @listener.press(event, commands) else return
  match shortcut {
    :undo => game.take_back()
    :redo => game.redo()
    :start_over => game.start_over()
    :hint => game.ask_for_hint()
    :help => open_help()
  }
}

pub view Help() {
  if @shows_help {
    <Dialog class="help" aria-label="The rules" on.close={@shows_help = false}>
      <h2 tabindex="-1" autofocus>"How to play"</h2>
      <p>
        "Expose the whole carving in as few moves as you can, and leave the mason a way down to "
        "her camel. Walking is free."
      </p>
      <Rules/>
      <p>
        "With a finger, tap once to look and again to do it. With a keyboard, Tab to the cliff, "
        "point with the arrows, and press Enter."
      </p>
      <shortcuts.Sheet commands={commands}/>
      <button class="primary" on.click={@shows_help = false}>"Back to the cliff"</button>
    </Dialog>
  }
}

view Rules() {
  <ul>
    <li>
      <strong>"A cut frees a whole seam. "</strong>
      "Each block becomes one stone of rubble, which rolls downhill until neither side is lower."
    </li>
    <li>
      <strong>"A clearing carts away a whole heap. "</strong>
      "It costs a move too. Rubble that lies below the carving can stay."
    </li>
    <li>
      <strong>"She climbs one level at a step, "</strong>
      "up or down, over rock or rubble. She can’t slip between blocks that meet at a corner. Blue "
      "dots mark where she can get to."
    </li>
    <li>
      <strong>"She works on what she can touch, "</strong>
      "but never on what she’s standing on. She stands as near as she can to where you point, so "
      "you choose which side she’s left on."
    </li>
    <li>
      <strong>"Rubble against any part of a seam buries it. "</strong>
      "Buried seams are hatched, and those that she can’t get at are in shade. Click a buried "
      "seam, and she carts its heap away and then cuts it, if she can do both. That’s two moves."
    </li>
  </ul>
}
