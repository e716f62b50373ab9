// The picture, and the sentence under it.
import browser
import widgets/tabs
import ./canvas
import ./game
import ./hints
import ./input
import ./preview
import ./rules/aim
import ./rules/solver { Verdict }
import ./words

// A hint's words give way while the player is pointing at a job.
live is_pointing_at_job =
  preview.pointed is some(spot) and aim.job_at(game.current, spot) is not none

live hint_to_tell: Verdict? = if @is_pointing_at_job { none } else { hints.verdict }

live awaits_second_tap = preview.is_by_finger and game.is_ready and @hint_to_tell is none

pub view Stage() {
  <tabs.Panel id="sites" class="stage" data-longest={words.longest}>
    <Cliff/>
    <p role="status">
      {words.status(game.current, game.planned, @hint_to_tell)}
      if @awaits_second_tap { "{words.tap_again}" }
    </p>
  </tabs.Panel>
}

view Cliff() {
  <div
    tabindex="0"
    role="application"
    aria-label="The cliff. Point with the arrow keys, and press Enter to cut or clear."
    on.keydown={input.press(event)}
  >
    <Picture/>
  </div>
}

view Picture() {
  <canvas
    id="cliff"
    width={canvas.pixel_width}
    height={canvas.pixel_width * 2 / 3}
    role="presentation"
    class.ready={game.is_ready}
    on.pointermove={input.hover(event)}
    on.pointerenter={input.cross_edge(event, true)}
    on.pointerleave={input.cross_edge(event, false)}
    on.pointerdown={input.note_press(event)}
    on.click={input.click(event)}
    on.mount={
      input.follow_picture()
      canvas.follow_resets(element)
      await canvas.follow_size(element)
    }
  ></canvas>
}
