import icons { Icon }
import widgets/toasts { ToastList }
import widgets/tooltips { Tooltips }
import ./commands { Help }
import ./game
import ./journey { SitePicker }
import ./navigation  // Nothing calls it, but its tasks start with the page.
import ./panel { Panel }
import ./rules/progress { Progress }
import ./saves
import ./sound { SoundSwitch, Speaker, WebAudio }
import ./stage { Stage }

with Speaker = WebAudio {}

// Stars are earned only by way of this function, whose callers have to prove that the site is won.
claim never uses Progress.record_win except [game.record_win]

// Opening or looking at a site changes no kept game.
claim never uses saves.keep except [game.work, game.take_back, game.redo, game.start_over]

view Page() {
  <main class="dark" on.keydown={commands.press(event)}>
    <header>
      <h1>"Carve From the Top"</h1>
      <SitePicker/>
      <div class="tools">
        <SoundSwitch/>
        <button
          class="ghost icon"
          aria-label="How to play"
          data-tip="How to play"
          on.click={commands.open_help()}
        >
          <Icon name={icons.circle_question_mark}/>
        </button>
      </div>
    </header>
    <Stage/>
    <Panel/>
    <Help/>
    <Tooltips/>
    <ToastList/>
  </main>
}
