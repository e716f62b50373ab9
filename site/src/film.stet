// Plays out the latest click's moves. A move takes effect at once, and its film only catches the
// picture up, so the film can be dropped at any moment.
import ./picture/motion { Act, Motion }
import ./sound

var playing: Motion? = none
var seconds = 0.0

pub live is_playing = @playing is not none
pub live shown = @playing?.frame_at(@seconds)

pub action play(moves: List<Motion>) {
  restart if running

  // With no film to keep time to, the moves' sounds all start at once.
  if Window.matches_media("(prefers-reduced-motion: reduce)") {
    for (act, length) in moves.flat_map(move => move.acts) { sound.accompany(act, length) }
    return
  }

  for move in moves { await play_out(move) }
  @playing = none
}

fn play_out(move: Motion) {
  @playing = move
  @seconds = 0.0
  var last_frame = await Window.next_frame()
  var last_act: Act? = none
  while move.act_at(@seconds) is some((act, _, length)) {
    if last_act != act { sound.accompany(act, length) }
    last_act = act
    now = await Window.next_frame()

    // A hidden tab gets no frames, so a long gap counts as a short one.
    @seconds += min(now - last_frame, 200.0) / 1000.0
    last_frame = now
  }
}

pub fn skip() {
  play.stop()
  @playing = none
}
