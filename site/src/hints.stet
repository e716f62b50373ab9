// The hint that the player has asked for, and the search that finds it.
import ./rules/quarry { Quarry }
import ./rules/solver { Search, Verdict }
import ./rules/spot { Spot }

// The search lets the page breathe after trying this many positions.
const positions_per_slice = 25

// What the search made of the position that's shown, if the player has asked.
pub var verdict: Verdict? = none

// The spot to work at next.
pub live ring: Spot? = if @verdict is some(:finish(spots)) { spots.first() } else { none }

// `earlier` has the positions that Undo can go back to, with the nearest last.
pub action find(now: Quarry, earlier: List<Quarry>) {
  skip if running

  var search = Search(now, earlier)
  loop {
    for _ in 0..positions_per_slice {
      @verdict = search.advance() else continue
      return
    }

    await sleep(1ms)
  }
}

pub fn drop() {
  @verdict = none
  find.stop()
}
