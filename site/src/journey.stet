// The way from site to site: the row to choose from, and the result of each.
import icons { Icon }
import ./game
import ./rules/progress
import ./rules/sites { sites }

pub view SitePicker() {
  <nav class="sites" aria-label="Sites">
    for number, site in sites key number {
      earned = game.fewest_moves.get(site.name).map(moves => progress.stars(moves, site.par)) else 0
      <button
        class="plain"
        aria-label="{site.name}, {earned.with_noun("star", "stars")}"
        aria-current={if number == game.site_number { "step" } else { none }}
        data-tip={site.name}
        on.click={game.visit(number)}
      >
        "{number + 1}"
        <Stars earned={earned}/>
      </button>
    }
  </nav>
}

view Stars(earned: Int) {
  <span class="stars" role="img" aria-label="{earned} of 3 stars">
    for star in 1..=3 {
      <span class.earned={star <= earned}><Icon name={icons.star}/></span>
    }
  </span>
}

pub view Result() {
  live moves = game.current.moves
  live next = game.site_number + 1

  <div class="result">
    <Stars earned={progress.stars(@moves, game.site.par)}/>
    <p>
      "Finished in {@moves} moves. "
      if @moves == game.site.par {
        "It can’t be done in fewer."
      } else {
        "It can be done in {game.site.par}."
      }
    </p>
    if @next < sites.size {
      <button class="primary" on.click={game.visit(@next)}>
        "Next site"<Icon name={icons.arrow_right}/>
      </button>
    } else {
      <p>"That was the last site in the canyon."</p>
    }
  </div>
}
