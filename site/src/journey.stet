// The way from site to site: the row to choose from, and the result of each.
import icons { Icon }
import widgets/tabs { Tabs }
import ./game
import ./rules/progress
import ./rules/sites { sites }

pub view SitePicker() {
  <Tabs
    id="sites"
    class="sites"
    aria-label="Sites"
    items={List.filled_by(sites.size, number => number)}
    selected={game.site_number}
    on.select={game.visit(value)}
  >
    view label(number) { <SiteLabel number={number}/> }
  </Tabs>
}

view SiteLabel(number: Int) {
  live site = sites[number]
  live best = game.fewest_moves.get(@site.name)
  live earned = if @best is some(moves) { progress.stars(moves, @site.par) } else { 0 }

  <span class="sr-only">"{@site.name}, {@earned.with_noun("star", "stars")}"</span>
  <span class="plaque" aria-hidden="true" data-tip={@site.name}>
    "{number + 1}"
    <Stars earned={@earned}/>
  </span>
}

view Stars(earned: Int) {
  <span class="stars" role="img" aria-label="{earned} of 3 stars">
    for star in 1..=3 {
      <span class.earned={star <= earned}><Icon name={icons.star}/></span>
    }
  </span>
}

pub view Result() {
  live moves = game.current.moves
  live next = game.site_number + 1

  <div class="result">
    <Stars earned={progress.stars(@moves, game.site.par)}/>
    <p>
      "Finished in {@moves} moves. "
      if @moves == game.site.par {
        "It can’t be done in fewer."
      } else {
        "It can be done in {game.site.par}."
      }
    </p>
    if @next < sites.size {
      <button class="primary" on.click={game.visit(@next)}>
        "Next site"<Icon name={icons.arrow_right}/>
      </button>
    } else {
      <p>"That was the last site in the canyon."</p>
    }
  </div>
}
