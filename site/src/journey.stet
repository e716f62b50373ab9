// The way from site to site: the row to choose from, and the result of each.
import icons { Icon }
import widgets/tabs { Tabs }
import ./game
import ./rules/progress
import ./rules/sites { Site, sites }

// The desert's plaque comes after the canyon's.
const desert_plaque = sites.size

fn choose_plaque(number: Int) {
  if number != desert_plaque { return game.visit(:canyon(number)) }
  if game.last_plot is some(plot) { game.visit(:desert(plot)) } else { game.choose(:easy) }
}

pub view SitePicker() {
  <Tabs
    id="sites"
    class="sites"
    aria-label="Sites"
    items={List.filled_by(desert_plaque + 1, number => number)}
    selected={if game.place is :canyon(number) { number } else { desert_plaque }}
    on.select={choose_plaque(value)}
  >
    view label(number) {
      if number == desert_plaque { <DesertLabel/> } else { <SiteLabel number={number}/> }
    }
  </Tabs>
}

pub fn stars_for(site: Site, records: Map<Text, Int>) -> Int {
  if records.get(site.name) is some(moves) { progress.stars(moves, site.par) } else { 0 }
}

view SiteLabel(number: Int) {
  live site = sites[number]
  live earned = stars_for(@site, game.fewest_moves)

  <span class="sr-only">"{@site.name}, {@earned.with_noun("star", "stars")}"</span>
  <span class="plaque" aria-hidden="true" data-tip={@site.name}>
    "{number + 1}"
    <Stars earned={@earned}/>
  </span>
}

view DesertLabel() {
  <span class="sr-only">"The desert"</span>
  <span class="plaque" aria-hidden="true" data-tip="The desert">
    <Icon name={icons.tree_palm}/>
  </span>
}

pub view Stars(earned: Int) {
  <span class="stars" role="img" aria-label="{earned} of 3 stars">
    for star in 1..=3 {
      <span class.earned={star <= earned}><Icon name={icons.star}/></span>
    }
  </span>
}

pub view Result() {
  live moves = game.current.moves

  <div class="result">
    <Stars earned={progress.stars(@moves, game.site.par)}/>
    <p>
      "Finished in {@moves} moves. "
      if @moves == game.site.par {
        "It can’t be done in fewer."
      } else {
        "It can be done in {game.site.par}."
      }
    </p>
    <button class="primary" on.click={game.visit(game.place.next(game.fewest_moves))}>
      "Next site"<Icon name={icons.arrow_right}/>
    </button>
  </div>
}
