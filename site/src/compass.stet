// Where the player is in the desert, and the way to another site, by its grade or its number.
import icons { Icon }
import ./game
import ./journey { Stars }
import ./links { CopyLink }
import ./rules/desert
import ./rules/plots { Grade, Plot, last_number }

// `open` is the site that's open.
pub view Compass(open: Plot) {
  <div class="compass">
    <header>
      <h2>{game.site.name}</h2>
      <Stars earned={journey.stars_for(game.site, game.fewest_moves)}/>
    </header>
    <div class="grades">
      for grade in Grade.all {
        <GradeButton grade={grade} is_open={grade == open.grade}/>
      }
    </div>
    <NumberForm grade={open.grade}/>
    <CopyLink/>
  </div>
}

view GradeButton(grade: Grade, is_open: Bool) {
  live tally = desert.tally(grade, game.fewest_moves)
  live won = @tally.won.with_noun("site", "sites")
  live stars = @tally.stars.with_noun("star", "stars")

  <button
    aria-label="{grade.title}, {@won} won, {@stars}"
    aria-current={is_open}
    on.click={game.choose(grade)}
  >
    <strong>{grade.title}</strong>
    <small>"{@tally.won} won"</small>
    <small>"{@tally.stars.with_commas()}"<Icon name={icons.star}/></small>
  </button>
}

view NumberForm(grade: Grade) {
  var typed = ""

  fn go() {
    plot = grade.plot_numbered(@typed) else return links.tell_no_such_site()
    @typed = ""
    game.visit(:desert(plot))
  }

  <form on.submit={go()}>
    <input
      aria-label="Site number"
      placeholder="1 to {last_number}"
      inputmode="numeric"
      enterkeyhint="go"
      autocomplete="off"
      value={edit @typed}
    />
    <button>"Go"</button>
  </form>
}
