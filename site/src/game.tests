import random
import test_tabs { css }
import ./player { Player, arrive, cliff }
import ./rules/helpers { played, solve }
import ./rules/model { Model }
import ./rules/sites { Site, sites }

with test_tabs

// The first site has four seams: 15 blocks at the top, 18 on the right, 6 on the left and 9 at the
// bottom.
test "a cut turns a seam into rubble, and a clearing carts it away" {
  me = arrive()
  expect me.score() == ["0", "5", "0%"] and me.ledger() == ["48", "0", "0", "none"]
  me.play([(5, 7)])
  expect me.score() == ["1", "5", "31%"] and me.ledger() == ["33", "15", "0", "open"]
  expect me.status() == "From here she can cut 1 seam or cart away 1 heap."

  me.point(5, 1)
  expect me.status() == "Cart away this heap of 15 stones."
  me.play([(5, 1)])
  expect me.score() == ["2", "5", "31%"] and me.ledger() == ["33", "0", "15", "open"]
}

test "moves can be undone and redone, and so can starting over" {
  me = arrive()
  expect ["Undo", "Redo", "Start over"].all(button => me.tab.is_disabled(button))
  me.play([(5, 7), (5, 1)])
  me.tab.click("Undo")
  expect me.score()[0] == "1" and me.ledger() == ["33", "15", "0", "open"]
  me.tab.click("Redo")
  me.tab.click("Start over")
  expect me.score()[0] == "0" and me.ledger() == ["48", "0", "0", "none"]
  me.tab.click("Undo")
  expect me.score()[0] == "2" and me.ledger() == ["33", "0", "15", "open"]
}

// A position, and the clicks that led to it.
data Game { model: Model, clicks: List<Spot> = [] }

// All that the page should remember about one site.
data Visit { site: Site, now: Game, past: List<Game> = [], undone: List<Game> = [], stars: Int = 0 }

fn Visit.new(take site: Site) -> Visit { Visit { now: Game { model: Model(site.map) }, site } }

fn Visit.label(self) -> Text { "{@site.name}, {@stars.with_noun("star", "stars")}" }

fn Visit.go_to(edit self, take next: Game) {
  if next.model.is_won() {
    @stars = max(@stars, max(1, 3 - (next.model.moves - @site.par)))
  }

  @past.push(replace(edit @now, next))
  @undone.clear()
}

fn Visit.click(edit self, me: Player, spot: Spot) {
  me.point(spot.x, spot.y)
  me.click_in_place()
  if @now.model.plan(spot.x, spot.y) is :dig_out(clearing, _) { @work_at(clearing.pointed) }
  @work_at(spot)
}

fn Visit.work_at(edit self, spot: Spot) {
  :ready(order) = @now.model.aim(spot.x, spot.y) else return
  @go_to(Game { model: @now.model.after(order), clicks: @now.clicks + [spot] })
}

fn Visit.expect_shown(self, me: Player) {
  model = @now.model
  percent = model.exposed() * 100 / Model(@site.map).waste()
  lying = model.tops.sum() - model.floors.sum()
  way_down = if model.has_way_down() { "open" } else { "none" }
  expect me.tab.texts(css("h2")) == [@site.name]
  expect me.score() == ["{model.moves}", "{@site.par}", "{percent}%"]
  expect me.ledger() == ["{model.waste()}", "{lying}", "{model.carted}", way_down]
  expect me.tab.is_visible(css(".result")) == model.is_won()
  expect me.tab.is_disabled("Undo") == @past.is_empty()
  expect me.tab.is_disabled("Redo") == @undone.is_empty()
}

type Step = click_anywhere | finish | undo | redo | start_over | change_site | reload

const mix: List<Step> = [
  :click_anywhere, :click_anywhere, :click_anywhere, :click_anywhere, :finish, :finish,
  :undo, :undo, :undo, :redo, :redo, :start_over, :change_site, :change_site, :reload,
]

test "through any session, the page keeps the games and the stars that the model does" {
  set_time_limit(240s)
  var dice = random.new(each(1, 2, 3))
  me = arrive()
  me.tab.set_reduced_motion(true)
  var visits: List<Visit> = [Visit(sites[0]), Visit(sites[1])], open = 0
  for _ in 0..60 {
    edit visit = visits[open]
    step = mix[dice.below(mix.size)]
    if step is :undo | :redo | :start_over { me.tab.focus(cliff) }
    match step {
      :click_anywhere => visit.click(me, Spot { x: 4 + dice.below(10), y: 1 + dice.below(8) })
      :finish => if solve(played(visit.site.quarry(), visit.now.clicks)) is :finish(spots) {
        for spot in spots { visit.click(me, spot) }
      }
      :undo => {
        me.tab.press("z")
        if visit.past.pop() is some(game) { visit.undone.push(replace(edit visit.now, game)) }
      }
      :redo => {
        me.tab.press("y")
        if visit.undone.pop() is some(game) { visit.past.push(replace(edit visit.now, game)) }
      }
      :start_over => {
        me.tab.press("r")
        if visit.now.model.moves > 0 { visit.go_to(Visit(visit.site).now) }
      }
      :change_site => {
        open = 1 - open
        me.tab.click(visits[open].label())
      }
      :reload => me.reload()
    }

    visits[open].expect_shown(me)
    expect me.tab.texts(css(".sites .sr-only"))[..2] == visits.map(it => it.label())
  }

  expect visits.any(it => it.stars > 0)
}
