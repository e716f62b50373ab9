// Plays games from a map's text, by the rules and by the plain model side by side.
import random
import ./aim
import ./helpers { odd_map, solve }
import ./maps { read_quarry }
import ./model { Model }
import ./plan
import ./quarry { Job, Order, Quarry }
import ./sites { sites }
import ./spot { Spot }

fn expect_same_position(quarry: Quarry, model: Model) {
  expect quarry.terrain.rubble.piles.map(pile => pile.top()) == model.tops
  expect (quarry.mason, quarry.moves, quarry.carted) == (model.mason, model.moves, model.carted)
  expect quarry.terrain.wall.count_waste() == model.waste()
  expect quarry.exposed() == model.exposed()
  expect Set.of(quarry.footholds()) == Set.of(model.reach())
  expect (quarry.way_down() is not none) == model.has_way_down()
  expect quarry.is_won() == model.is_won()
  expect Set.of(aim.open_jobs(quarry)) == Set.of(model.orders().map(order => order.job))
}

// Points at every spot, and at those just off the map.
fn expect_same_aims(quarry: Quarry, model: Model) {
  var offered = Set<Order>()
  for x in -1..=model.tops.size {
    for y in -1..=max(model.wall.size, model.tops.max() else 0) {
      aimed = model.aim(x, y)
      expect aim.aim(quarry, Spot { x, y }) == aimed
      expect plan.for_click(quarry, Spot { x, y }) == model.plan(x, y)
      if aimed is :ready(order) { offered.add(order) }
    }
  }

  choices = aim.choices(quarry)
  expect Set.of(choices.map(choice => choice.order)) == offered and choices.size == offered.size
}

fn play_both(edit quarry: Quarry, edit model: Model, order: Order) {
  report = quarry.carry_out(order)
  model = model.after(order)
  expect report.falls.all(fall => fall.to.y <= fall.from.y)
  expect_same_position(quarry, model)
  if model.is_won() { expect aim.choices(quarry).is_empty() }
}

test "any game leaves the same heaps and footholds as the model" (site: u8, picks: List<u8>) {
  set_time_limit(120s)
  map = sites[Int(site) % sites.size].map
  var quarry = read_quarry(map), model = Model(map)
  for pick in picks {
    choices = aim.choices(quarry)
    if choices.is_empty() { break }
    choice = choices[Int(pick) % choices.size]
    expect aim.aim(quarry, choice.pointed) == :ready(choice.order)
    expect model.aim(choice.pointed.x, choice.pointed.y) == :ready(choice.order)
    play_both(edit quarry, edit model, choice.order)
  }
}

// A random game is seldom won, so this one follows the solver.
test "each site's best game is won in the model too, and then its work is over" {
  set_time_limit(120s)
  map = sites[each(0..8)].map
  var quarry = read_quarry(map), model = Model(map)
  expect_same_position(quarry, model)
  :finish(spots) = solve(quarry) else panic("the site can't be finished")
  for spot in spots {
    :ready(order) = aim.aim(quarry, spot) else panic("she can't work there")
    play_both(edit quarry, edit model, order)
    expect_same_aims(quarry, model)
  }

  expect model.is_won()
}

// Tries each job from each spot, including jobs that aren't there and spots that she can't stand
// on.
fn expect_same_orders(quarry: Quarry, model: Model) {
  columns = List.filled_by(model.tops.size + 2, x => Job.clear(x - 1))
  for job in model.seams().map(seam => Job.cut(seam)) + [:cut('?')] + columns {
    allowed = model.stances(job) catch _ { List<Spot>() }
    for x in -1..=model.tops.size {
      for y in -1..=model.wall.size + 1 {
        order = Order { job, stance: Spot { x, y } }
        var tried = copy quarry
        if allowed.has(order.stance) {
          _ = tried.carry_out(order)
          expect_same_position(tried, model.after(order))
        } else {
          expect tried.carry_out(order) fails _
          expect tried == quarry
        }
      }
    }
  }
}

test "on any map, the rules offer, refuse and do what the model does" (seed: u32) {
  set_time_limit(120s)
  map = odd_map(seed, 26)
  var quarry = read_quarry(map), model = Model(map), dice = random.new(seed)
  expect_same_position(quarry, model)
  loop {
    expect_same_aims(quarry, model)
    if dice.below(8) == 0 { expect_same_orders(quarry, model) }
    orders = model.orders()
    if orders.is_empty() { break }
    play_both(edit quarry, edit model, orders[dice.below(orders.size)])
  }
}

// No site takes more than 16 moves at par, but a player may take many more.
test "a game of 52 moves is played by the same rules, and won" {
  map = "@.abcdefghijklmnopqrstuvwxyz\n" + "~".repeat(28)
  var quarry = read_quarry(map), model = Model(map)
  for move in 0..52 {
    expect_same_aims(quarry, model)
    :ready(order) = model.aim(2 + move / 2, 1) else panic("she can't work there")
    play_both(edit quarry, edit model, order)
  }

  expect quarry.is_won() and quarry.moves == 52 and quarry.carted == 26
}
