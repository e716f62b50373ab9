// Plays real sites against a plain model, which works on the letters of the map and shares no code
// with the rules.
import ./aim
import ./helpers { solve }
import ./quarry { Order }
import ./sites { sites }

// `wall` is the map from the bottom up, and `tops` is the height of the floor and its rubble.
type Model { wall: List<List<u8>>, tops: List<Int>, carved: List<Spot> = [] }

fn Model.new(map: Str) -> Model {
  var model = Model { wall: map.lines().reversed().map(line => concat([line])), tops: [] }
  model.tops = List.filled_by(model.wall[0].size, x => model.floor(x))
  model
}

fn Model.floor(self, x: Int) -> Int { @wall.count(row => row[x] == '~') }

fn Model.is_solid(self, x: Int, y: Int) -> Bool { y < @wall.size and @wall[y][x] is not '.' | '@' }

fn Model.reach(self, from: Spot) -> Set<Spot> {
  var footings = List<Spot>()
  for x, top in @tops {
    for y in top..=max(top, @wall.size) {
      if y == top or (@is_solid(x, y - 1) and not @is_solid(x, y)) { footings.push(Spot { x, y }) }
    }
  }

  var reached: List<Spot> = [from]
  loop {
    more = footings.filter(a => reached.any(b => (a.x - b.x).abs() < 2 and (a.y - b.y).abs() < 2))
    if more == reached { return Set.of(reached) }
    reached = more
  }
}

fn Model.drop(edit self, x: Int) {
  left = @tops.get(x - 1) else 999
  right = @tops.get(x + 1) else 999
  if min(left, right) >= @tops[x] {
    @tops[x] += 1
  } else {
    @drop(if left <= right { x - 1 } else { x + 1 })
  }
}

fn Model.cut(edit self, seam: u8) {
  for y in 0..@wall.size {
    for x in 0..@tops.size {
      if @wall[y][x] != seam { continue }
      @wall[y][x] = '.'
      @carved.push(Spot { x, y })
      @drop(x)
    }
  }
}

fn Model.clear(edit self, x: Int) {
  if not (0 <= x < @tops.size) or @tops[x] == @floor(x) { return }
  @tops[x] = @floor(x)
  @clear(x - 1)
  @clear(x + 1)
}

fn Model.is_won(self, mason: Spot) -> Bool {
  @wall.all(row => row.all(mark => mark is not 'a'..='z'))
    and @carved.all(spot => spot.y >= @tops[spot.x])
    and @reach(mason).has(Spot { x: 1, y: @tops[1] })
}

fn play_both(edit quarry: Quarry, edit model: Model, order: Order) {
  report = quarry.carry_out(order)
  match order.job {
    :cut(seam) => model.cut(seam)
    :clear(column) => model.clear(column)
  }

  expect report.falls.all(fall => fall.to.y <= fall.from.y)
  expect quarry.terrain.rubble.piles.map(pile => pile.top()) == model.tops
  expect Set.of(quarry.footholds()) == model.reach(quarry.mason)
  expect quarry.is_won() == model.is_won(quarry.mason)
  if model.is_won(quarry.mason) { expect aim.choices(quarry).is_empty() }
}

test "any game leaves the same heaps and footholds as the model" (site: u8, picks: List<u8>) {
  set_time_limit(120s)
  map = sites[Int(site) % sites.size].map
  var quarry = read_quarry(map), model = Model(map)
  for pick in picks {
    choices = aim.choices(quarry)
    if choices.is_empty() { break }
    choice = choices[Int(pick) % choices.size]
    expect aim.aim(quarry, choice.pointed) == :ready(choice.order)
    play_both(edit quarry, edit model, choice.order)
  }
}

// A random game is seldom won, so this one follows the solver.
test "each site's best game is won in the model too, and then its work is over" {
  set_time_limit(120s)
  map = sites[each(0..8)].map
  var quarry = read_quarry(map), model = Model(map)
  :finish(spots) = solve(quarry) else panic("the site can't be finished")
  for spot in spots {
    :ready(order) = aim.aim(quarry, spot) else panic("she can't work there")
    play_both(edit quarry, edit model, order)
  }

  expect model.is_won(quarry.mason)
}
