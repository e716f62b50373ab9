import ./aim
import ./helpers { joined, played, solve }
import ./model { Model }
import ./spot { Spot }

test "par is the fewest moves that win" {
  set_time_limit(120s)
  site = sites[each(0..8)]
  :finish(spots) = solve(site.quarry()) else panic("the site can't be finished")
  end = played(site.quarry(), spots)
  expect end.is_won() and end.moves == site.par
}

// The page says "It can’t be done in fewer", so this doesn't take the solver's word for it.
test "the model can win each site at par, and no orders win it sooner" {
  set_time_limit(120s)
  site = sites[each(0..8)]
  expect Model(site.map).fewest_moves(site.par, model => model.offers()) == site.par
  expect Model(site.map).fewest_moves(site.par, model => model.orders()) == site.par
}

fn wins_without_scaffolding(quarry: Quarry, edit tried: Set<Quarry>) -> Bool {
  if quarry.is_won() { return true }
  if tried.has(quarry) { return false }
  tried.add(quarry)
  for choice in aim.choices(quarry) {
    is_on_a_heap = quarry.terrain.rubble.covers(choice.order.stance.moved(0, -1))
    if choice.order.job is :cut(_) and is_on_a_heap { continue }
    if wins_without_scaffolding(played(quarry, [choice.pointed]), edit tried) { return true }
  }

  false
}

test "no site can be won without standing on a heap to cut" {
  set_time_limit(120s)
  var tried = Set<Quarry>()
  expect not wins_without_scaffolding(sites[each(0..8)].quarry(), edit tried)
}

test "every map has the picture's shape, which is three wide to two high" {
  expect sites.size == 8
  for site in sites {
    lines = site.map.lines()
    expect lines.all(line => line.size * 2 == lines.size * 3)
  }
}

test "no two sites share a name, which is what their stars and games are kept under" {
  expect Set.of(sites.map(site => site.name)).size == sites.size
}

test "all rock that stays is joined to the floor by the sides of its blocks" {
  wall = sites[each(0..8)].quarry().terrain.wall
  expect joined(wall, Spot { x: 0, y: 0 }) == wall.spots_of(:rock).size
}
