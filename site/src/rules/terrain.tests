import ./aim { aim, choices }
import ./helpers { played, solve }
import ./maps
import ./quarry { Order, Quarry }
import ./sites { sites }

const stairs = """
  @.....
  #a....
  ##a...
  ###...
  ###...
  ~~~~~~
  """

fn reached(terrain: Terrain) -> List<(Int, Int)> {
  terrain.routes(maps.find_mason(stairs)).keys().map(spot => (spot.x, spot.y)).sorted()
}

test "she walks over rock and waste a level at a time, and stops at a drop" {
  expect reached(maps.read_terrain(stairs)) == [(0, 5), (1, 5), (2, 4)]
}

test "a heap is a way down once it's within one level of the ledge" {
  var terrain = maps.read_terrain(stairs)
  for _ in 0..3 { _ = terrain.rubble.pour(3) }
  expect reached(terrain).size == 3

  _ = terrain.rubble.pour(3)
  path = terrain.routes(Spot { x: 0, y: 5 })[Spot { x: 5, y: 1 }]
  expect path.map(spot => spot.y) == [5, 5, 4, 3, 2, 1]
}

test "a ledge that's under rubble is no footing" {
  var terrain = maps.read_terrain(".\n#\n~")
  expect terrain.is_footing(Spot { x: 0, y: 2 })
  for _ in 0..2 { _ = terrain.rubble.pour(0) }
  expect [1, 2, 3, 4].filter(y => terrain.is_footing(Spot { x: 0, y })) == [3]
}

test "she can't leave the canyon at either end" {
  terrain = maps.read_terrain("..\n~~")
  expect terrain.routes(Spot { x: 0, y: 1 }).size == 2
}

// The blocks at (1, 4) and (2, 3) meet at a corner.
const pocket = """
  ......
  .#..a.
  .@####
  ######
  ######
  ~~~~~~
  """

fn footholds_of(quarry: Quarry) -> List<(Int, Int)> {
  quarry.footholds().map(spot => (spot.x, spot.y)).sorted()
}

test "she can't slip up between two blocks that meet at a corner" {
  quarry = maps.read_quarry(pocket)
  expect footholds_of(quarry) == [(0, 3), (1, 3)]
  expect aim(quarry, Spot { x: 4, y: 4 }) == :refused(:cut('a'), :out_of_reach)
  expect solve(quarry) == :dead_end
}

test "she can't slip down between them either" {
  quarry = Quarry(maps.read_terrain(pocket), Spot { x: 3, y: 4 })
  expect footholds_of(quarry) == [(1, 5), (2, 4), (3, 4), (4, 5), (5, 4)]
}

test "waste bars the corner until it's cut" {
  start = maps.read_quarry(pocket.replace(".#..a.", ".b..a."))
  (lid, far) = (Spot { x: 1, y: 4 }, Spot { x: 4, y: 4 })
  expect aim(start, far) == :refused(:cut('a'), :out_of_reach)
  expect aim(start, lid) == :ready(Order { job: :cut('b'), stance: Spot { x: 1, y: 3 } })
  expect aim(played(start, [lid]), far)
    == :ready(Order { job: :cut('a'), stance: Spot { x: 3, y: 4 } })
}

test "she still works across a corner that she can't pass" {
  quarry = maps.read_quarry(pocket.replace(".#..a.", ".#a..."))
  expect aim(quarry, Spot { x: 2, y: 4 })
    == :ready(Order { job: :cut('a'), stance: Spot { x: 1, y: 3 } })
}

test "no corner bars a step to or from the floor" {
  map = each(".#..\n.@#.\n~~#.\n~~~~", ".#..\n.@~.\n##~.\n~~~~")
  (terrain, low, high) = (maps.read_terrain(map), Spot { x: 1, y: 2 }, Spot { x: 2, y: 3 })
  expect terrain.routes(low)[high] == [low, high] and terrain.routes(high)[low] == [high, low]
}

test "a heap that's level with either ledge opens the corner" {
  var terrain = maps.read_terrain(pocket)
  (low, high) = (Spot { x: 1, y: 3 }, Spot { x: 2, y: 4 })
  level = each(low, high)
  while terrain.rubble.piles[level.x].top() < level.y {
    if terrain.rubble.piles[low.x].top() < low.y { expect terrain.is_barred(low, high) }
    _ = terrain.rubble.pour(level.x)
  }

  expect terrain.steps_from(low).has(high) and terrain.steps_from(high).has(low)
}

test "a corner can shut the way down, and so keep a site from being won" {
  expect maps.read_quarry("@..\n#..\n##.\n~~~").is_won()
  shut = maps.read_quarry("@#.\n#..\n##.\n~~~")
  expect shut.way_down() is none and not shut.is_won()
}

fn expect_no_bars(quarry: Quarry, edit tried: Set<(Terrain, Spot)>) {
  if tried.has((quarry.terrain, quarry.mason)) { return }
  tried.add((quarry.terrain, quarry.mason))
  for from in quarry.footholds() {
    expect not from.surroundings().any(to => quarry.terrain.is_barred(from, to))
  }

  for choice in choices(quarry) { expect_no_bars(played(quarry, [choice.pointed]), edit tried) }
}

test "no corner bars her in any position of the canyon's sites" {
  set_time_limit(120s)
  var tried = Set<(Terrain, Spot)>()
  expect_no_bars(sites[each(0..8)].quarry(), edit tried)
}
