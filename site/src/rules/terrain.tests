import ./maps

const stairs = """
  @.....
  #a....
  ##a...
  ###...
  ###...
  ~~~~~~
  """

fn reached(terrain: Terrain) -> List<(Int, Int)> {
  terrain.routes(maps.find_mason(stairs)).keys().map(spot => (spot.x, spot.y)).sorted()
}

test "she walks over rock and waste a level at a time, and stops at a drop" {
  expect reached(maps.read_terrain(stairs)) == [(0, 5), (1, 5), (2, 4)]
}

test "a heap is a way down once it's within one level of the ledge" {
  var terrain = maps.read_terrain(stairs)
  for _ in 0..3 { _ = terrain.rubble.pour(3) }
  expect reached(terrain).size == 3

  _ = terrain.rubble.pour(3)
  path = terrain.routes(Spot { x: 0, y: 5 })[Spot { x: 5, y: 1 }]
  expect path.map(spot => spot.y) == [5, 5, 4, 3, 2, 1]
}

test "a ledge that's under rubble is no footing" {
  var terrain = maps.read_terrain(".\n#\n~")
  expect terrain.is_footing(Spot { x: 0, y: 2 })
  for _ in 0..2 { _ = terrain.rubble.pour(0) }
  expect [1, 2, 3, 4].filter(y => terrain.is_footing(Spot { x: 0, y })) == [3]
}

test "she can't leave the canyon at either end" {
  terrain = maps.read_terrain("..\n~~")
  expect terrain.routes(Spot { x: 0, y: 1 }).size == 2
}
