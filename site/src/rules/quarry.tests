import ./maps

const ledge = """
  .....@.
  ...aa##
  ...bb##
  ~~~~~~~
  """

fn order(job: Job, x: Int, y: Int) -> Order { Order { job, stance: Spot { x, y } } }

fn depths(quarry: Quarry) -> List<Int> { quarry.terrain.rubble.piles.map(pile => pile.units) }

test "a cut frees a whole seam, and its rubble buries the one below" {
  var quarry = maps.read_quarry(ledge)
  report = quarry.carry_out(order(:cut('a'), 5, 3))
  expect report.falls.map(fall => fall.to) == [Spot { x: 3, y: 1 }, Spot { x: 4, y: 1 }]
  expect quarry.terrain.wall.seams() == ['b']
  expect quarry.carry_out(order(:cut('b'), 2, 1)) fails Refusal.buried
}

test "she can't cut what she can't touch, can't walk to, or is standing on" {
  var quarry = maps.read_quarry(ledge)
  expect quarry.carry_out(order(:cut('b'), 5, 3)) fails Refusal.out_of_reach
  expect quarry.carry_out(order(:cut('b'), 2, 1)) fails Refusal.out_of_reach
  expect quarry.carry_out(order(:cut('a'), 4, 3)) fails Refusal.underfoot
}

test "a seam or a heap that isn't there is no move" {
  var quarry = maps.read_quarry(ledge)
  expect quarry.carry_out(order(:cut('z'), 5, 3)) fails Refusal.out_of_reach
  expect quarry.carry_out(order(:clear(5), 5, 3)) fails Refusal.out_of_reach
  expect quarry.carry_out(order(:clear(-1), 5, 3)) fails Refusal.out_of_reach
}

test "she can't clear the heap that she's on" {
  var quarry = maps.read_quarry(ledge)
  _ = quarry.carry_out(order(:cut('a'), 5, 3))
  expect quarry.carry_out(order(:clear(3), 4, 2)) fails Refusal.underfoot
}

test "she steps up onto rubble that lands at her feet" {
  var quarry = maps.read_quarry("a.\n@.\n~~")
  _ = quarry.carry_out(order(:cut('a'), 0, 1))
  expect quarry.mason == Spot { x: 0, y: 2 }
}

test "the site is won once no waste or rubble hides the carving" {
  var quarry = maps.read_quarry(ledge)
  _ = quarry.carry_out(order(:cut('a'), 5, 3))
  _ = quarry.carry_out(order(:clear(3), 2, 1))
  _ = quarry.carry_out(order(:cut('b'), 2, 1))
  expect depths(quarry) == [0, 0, 0, 1, 1, 0, 0]
  expect quarry.exposed() == 2 and not quarry.is_won()

  _ = quarry.carry_out(order(:clear(3), 2, 1))
  expect quarry.exposed() == 4 and quarry.carted == 4 and quarry.moves == 4
  expect quarry.is_won()
}

test "a bare carving isn't enough if she can't walk down" {
  var quarry = maps.read_quarry("...@\n..a#\n..##\n..##\n..##\n~~~~")
  _ = quarry.carry_out(order(:cut('a'), 3, 5))
  expect quarry.is_exposed() and not quarry.is_won()
}
