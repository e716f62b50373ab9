fn poured(ground: [Size], columns: [Int]) -> Rubble {
  var rubble = Rubble(ground)
  for column in columns { _ = rubble.pour(column) }
  rubble
}

fn depths(rubble: Rubble) -> List<Int> { rubble.piles.map(pile => pile.units) }

test "rubble that's poured on one column makes a pyramid" {
  expect depths(poured([0; 7], [3; 9])) == [0, 1, 2, 3, 2, 1, 0]
}

test "a unit takes the steeper way down, and the left one in a tie" {
  expect depths(poured([1, 2, 0], [1])) == [0, 0, 1]
  expect depths(poured([0, 2, 0], [1])) == [1, 0, 0]
}

test "the ends of the canyon hold rubble in" {
  expect depths(poured([0; 4], [0; 6])) == [3, 2, 1, 0]
  expect depths(poured([0; 4], [3; 6])) == [0, 1, 2, 3]
}

test "rubble spills over the edge of a terrace" {
  var rubble = Rubble([1, 1, 5, 5])
  expect rubble.pour(3) == Spot { x: 3, y: 5 }
  expect rubble.pour(3) == Spot { x: 1, y: 1 }
}

test "a clearing takes one whole heap, and leaves the others" {
  var rubble = poured([1; 7], [1, 1, 1, 1, 5, 5])
  expect rubble.heap_spots(5) == [Spot { x: 4, y: 1 }, Spot { x: 5, y: 1 }]
  expect rubble.clear(3) == 0
  expect rubble.clear(2) == 4
  expect depths(rubble) == [0, 0, 0, 0, 1, 1, 0]
}

test "rubble covers neither the ground under it nor the air above it" {
  rubble = poured([1], [0])
  expect [0, 1, 2].map(y => rubble.covers(Spot { x: 0, y })) == [false, true, false]
}
