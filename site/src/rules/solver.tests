import ./helpers { played, solve }
import ./maps

test "it finds the order that needs only one clearing" {
  // Cutting the top seam first would bury the other.
  start = maps.read_quarry("....a..\n.@..b..\n~~~~~~~")
  :finish(spots) = solve(start) else panic("no finish")
  expect spots.map(spot => spot.y) == [1, 2, 1]
  expect played(start, spots).is_won()
}

test "a seam that nothing can reach is a dead end" {
  expect solve(maps.read_quarry("...a\n...#\n.@.#\n~~~~")) == :dead_end
}

test "a site that's won needs no moves" {
  expect solve(maps.read_quarry("..@\n~~~")) == :finish([])
}
