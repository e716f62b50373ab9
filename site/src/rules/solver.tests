import random
import ./helpers { odd_map, played, solve }
import ./maps
import ./model { Model }
import ./sites { sites }

test "it finds the order that needs only one clearing" {
  // Cutting the top seam first would bury the other.
  start = maps.read_quarry("....a..\n.@..b..\n~~~~~~~")
  :finish(spots) = solve(start) else panic("no finish")
  expect spots.map(spot => spot.y) == [1, 2, 1]
  expect played(start, spots).is_won()
}

test "a seam that nothing can reach is a dead end" {
  expect solve(maps.read_quarry("...a\n...#\n.@.#\n~~~~")) == :dead_end
}

test "a site that's won needs no moves" {
  expect solve(maps.read_quarry("..@\n~~~")) == :finish([])
}

// Plays some random moves first, since a hint may be asked for at any point.
fn expect_true_hint(map: Str, opening: Int, seed: u32) {
  var quarry = maps.read_quarry(map), model = Model(map), dice = random.new(seed)
  for _ in 0..opening {
    offers = model.offers()
    if offers.is_empty() { break }
    order = offers[dice.below(offers.size)]
    _ = quarry.carry_out(order)
    model = model.after(order)
  }

  match solve(quarry) {
    :finish(spots) => {
      expect played(quarry, spots).is_won()
      expect model.fewest_moves(spots.size, it => it.offers()) == spots.size
    }
    // No game is longer than this, since a block is cut once and carted once.
    :dead_end => expect model.fewest_moves(2 * quarry.blocks_at_start, it => it.offers()) is none
  }
}

test "on any map, a hint is a shortest finish, and a dead end has none" (seed: u32) {
  set_time_limit(120s)
  expect_true_hint(odd_map(seed, 4), Int(seed) % 3, seed)
}

test "partway through a site, a hint is a shortest finish, and a dead end has none" (seed: u32) {
  set_time_limit(120s)
  site = sites[Int(seed) % sites.size]
  expect_true_hint(site.map, 1 + Int(seed) / sites.size % site.par, seed)
}
