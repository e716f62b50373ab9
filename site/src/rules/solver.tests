import random
import ./desert
import ./helpers { odd_map, played, solve }
import ./maps
import ./model { Model }
import ./plots { Plot }
import ./sites { sites }

test "it finds the order that needs only one clearing" {
  // Cutting the top seam first would bury the other.
  start = maps.read_quarry("....a..\n.@..b..\n~~~~~~~")
  :finish(spots) = solve(start) else panic("no finish")
  expect spots.map(spot => spot.y) == [1, 2, 1]
  expect played(start, spots).is_won()
}

test "a seam that nothing can reach is a dead end" {
  expect solve(maps.read_quarry("...a\n...#\n.@.#\n~~~~")) == :dead_end
}

test "a site that's won needs no moves" {
  expect solve(maps.read_quarry("..@\n~~~")) == :finish([])
}

// No game is longer than this, since a block is cut once and carted once.
fn can_be_won(model: Model) -> Bool {
  model.fewest_moves(2 * model.waste() + model.tops.sum(), it => it.offers()) is not none
}

// Plays some random moves first, since a hint may be asked for at any point.
fn expect_true_hint(map: Str, opening: Int, seed: u32) {
  var quarry = maps.read_quarry(map), model = Model(map), dice = random.new(seed)
  var earlier = List<Quarry>(), past = List<Model>()
  for _ in 0..opening {
    offers = model.offers()
    if offers.is_empty() { break }
    order = offers[dice.below(offers.size)]
    earlier.push(quarry)
    past.push(model)
    _ = quarry.carry_out(order)
    model = model.after(order)
  }

  // A position that follows a lost one is lost too, so only the first lost one needs a look.
  past.push(model)
  match solve(quarry, earlier: earlier) {
    :finish(spots) => {
      expect played(quarry, spots).is_won()
      expect model.fewest_moves(spots.size, it => it.offers()) == spots.size
    }
    :undo(moves) => {
      expect moves > 0 and can_be_won(past[past.size - 1 - moves])
      expect not can_be_won(past[past.size - moves])
    }
    :dead_end => expect not can_be_won(past[0])
  }
}

test "on any map, a hint is a shortest finish, or the fewest moves to undo" (seed: u32) {
  set_time_limit(120s)
  expect_true_hint(odd_map(seed, 4), Int(seed) % 3, seed)
}

test "partway through a site, a hint is a shortest finish, or the fewest moves to undo" (
  seed: u32,
) {
  set_time_limit(120s)
  site = sites[Int(seed) % sites.size]
  expect_true_hint(site.map, 1 + Int(seed) / sites.size % site.par, seed)
}

test "the hints are as true in the desert" (plot: Plot, seed: u32) {
  set_time_limit(120s)
  site = desert.site_at(plot)
  expect_true_hint(site.map, site.par / 2 + Int(seed) % site.par, seed)
}
