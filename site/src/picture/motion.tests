import ../rules/aim
import ../rules/desert
import ../rules/helpers { solve }
import ../rules/plots { Plot }
import ../rules/sites { sites }

fn resting_places(shown: Frame) -> List<(Int, Int)> {
  visible = shown.stones.filter(stone => stone.size > 0.01)
  visible.map(stone => (hundredths(stone.center.x), hundredths(stone.center.y))).sorted()
}

fn hundredths(length: F64) -> Int { (length * 100.0).round().to_int_clamped() }

// Returns the position after the move.
fn expect_true_film(now: Quarry, order: Order) -> Quarry {
  (next, report) = aim.outcome(now, order)
  film = Motion(now, order, report, next)
  expect film.frame_at(0.0)?.mason.feet == foot_of(now.mason)

  work_ends = film.acts[0].1 + film.acts[1].1 + film.acts[2].1
  for tenth in 1..10 {
    expect film.frame_at(work_ends * F64(tenth) / 10.0)?.shades == frame.still(now).shades
  }

  last = film.frame_at(work_ends - 0.0001) else panic("the film is too short")
  expect last.piles == next.terrain.rubble.piles and last.wall == next.terrain.wall
  expect resting_places(last) == resting_places(frame.still(next))
  expect last.mason.feet == foot_of(next.mason)
  expect film.frame_at(8.0) is none
  next
}

test "each film starts from the position before its move, and ends on the one after it" {
  var now = sites[each(0..8)].quarry()
  :finish(spots) = solve(now) else panic("the site can't be finished")
  for spot in spots {
    :ready(order) = aim.aim(now, spot) else panic("she can't work there")
    now = expect_true_film(now, order)
  }
}

// The page makes a move's film first, so a panic there would make the move impossible.
fn expect_true_films(start: Quarry, picks: [u8]) {
  var now = start
  for pick in picks {
    choices = aim.choices(now)
    if choices.is_empty() { break }
    now = expect_true_film(now, choices[Int(pick) % choices.size].order)
  }
}

test "the films of a game that goes astray are as true" (site: u8, picks: List<u8>) {
  set_time_limit(120s)
  expect_true_films(sites[Int(site) % sites.size].quarry(), picks)
}

test "the films of any game in the desert are as true" (plot: Plot, picks: [u8; 20]) {
  set_time_limit(120s)
  expect_true_films(desert.site_at(plot).quarry(), picks)
}
