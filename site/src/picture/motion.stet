// The film of one move: the mason walks to her stance and swings her pick, the stones fly, and if
// that wins the site, she walks down and night falls.
import math { tau }
import ../rules/quarry { Order, Quarry, Report }
import ./flights { Flight }
import ./frame { Frame, Pose, Puff }
import ./geometry { Point, along, at, center_of, foot_of, noise }

pub type Act = walk_up | strike | pour | cart | walk_down | nightfall

const dust_time = 0.45

pub type Motion {
  pub readonly acts: List<(Act, F64)>,
  before: Frame,
  after: Frame,
  way_up: List<Point>,
  way_down: List<Point>,
  works_leftward: Bool,
  stones: List<Flight>,
}

pub fn Motion.new(before: Quarry, order: Order, report: Report, after: Quarry) -> Motion {
  spots = before.spots_for(order.job)
  (work, stones) = match order.job {
    :cut(_) => (Act.pour, flights.pouring(before.terrain.rubble.piles, report.falls))
    :clear(_) => (Act.cart, flights.carting(spots, foot_of(after.camp())))
  }

  way_up = report.path.map(foot_of)
  way_down = (after.way_down() else []).map(foot_of)
  landed = stones.map(flight => flight.end()).max() else 0.0
  work_time = if work == :pour { landed + dust_time } else { landed }
  var acts: List<(Act, F64)> = [(:walk_up, walk_time(way_up)), (:strike, 0.4), (work, work_time)]
  if after.is_won() {
    acts.append([(:walk_down, 1.8 * walk_time(way_down)), (:nightfall, 1.2)])
  }

  Motion {
    acts,
    before: frame.still(before),
    after: frame.still(after),
    way_up,
    way_down,
    works_leftward: frame.at_work(order.stance, spots).faces_left,
    stones,
  }
}

// She hurries over a long way, so that no move keeps the player waiting.
fn walk_time(way: [Point]) -> F64 { min(0.12 * F64(way.size - 1), 1.1) }

// Returns the act, the seconds since it began, and its length. It's none once the film is over.
pub fn Motion.act_at(self, time: F64) -> (Act, F64, F64)? {
  var left = time
  for (act, length) in @acts {
    if left < length { return (act, left, length) }
    left -= length
  }

  none
}

pub fn Motion.frame_at(self, time: F64) -> Frame? {
  (act, seconds, length) = try @act_at(time)
  share = seconds / length
  match act {
    :walk_up => Frame { ..@before, mason: walking(@way_up, share) }
    :strike => Frame { ..@before, mason: Pose { ..@working(), swing: (2.0 * tau * share).sin() } }
    :pour | :cart => @stones_flying(seconds)
    :walk_down => Frame { ..@after, mason: walking(@way_down, share), night: 0.0 }
    :nightfall => Frame { ..@after, night: share }
  }
}

fn walking(way: [Point], share: F64) -> Pose {
  steps = share * F64(way.size - 1)
  feet = along(way, steps)
  Pose {
    feet: at(feet.x, feet.y + 0.16 * (steps * tau / 2.0).sin().abs()),
    faces_left: along(way, steps + 0.1).x < feet.x,
    stride: (steps * tau / 2.0).cos(),
  }
}

fn Motion.working(self) -> Pose {
  Pose { feet: @way_up[@way_up.size - 1], faces_left: @works_leftward }
}

fn Motion.stones_flying(self, time: F64) -> Frame {
  var shown = Frame { ..@before, wall: @after.wall, mason: @working() }
  shown.stones.retain(stone => not @stones.any(flight => flight.home == stone.home))
  for flight in @stones {
    shown.piles[flight.home.x].units += flight.units_added(time)
    shown.stones.push(flight.stone(time))
    if dust_of(flight, time) is some(puff) { shown.dust.push(puff) }
  }

  column = shown.mason.feet.x.floor().to_int_clamped()
  shown.mason.feet.y = max(shown.mason.feet.y, F64(shown.piles[column].top()))
  shown
}

fn dust_of(flight: Flight, time: F64) -> Puff? {
  age = (time - flight.end()) / dust_time
  if flight.units_added(time) < 1 or age > 1.0 { return none }
  source = center_of(flight.home)
  Puff { center: at(source.x + age * noise(flight.home, 31), source.y + 0.8 * age), age }
}
