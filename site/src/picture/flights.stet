// The way that each stone travels in a move. The rules have already said where it ends up.
import ../rules/rubble { Pile }
import ../rules/spot { Spot }
import ../rules/terrain { Fall }
import ./frame { Stone }
import ./geometry { Point, along, at, center_of, noise }

// Times are in seconds, and distances are in blocks.
const gravity = 46.0
const roll_time = 0.075
const toss_time = 0.6

type Course = fall(from: Point, roll: List<Point>) | toss(basket: Point)

pub type Flight { pub readonly home: Spot, start: F64, course: Course }

// Each block drops onto the heap as the blocks before it left it, and rolls from there.
pub fn pouring(piles: [Pile], falls: [Fall]) -> List<Flight> {
  var tops = piles.map(pile => pile.top())
  var flights = List<Flight>()
  for i, fall in falls {
    way = if fall.to.x < fall.from.x { -1 } else { 1 }
    columns = List.filled_by((fall.to.x - fall.from.x).abs() + 1, step => fall.from.x + way * step)
    roll = columns.map(x => center_of(Spot { x, y: tops[x] }))
    course = Course.fall(center_of(fall.from), roll)
    flights.push(Flight { home: fall.to, start: F64(i) * 0.022, course })
    tops[fall.to.x] += 1
  }

  flights
}

// A heap is thrown into the camel's basket from the top down.
pub fn carting(spots: [Spot], camp: Point) -> List<Flight> {
  basket = at(camp.x - 0.6, camp.y + 1.1)
  ordered = spots.sorted_by(spot => -spot.y)
  List.filled_by(ordered.size, i => {
    Flight { home: ordered[i], start: 0.7 * F64(i) / F64(ordered.size), course: :toss(basket) }
  })
}

fn drop_time(from: Point, to: Point) -> F64 { (2.0 * max(from.y - to.y, 0.0) / gravity).sqrt() }

pub fn Flight.end(self) -> F64 {
  match @course {
    :fall(from, roll) => @start + drop_time(from, roll[0]) + roll_time * F64(roll.size - 1)
    :toss(_) => @start + toss_time
  }
}

// How many units this flight has added to its column by then, which is negative for a toss.
pub fn Flight.units_added(self, time: F64) -> Int {
  match @course {
    :fall(_, _) => if time >= @end() { 1 } else { 0 }
    :toss(_) => if time >= @start { -1 } else { 0 }
  }
}

pub fn Flight.stone(self, time: F64) -> Stone {
  now = time.clamp(@start, @end())
  flown = now - @start
  spin = 7.0 * noise(@home, 30)
  match @course {
    :fall(from, roll) => {
      rolled = flown - drop_time(from, roll[0])
      falling = at(from.x, from.y - gravity * flown * flown / 2.0)
      center = if rolled < 0.0 { falling } else { along(roll, rolled / roll_time) }
      Stone { home: @home, center, turn: spin * (@end() - now) }
    }
    :toss(basket) => {
      share = flown / toss_time
      ground = center_of(@home).toward(basket, share)
      center = at(ground.x, ground.y + 9.0 * share * (1.0 - share))
      Stone { home: @home, center, turn: spin * flown, size: 1.0 - share }
    }
  }
}
