// Turns the spot that the player points at into an order. This only proposes, and
// `Quarry.carry_out` decides.
import ./quarry {
  Job, Order, Quarry, Refusal, Report, is_allowed, is_held_in, is_in_reach, is_job, is_move,
  is_work,
}
import ./spot { Spot }
import ./terrain { Terrain, can_walk }

pub type Aim = nothing | ready(Order) | refused(Job, Refusal)

// Rubble lies in front of the wall, so it's what the pointer meets first. A heap is named by its
// first column.
pub spec fn is_pointed_at(terrain: Terrain, job: Job, pointed: Spot) -> Bool {
  is_work(terrain, job, pointed) and match job {
    :cut(_) => not terrain.rubble.covers(pointed)
    :clear(column) => terrain.rubble.starts_heap(column)
  }
}

// A tie in distance goes to the lower stance, and then to the left.
pub spec fn is_as_near(stance: Spot, other: Spot, pointed: Spot) -> Bool {
  (distance_squared(stance, pointed), stance.y, stance.x)
    <= (distance_squared(other, pointed), other.y, other.x)
}

spec fn distance_squared(a: Spot, b: Spot) -> Int { (a.x - b.x).pow(2) + (a.y - b.y).pow(2) }

// Pointing gives the job that's there, from the nearest of all the stances that the rules allow.
pub spec fn is_offered(quarry: Quarry, pointed: Spot, order: Order) -> Bool {
  opaque
  is_pointed_at(quarry.terrain, order.job, pointed)
    and is_allowed(quarry, order)
    and every stance: Spot {
      if is_allowed(quarry, Order { job: order.job, stance }) {
        is_as_near(order.stance, stance, pointed)
      }
    }
}

// Why a job can't be done from anywhere.
spec fn reason_against(quarry: Quarry, job: Job) -> Refusal {
  if quarry.is_won() { return :already_won }
  if is_held_in(quarry.terrain, job) { return :buried }
  if any stance: Spot { is_in_reach(quarry, job, stance) } { :underfoot } else { :out_of_reach }
}

pub fn job_at(quarry: Quarry, spot: Spot) -> Job? {
  claim every job: Job { (result == job) == is_pointed_at(quarry.terrain, job, spot) }

  rubble = quarry.terrain.rubble
  if rubble.covers(spot) { return :clear(rubble.heap_at(spot.x).0) }
  if quarry.terrain.wall.cell(spot) is :waste(seam) { :cut(seam) } else { none }
}

// The footholds from which she can work on these spots.
pub fn stances(footholds: [Spot], spots: [Spot]) -> List<Spot> {
  claim every stance: Spot {
    result.has(stance)
      == (footholds.has(stance)
        and (any spot in spots { stance.touches(spot) })
        and not spots.has(Spot { x: stance.x, y: stance.y - 1 }))
  }

  footholds.filter(foothold => {
    spots.any(spot => foothold.touches(spot)) and not spots.any(spot => foothold.is_on_top_of(spot))
  })
}

// She works from the stance that's nearest the pointer, which is how the player chooses the side
// that she's left on.
pub fn nearest(stances: [Spot], pointed: Spot) -> Spot? {
  claim (result is none) == stances.is_empty()
  claim if result is some(stance) {
    stances.has(stance) and every other in stances { is_as_near(stance, other, pointed) }
  }

  stances.min_by(it => ((it.x - pointed.x).pow(2) + (it.y - pointed.y).pow(2), it.y, it.x))
}

pub fn aim(quarry: Quarry, pointed: Spot) -> Aim {
  // Pointing never offers an order that the rules would refuse.
  claim if result is :ready(order) { is_allowed(quarry, order) }
  claim if result is :ready(order) { is_offered(quarry, pointed, order) }

  // It refuses only a job that she can't do from anywhere, and gives the true reason.
  claim if result is :refused(job, reason) {
    is_pointed_at(quarry.terrain, job, pointed)
      and (every stance: Spot { not is_allowed(quarry, Order { job, stance }) })
      and reason == reason_against(quarry, job)
  }

  // No waste or rubble is ever passed over.
  claim (result == :nothing)
    == not (quarry.terrain.rubble.covers(pointed) or quarry.terrain.wall.cell(pointed) is :waste(_))

  job = job_at(quarry, pointed) else return :nothing
  if quarry.is_won() { return :refused(job, :already_won) }
  if quarry.is_buried(job) { return :refused(job, :buried) }

  footholds = quarry.footholds()
  spots = quarry.spots_for(job)
  usable = stances(footholds, spots)
  prove every stance: Spot {
    usable.has(stance) == is_allowed(quarry, Order { job, stance })
  }

  if nearest(usable, pointed) is some(stance) { return :ready(Order { job, stance }) }

  can_touch = footholds.any(foothold => spots.any(spot => foothold.touches(spot)))
  :refused(job, if can_touch { :underfoot } else { :out_of_reach })
}

// What comes of an order that this file has offered.
pub fn outcome(take quarry: Quarry, order: Order) -> (Quarry, Report) {
  claim is_allowed(old quarry, order) and is_move(old quarry, order, result.1, result.0)

  report = quarry.carry_out(order) catch _ { panic("an order that was offered was refused") }
  (quarry, report)
}

// An order, and a spot to point at that gives it.
pub data Choice { order: Order, pointed: Spot }

// Every order that the player can give now, once each.
pub fn choices(quarry: Quarry) -> List<Choice> {
  claim if quarry.is_won() { result.is_empty() }
  claim every choice in result { is_offered(quarry, choice.pointed, choice.order) }
  claim every pointed: Spot, order: Order {
    if is_offered(quarry, pointed, order) { lists(result, order) }
  }

  if quarry.is_won() { return [] }
  footholds = quarry.footholds()
  jobs = quarry.jobs()
  proof offers_only_jobs(quarry, jobs)
  var found = List<Choice>()
  for done, job in jobs {
    invariant every choice in found { is_offered(quarry, choice.pointed, choice.order) }
    invariant every pointed: Spot, order: Order {
      if jobs[..done].has(order.job) and is_offered(quarry, pointed, order) { lists(found, order) }
    }

    found.append(choices_for(quarry, footholds, job))
  }

  found
}

spec fn lists(choices: [Choice], order: Order) -> Bool {
  any choice in choices { choice.order == order }
}

proof fn offers_only_jobs(quarry: Quarry, jobs: [Job]) {
  require every job: Job { jobs.has(job) == is_job(quarry.terrain, job) }
  claim every pointed: Spot, order: Order {
    if is_offered(quarry, pointed, order) { jobs.has(order.job) }
  }
}

// The choices for one job. The footholds are passed in, so that they're found only once.
fn choices_for(quarry: Quarry, footholds: [Spot], job: Job) -> List<Choice> {
  proved require not quarry.is_won()
  proved require every spot: Spot {
    footholds.has(spot) == can_walk(quarry.terrain, quarry.mason, spot)
  }

  proved require is_job(quarry.terrain, job)
  claim every choice in result { is_offered(quarry, choice.pointed, choice.order) }
  claim every pointed: Spot, order: Order {
    if order.job == job and is_offered(quarry, pointed, order) { lists(result, order) }
  }

  if quarry.is_buried(job) { return [] }
  spots = quarry.spots_for(job)
  usable = stances(footholds, spots)
  prove every stance: Spot {
    usable.has(stance) == is_allowed(quarry, Order { job, stance })
  }

  prove every spot: Spot { spots.has(spot) == is_pointed_at(quarry.terrain, job, spot) }
  var found = List<Choice>()
  for done, pointed in spots {
    invariant every choice in found { is_offered(quarry, choice.pointed, choice.order) }
    invariant every spot: Spot, order: Order {
      if spots[..done].has(spot) and order.job == job and is_offered(quarry, spot, order) {
        lists(found, order)
      }
    }

    order = Order { job, stance: nearest(usable, pointed) else break }
    proof offers_only_nearest(quarry, usable, pointed, order)
    if not found.any(choice => choice.order == order) { found.push(Choice { order, pointed }) }
  }

  found
}

// No two stances tie, so a spot gives one order for its job.
proof fn offers_only_nearest(quarry: Quarry, usable: [Spot], pointed: Spot, order: Order) {
  require is_pointed_at(quarry.terrain, order.job, pointed)
  require every stance: Spot {
    usable.has(stance) == is_allowed(quarry, Order { job: order.job, stance })
  }

  require usable.has(order.stance)
    and every other in usable { is_as_near(order.stance, other, pointed) }
  claim is_offered(quarry, pointed, order)
  claim every other: Order {
    if other.job == order.job and is_offered(quarry, pointed, other) { other == order }
  }
}

// The jobs that she can do now.
pub fn open_jobs(quarry: Quarry) -> List<Job> {
  claim every job in result {
    any pointed: Spot, order: Order { order.job == job and is_offered(quarry, pointed, order) }
  }

  claim every pointed: Spot, order: Order {
    if is_offered(quarry, pointed, order) { result.has(order.job) }
  }

  offered = choices(quarry)
  jobs = quarry.jobs()
  proof offers_only_jobs(quarry, jobs)
  jobs.filter(job => offered.any(choice => choice.order.job == job))
}
