// Turns the spot that the player points at into an order. This only proposes, and
// `Quarry.carry_out` decides.
import ./quarry { Job, Order, Quarry, Refusal, Report, is_allowed, is_move }
import ./spot { Spot }

pub type Aim = nothing | ready(Order) | refused(Job, Refusal)

// Rubble lies in front of the wall, so it's what the pointer meets first. A heap is named by its
// first column.
pub fn job_at(quarry: Quarry, spot: Spot) -> Job? {
  rubble = quarry.terrain.rubble
  if rubble.covers(spot) { return :clear(rubble.heap_at(spot.x).0) }
  if quarry.terrain.wall.cell(spot) is :waste(seam) { :cut(seam) } else { none }
}

// The footholds from which she can work on these spots.
pub fn stances(footholds: [Spot], spots: [Spot]) -> List<Spot> {
  footholds.filter(foothold => {
    spots.any(spot => foothold.touches(spot)) and not spots.any(spot => foothold.is_on_top_of(spot))
  })
}

// She works from the stance that's nearest the pointer, which is how the player chooses the side
// that she's left on. A tie goes to the lower one, and then to the left.
pub fn nearest(stances: [Spot], pointed: Spot) -> Spot? {
  stances.min_by(it => ((it.x - pointed.x).pow(2) + (it.y - pointed.y).pow(2), it.y, it.x))
}

pub fn aim(quarry: Quarry, pointed: Spot) -> Aim {
  // Pointing never offers an order that the rules would refuse.
  claim if result is :ready(order) { is_allowed(quarry, order) }

  job = job_at(quarry, pointed) else return :nothing
  if quarry.is_won() { return :refused(job, :already_won) }
  if quarry.is_buried(job) { return :refused(job, :buried) }

  footholds = quarry.footholds()
  spots = quarry.spots_for(job)
  if nearest(stances(footholds, spots), pointed) is some(stance) {
    return :ready(Order { job, stance })
  }

  can_touch = footholds.any(foothold => spots.any(spot => foothold.touches(spot)))
  :refused(job, if can_touch { :underfoot } else { :out_of_reach })
}

// What comes of an order that this file has offered.
pub fn outcome(take quarry: Quarry, order: Order) -> (Quarry, Report) {
  claim is_allowed(old quarry, order) and is_move(old quarry, order, result.1, result.0)

  report = quarry.carry_out(order) catch _ { panic("an order that was offered was refused") }
  (quarry, report)
}

// An order, and a spot to point at that gives it.
pub data Choice { order: Order, pointed: Spot }

// Every order that the player can give now, once each.
pub fn choices(quarry: Quarry) -> List<Choice> {
  claim if quarry.is_won() { result.is_empty() }

  if quarry.is_won() { return [] }
  footholds = quarry.footholds()
  var found = List<Choice>()
  for job in quarry.jobs() {
    if quarry.is_buried(job) { continue }
    spots = quarry.spots_for(job)
    usable = stances(footholds, spots)
    for pointed in spots {
      order = Order { job, stance: nearest(usable, pointed) else break }
      if not found.any(choice => choice.order == order) { found.push(Choice { order, pointed }) }
    }
  }

  found
}

// The jobs that she can do now.
pub fn open_jobs(quarry: Quarry) -> List<Job> {
  offered = choices(quarry)
  quarry.jobs().filter(job => offered.any(choice => choice.order.job == job))
}
