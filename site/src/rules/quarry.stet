// A site that's being worked. `carry_out` is the only way to change one, so its claims and the
// type's cover every game. The brief's promises are claimed here:
//
// - Every block that's cut becomes exactly one unit of rubble, by the first claim on `Quarry`.
// - Each unit settles by the same slope rule, by `is_floor_after`, which is part of `is_move`.
// - She cuts only a seam that she can reach, at one level a step, by a claim on `carry_out`.
import ./rubble { Rubble, is_clearing }
import ./spot { Spot }
import ./terrain { Fall, Terrain, can_walk, is_pour, is_walk }
import ./wall { Cell, Seam }

// The mason's camel waits in this column, and the day ends when she gets there.
pub const camp_column = 1

pub type Job = cut(Seam) | clear(column: Int)

// A job, and where the mason is to stand while she does it.
pub data Order { job: Job, stance: Spot }

pub type Refusal = already_won | buried | out_of_reach | underfoot

// What happened in a move: the walk to the stance, and then the blocks that fell.
pub data Report { path: List<Spot>, falls: List<Fall> }

pub type Quarry {
  pub readonly terrain: Terrain,
  pub readonly mason: Spot,
  pub readonly blocks_at_start: Int,
  pub readonly carted: Int = 0,
  pub readonly moves: Int = 0,
}
  // Every block is still in the wall, or is one unit of rubble, here or carted away.
  claim @terrain.wall.waste() + @terrain.rubble.units() + @carted == @blocks_at_start
  // The mason is never left in the air, or under the rubble.
  claim @terrain.is_footing(@mason)
  // The canyon is wide enough to have a camp.
  claim camp_column < @terrain.rubble.piles.size
  // Nothing spoils a win, and nothing changes a site without costing a move.
  claim every method {
    identical(self, old self) or (not old @is_won() and @moves == old @moves + 1)
  }

pub fn Quarry.new(take terrain: Terrain, mason: Spot) -> Quarry {
  require terrain.is_footing(mason) and camp_column < terrain.rubble.piles.size
  proved require terrain.rubble.units() == 0
  claim identical(result.terrain, old terrain) and result.mason == mason
  claim result.moves == 0 and result.carted == 0

  blocks_at_start = terrain.wall.count_waste()
  Quarry { terrain, mason, blocks_at_start }
}

// Every spot that the mason can walk to.
pub fn Quarry.footholds(self) -> List<Spot> {
  claim every spot: Spot { result.has(spot) == can_walk(@terrain, @mason, spot) }

  @terrain.routes(@mason).keys()
}

// There's a job for each seam and each heap, whether or not she can do it.
pub spec fn is_job(terrain: Terrain, job: Job) -> Bool {
  match job {
    :cut(seam) => any spot: Spot { terrain.wall.cell(spot) == :waste(seam) }
    :clear(column) => terrain.rubble.starts_heap(column)
  }
}

pub fn Quarry.jobs(self) -> List<Job> {
  claim every job: Job { result.has(job) == is_job(@terrain, job) }

  @terrain.wall.seams().map(seam => Job.cut(seam))
    + @terrain.rubble.heaps().map(column => Job.clear(column))
}

// Whether a spot holds one of the blocks, or the units of rubble, that a job takes away.
pub spec fn is_work(terrain: Terrain, job: Job, spot: Spot) -> Bool {
  match job {
    :cut(seam) => terrain.wall.cell(spot) == :waste(seam)
    :clear(column) => terrain.rubble.covers(spot) and terrain.rubble.is_in_heap(column, spot.x)
  }
}

// These three are what an order depends on. They call none of the code that decides on one.
pub spec fn is_held_in(terrain: Terrain, job: Job) -> Bool {
  job is :cut(_) and any spot: Spot { is_work(terrain, job, spot) and terrain.rubble.covers(spot) }
}

pub spec fn is_in_reach(quarry: Quarry, job: Job, stance: Spot) -> Bool {
  can_walk(quarry.terrain, quarry.mason, stance)
    and any spot: Spot { is_work(quarry.terrain, job, spot) and stance.touches(spot) }
}

pub spec fn is_underfoot(terrain: Terrain, job: Job, stance: Spot) -> Bool {
  any spot: Spot {
    is_work(terrain, job, spot) and spot.x == stance.x and spot.y == stance.y - 1
  }
}

pub fn Quarry.spots_for(self, job: Job) -> List<Spot> {
  claim every spot: Spot { result.has(spot) == is_work(@terrain, job, spot) }

  match job {
    :cut(seam) => @terrain.wall.blocks(seam)
    :clear(column) => @terrain.rubble.heap_spots(column)
  }
}

// A seam comes away whole or not at all, so rubble against any one block holds all of it in.
pub fn Quarry.is_buried(self, job: Job) -> Bool {
  claim result == is_held_in(@terrain, job)

  job is :cut(seam) and @terrain.wall.blocks(seam).any(block => @terrain.rubble.covers(block))
}

pub spec fn is_allowed(quarry: Quarry, order: Order) -> Bool {
  not quarry.is_won()
    and not is_held_in(quarry.terrain, order.job)
    and is_in_reach(quarry, order.job, order.stance)
    and not is_underfoot(quarry.terrain, order.job, order.stance)
}

spec fn left_by(job: Job, cell: Cell) -> Cell {
  if cell is :waste(seam) and job == :cut(seam) { :carving } else { cell }
}

// A cut pours all of its seam, lowest block first. A clearing takes all of its heap, and no other.
spec fn is_floor_after(before: Terrain, job: Job, falls: [Fall], after: Rubble) -> Bool {
  match job {
    :cut(seam) => falls.map(fall => fall.from) == before.wall.blocks(seam)
      and is_pour(before.rubble, falls, after)
    :clear(column) => falls.is_empty() and is_clearing(before.rubble, column, after)
  }
}

// She stays where she worked, unless rubble lands there. Then she's on top of it.
spec fn is_mason_after(stance: Spot, floor: Rubble, mason: Spot) -> Bool {
  if floor.covers(stance) {
    mason.x == stance.x
      and floor.covers(Spot { ..mason, y: mason.y - 1 })
      and not floor.covers(mason)
  } else {
    mason == stance
  }
}

// All that an order does. What's been carted away follows from the count of blocks.
pub spec fn is_move(before: Quarry, order: Order, report: Report, after: Quarry) -> Bool {
  is_walk(before.terrain, before.mason, report.path, order.stance)
    and (every spot: Spot {
      after.terrain.wall.cell(spot) == left_by(order.job, before.terrain.wall.cell(spot))
    })
    and is_floor_after(before.terrain, order.job, report.falls, after.terrain.rubble)
    and is_mason_after(order.stance, after.terrain.rubble, after.mason)
    and after.moves == before.moves + 1
    and after.blocks_at_start == before.blocks_at_start
}

pub fn Quarry.carry_out(edit self, order: Order) -> Report {
  // These two say all that it does.
  claim succeeds == is_allowed(old self, order)
  claim if succeeds { is_move(old self, order, result, self) } else { identical(self, old self) }

  // The rest are what a player relies on most. They're worded without `is_allowed` and `is_move`,
  // so that a slip in one of those can't lose them.
  spec before = old @terrain

  // As the brief promises, she cuts only a seam that she can reach, and that isn't buried.
  claim if succeeds and order.job is :cut(seam) {
    can_walk(before, old @mason, order.stance)
      and (any block in before.wall.blocks(seam) { order.stance.touches(block) })
      and every block in before.wall.blocks(seam) { not before.rubble.covers(block) }
  }

  // Her work never makes her fall.
  claim if succeeds { @mason.x == order.stance.x and @mason.y >= order.stance.y }

  // A cut carts nothing away, so each block that it frees is one unit of rubble on the floor.
  claim if order.job is :cut(_) { @carted == old @carted }

  // No move is spent for nothing.
  claim if succeeds and order.job is :cut(_) { @terrain.wall.waste() < before.wall.waste() }
  claim if succeeds and order.job is :clear(_) { @carted > old @carted }

  if @is_won() { fail Refusal.already_won }

  Order { job, stance } = order
  spots = @spots_for(job)
  routes = @terrain.routes(@mason)
  if @is_buried(job) { fail Refusal.buried }
  path = routes.get(stance) else fail Refusal.out_of_reach
  if not spots.any(spot => stance.touches(spot)) { fail Refusal.out_of_reach }
  if spots.any(spot => stance.is_on_top_of(spot)) { fail Refusal.underfoot }

  var falls = List<Fall>()
  match job {
    :cut(seam) => falls = @terrain.cut(seam)
    :clear(column) => @carted += @terrain.rubble.clear(column)
  }

  // She steps up onto each unit that lands at her feet.
  @mason = Spot { x: stance.x, y: max(stance.y, @terrain.rubble.piles[stance.x].top()) }
  @moves += 1
  Report { path, falls }
}

// How many blocks of the carving have neither waste nor rubble in front of them.
pub fn Quarry.exposed(self) -> Int {
  @terrain.wall.spots_of(:carving).count(spot => not @terrain.rubble.covers(spot))
}

// Nothing hides the carving: no waste is left in the wall, and no rubble lies in front of it.
spec fn is_bare(terrain: Terrain) -> Bool {
  every spot: Spot {
    match terrain.wall.cell(spot) {
      :waste(_) => false
      :carving => not terrain.rubble.covers(spot)
      :open | :rock => true
    }
  }
}

pub fn Quarry.is_exposed(self) -> Bool {
  claim result == is_bare(@terrain)

  @terrain.wall.count_waste() == 0
    and not @terrain.wall.spots_of(:carving).any(spot => @terrain.rubble.covers(spot))
}

pub fn Quarry.camp(self) -> Spot {
  // It's the lowest footing in the camel's column, wherever the mason may be.
  claim result.x == camp_column and @terrain.is_footing(result)
  claim every y: Int {
    y >= result.y or not @terrain.is_footing(Spot { x: camp_column, y })
  }

  Spot { x: camp_column, y: @terrain.rubble.piles[camp_column].top() }
}

pub fn Quarry.way_down(self) -> List<Spot>? {
  claim if result is some(path) { is_walk(@terrain, @mason, path, @camp()) }
  claim (result is not none) == can_walk(@terrain, @mason, @camp())

  @terrain.routes(@mason).get(@camp())
}

pub fn Quarry.is_won(self) -> Bool {
  claim result == (is_bare(@terrain) and can_walk(@terrain, @mason, @camp()))

  @is_exposed() and @way_down() is not none
}
