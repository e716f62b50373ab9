// A slow, plain model of the game, written from README.md. It works on the letters of the map, and
// calls none of the rules' code. It borrows their types only to give its answers in.
import ./aim { Aim, Choice }
import ./plan { Plan }
import ./quarry { Job, Order, Refusal }
import ./spot { Spot }

// `wall` is the map from the bottom up, with '_' for the carving. `tops` is the height of the floor
// and its rubble, and `floors` is that of the floor alone.
pub data Model {
  wall: List<List<u8>>,
  floors: List<Int>,
  tops: List<Int>,
  mason: Spot,
  carted: Int = 0,
  moves: Int = 0,
}

pub fn Model.new(map: Str) -> Model {
  wall = map.lines().reversed().map(line => concat([line]))
  floors = List.filled_by(wall[0].size, x => wall.count(row => row[x] == '~'))
  y = wall.find_where(row => row.has('@')) else panic("no mason")
  x = wall[y].find('@') else panic("no mason")
  Model { wall, floors, tops: floors, mason: Spot { x, y } }
}

fn are_close(a: Spot, b: Spot) -> Bool { (a.x - b.x).abs() < 2 and (a.y - b.y).abs() < 2 }

pub fn Model.mark(self, x: Int, y: Int) -> u8 {
  if 0 <= y < @wall.size and 0 <= x < @tops.size { @wall[y][x] } else { '.' }
}

fn Model.is_solid(self, x: Int, y: Int) -> Bool { @mark(x, y) is '~' | '#' | 'a'..='z' }

fn Model.is_rubble(self, x: Int, y: Int) -> Bool {
  0 <= x < @tops.size and @floors[x] <= y < @tops[x]
}

fn Model.holds_rubble(self, x: Int) -> Bool { 0 <= x < @tops.size and @tops[x] > @floors[x] }

// The lowest come first.
fn Model.marked(self, mark: u8) -> List<Spot> {
  var spots = List<Spot>()
  for y, row in @wall {
    for x, other in row {
      if other == mark { spots.push(Spot { x, y }) }
    }
  }

  spots
}

pub fn Model.seams(self) -> List<u8> {
  "abcdefghijklmnopqrstuvwxyz".bytes.filter(letter => @wall.any(row => row.has(letter)))
}

pub fn Model.waste(self) -> Int { @wall.sum(row => row.count(mark => mark is 'a'..='z')) }

pub fn Model.exposed(self) -> Int { @marked('_').count(spot => not @is_rubble(spot.x, spot.y)) }

// Whether a step between two footings would squeeze between blocks of the wall.
fn Model.is_squeeze(self, a: Spot, b: Spot) -> Bool {
  if a.y > b.y { return @is_squeeze(b, a) }
  a.y < b.y and a.y != @tops[a.x] and b.y != @tops[b.x] and @is_solid(a.x, a.y + 1)
}

pub fn Model.reach(self) -> List<Spot> {
  var footings = List<Spot>()
  for x, top in @tops {
    for y in top..=max(top, @wall.size) {
      if y == top or (@is_solid(x, y - 1) and not @is_solid(x, y)) { footings.push(Spot { x, y }) }
    }
  }

  var reached = List<Spot>(), waiting: List<Spot> = [@mason]
  while waiting.pop() is some(spot) {
    if reached.has(spot) { continue }
    reached.push(spot)
    waiting.append(footings.filter(next => are_close(spot, next) and not @is_squeeze(spot, next)))
  }

  reached
}

pub fn Model.has_way_down(self) -> Bool { @reach().has(Spot { x: 1, y: @tops[1] }) }

pub fn Model.is_bare(self) -> Bool { @waste() == 0 and @exposed() == @marked('_').size }

pub fn Model.is_won(self) -> Bool { @is_bare() and @has_way_down() }

pub fn Model.is_buried(self, seam: u8) -> Bool {
  @marked(seam).any(spot => @is_rubble(spot.x, spot.y))
}

pub fn Model.jobs(self) -> List<Job> {
  var jobs = @seams().map(seam => Job.cut(seam))
  for x in 0..@tops.size {
    if @holds_rubble(x) and not @holds_rubble(x - 1) { jobs.push(:clear(x)) }
  }

  jobs
}

fn Model.heap_start(self, x: Int) -> Int {
  if @holds_rubble(x) and @holds_rubble(x - 1) { @heap_start(x - 1) } else { x }
}

fn Model.work(self, job: Job) -> List<Spot> {
  match job {
    :cut(seam) => @marked(seam)
    :clear(column) => {
      var spots = List<Spot>(), x = @heap_start(column)
      while @holds_rubble(x) {
        for y in @floors[x]..@tops[x] { spots.push(Spot { x, y }) }
        x += 1
      }

      spots
    }
  }
}

// Everywhere that she may stand to do a job. It fails with the reason if there's nowhere.
pub fn Model.stances(self, job: Job) -> List<Spot> {
  work = @work(job)
  if @is_won() { fail Refusal.already_won }
  if job is :cut(seam) and @is_buried(seam) { fail Refusal.buried }
  close = @reach().filter(stance => work.any(spot => are_close(stance, spot)))
  if close.is_empty() { fail Refusal.out_of_reach }
  free = close.filter(stance => not work.has(Spot { x: stance.x, y: stance.y - 1 }))
  if free.is_empty() { fail Refusal.underfoot }
  free
}

// Every order that the rules allow, whether or not pointing can give it.
pub fn Model.orders(self) -> List<Order> {
  @jobs().flat_map(job => {
    stances = @stances(job) catch _ { return List<Order>() }
    stances.map(stance => Order { job, stance })
  })
}

pub fn Model.aim(self, x: Int, y: Int) -> Aim {
  if not (@is_rubble(x, y) or @mark(x, y) is 'a'..='z') { return :nothing }
  job = if @is_rubble(x, y) { Job.clear(@heap_start(x)) } else { Job.cut(@mark(x, y)) }
  stances = @stances(job) catch reason { return :refused(job, reason) }
  :ready(Order { job, stance: closest(stances, x, y) })
}

fn closest(stances: [Spot], x: Int, y: Int) -> Spot {
  by_level = stances.sorted_by(it => (it.y, it.x))
  by_level.sorted_by(it => (it.x - x) * (it.x - x) + (it.y - y) * (it.y - y))[0]
}

fn Model.drop(edit self, x: Int) {
  left = @tops.get(x - 1) else 999
  right = @tops.get(x + 1) else 999
  if min(left, right) < @tops[x] {
    return @drop(if left <= right { x - 1 } else { x + 1 })
  }

  @tops[x] += 1
  if @is_rubble(@mason.x, @mason.y) { @mason.y += 1 }
}

// The position after an order, which has to be one that's allowed.
pub fn Model.after(self, order: Order) -> Model {
  var next = Model { ..self, mason: order.stance, moves: @moves + 1 }
  for spot in @work(order.job) {
    if order.job is :cut(_) {
      next.wall[spot.y][spot.x] = '_'
      next.drop(spot.x)
    } else {
      next.tops[spot.x] -= 1
      next.carted += 1
    }
  }

  next
}

// What a click does, which on a buried seam is what two other clicks would do.
pub fn Model.plan(self, x: Int, y: Int) -> Plan {
  seam = @mark(x, y)
  if seam is not 'a'..='z' or @is_rubble(x, y) or not @is_buried(seam) { return :plain(@aim(x, y)) }
  heaps = @jobs().filter(job => {
    job is :clear(_) and @work(job).any(stone => @mark(stone.x, stone.y) == seam)
  })

  if heaps.size > 1 { return :blocked(:cut(seam), :several_heaps) }
  stone = closest(@work(heaps[0]), x, y)
  first = @aim(stone.x, stone.y)
  if first is :refused(_, reason) { return :blocked(:cut(seam), :no_clearing(reason)) }
  :ready(clearing) = first else panic("there's no stone there")
  second = @after(clearing).aim(x, y)
  if second is :refused(_, reason) { return :blocked(:cut(seam), :no_cut(reason)) }
  :ready(cut) = second else panic("there's no seam there")
  :dig_out(Choice { order: clearing, pointed: stone }, cut)
}

// The orders that pointing can give.
pub fn Model.offers(self) -> List<Order> {
  var offers = List<Order>()
  for job in @jobs() {
    stances = @stances(job) catch _ { continue }
    for spot in @work(job) {
      order = Order { job, stance: closest(stances, spot.x, spot.y) }
      if not offers.has(order) { offers.push(order) }
    }
  }

  offers
}

// The length of the shortest win from here, if there's one within the limit. It tries every game of
// one move, then of two, and so on. Its only shortcut is that a move cuts one seam at most.
pub fn Model.fewest_moves(self, limit: Int, options: fn(Model) -> List<Order>) -> Int? {
  var positions = Set.of([self])
  for made in 0..=limit {
    var later = Set<Model>()
    for position in positions {
      if position.is_won() { return made }
      for order in options(position) {
        next = position.after(order)
        if made + next.seams().size < limit { later.add(next) }
      }
    }

    positions = later
  }

  none
}
