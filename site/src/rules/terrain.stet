// The wall and the rubble together: where the mason can stand, and where she can walk.
import ./rubble { Rubble, comes_to_rest }
import ./spot { Spot }
import ./wall { Seam, Wall }

pub data Terrain { wall: Wall, rubble: Rubble }

// Whether the floor's ground or its rubble takes up a spot.
spec fn is_filled(rubble: Rubble, spot: Spot) -> Bool {
  rubble.covers(spot) or (rubble.piles.get(spot.x) is some(pile) and spot.y < pile.ground)
}

// She can stand on the floor or a heap, or on top of any rock that the rubble hasn't covered.
pub fn Terrain.is_footing(self, spot: Spot) -> Bool {
  spec below = Spot { x: spot.x, y: spot.y - 1 }
  spec is_on_the_floor = is_filled(@rubble, below)
  spec is_on_a_ledge =
    @wall.cell(below) is :rock | :waste(_) and @wall.cell(spot) is :open | :carving
  claim result
    == (0 <= spot.x < @rubble.piles.size
      and not is_filled(@rubble, spot)
      and (is_on_the_floor or is_on_a_ledge))

  pile = @rubble.piles.get(spot.x) else return false
  if spot.y <= pile.top() { return spot.y == pile.top() }
  @wall.cell(spot.moved(0, -1)).is_solid() and not @wall.cell(spot).is_solid()
}

// A ledge is part of the wall, unlike the floor and the heaps, which lie in front of it.
fn Terrain.is_ledge(self, spot: Spot) -> Bool {
  claim result == (@is_footing(spot) and not is_filled(@rubble, Spot { x: spot.x, y: spot.y - 1 }))

  @is_footing(spot) and spot.y > @rubble.piles[spot.x].top()
}

// She can't climb from ledge to ledge, up or down, if the lower one has a block just above it.
fn Terrain.is_barred(self, from: Spot, to: Spot) -> Bool {
  spec lower = if from.y < to.y { from } else { to }
  claim result
    == (from.y != to.y
      and @is_ledge(from)
      and @is_ledge(to)
      and @wall.cell(Spot { x: lower.x, y: lower.y + 1 }) is :rock | :waste(_))

  if from.y == to.y { return false }
  overhead = if from.y < to.y { from.moved(0, 1) } else { to.moved(0, 1) }
  @wall.cell(overhead).is_solid() and @is_ledge(from) and @is_ledge(to)
}

// A step ends on a footing, is no more than one level up or down, and isn't barred.
spec fn is_step(terrain: Terrain, from: Spot, to: Spot) -> Bool {
  terrain.is_footing(to) and from.touches(to) and not terrain.is_barred(from, to)
}

pub spec fn is_walk(terrain: Terrain, from: Spot, path: [Spot], to: Spot) -> Bool {
  path.size > 0
    and path[0] == from
    and path[path.size - 1] == to
    and every i in 1..path.size { is_step(terrain, path[i - 1], path[i]) }
}

// Whether any walk at all leads from one spot to the other, however it's found.
pub spec fn can_walk(terrain: Terrain, from: Spot, to: Spot) -> Bool {
  any path: List<Spot> { is_walk(terrain, from, path, to) }
}

// No walk along the wall passes between two blocks that meet at a corner.
pub proof fn never_slips_through(terrain: Terrain, from: Spot, path: [Spot], to: Spot, step: Int) {
  require is_walk(terrain, from, path, to) and 1 <= step < path.size
  require terrain.is_ledge(path[step - 1]) and terrain.is_ledge(path[step])
  claim terrain.wall.cell(Spot { x: path[step - 1].x, y: path[step].y }) is :open | :carving
    or terrain.wall.cell(Spot { x: path[step].x, y: path[step - 1].y }) is :open | :carving
}

// She can take back any step, which the search for a hint relies on.
pub proof fn steps_go_both_ways(terrain: Terrain, from: Spot, to: Spot) {
  require terrain.is_footing(from) and is_step(terrain, from, to)
  claim is_step(terrain, to, from)
}

fn Terrain.steps_from(self, from: Spot) -> List<Spot> {
  claim every to: Spot { result.has(to) == is_step(self, from, to) }

  from.surroundings().filter(to => @is_footing(to) and not @is_barred(from, to))
}

// Each spot that she can reach, with a walk that takes her there.
pub type Routes = Map<Spot, List<Spot>>

pub fn Terrain.routes(self, start: Spot) -> Routes {
  claim every end, path in result { is_walk(self, start, path, end) }
  claim every end: Spot { result.has(end) == can_walk(self, start, end) }

  // A map keeps its keys in order, so it's also the queue of this breadth-first search.
  var routes = Routes()
  routes[start] = [start]
  var done = 0
  while done < routes.size {
    invariant every i in 0..done {
      every next in @steps_from(routes.key_at(i)) { routes.has(next) }
    }

    from = routes.key_at(done)
    path = routes.value_at(done)
    steps = @steps_from(from)
    spec before = routes
    for tried, next in steps {
      invariant every step in steps[..tried] { routes.has(step) }
      invariant every end, _ in before { routes.has(end) }
      invariant routes.size >= before.size
      invariant every i in 0..before.size { routes.key_at(i) == before.key_at(i) }

      if not routes.has(next) { routes[next] = path + [next] }
    }

    done += 1
  }

  proof is_complete(self, routes, start)
  routes
}

spec fn has_no_way_out(terrain: Terrain, routes: Routes) -> Bool {
  every end, _ in routes {
    every next: Spot {
      if is_step(terrain, end, next) { routes.has(next) }
    }
  }
}

// If no step leads out of the spots that were found, then no walk does.
proof fn is_complete(terrain: Terrain, routes: Routes, start: Spot) {
  require routes.has(start) and has_no_way_out(terrain, routes)
  claim every end: Spot {
    if can_walk(terrain, start, end) { routes.has(end) }
  }

  prove every path: List<Spot>, end: Spot {
    if is_walk(terrain, start, path, end) {
      every step in 0..path.size { routes.has(path[step]) }
    }
  } by {
    stays_within(terrain, routes, path, path.size)
  }
}

proof fn stays_within(terrain: Terrain, routes: Routes, path: [Spot], steps: Int) {
  require 0 < steps <= path.size and is_walk(terrain, path[0], path, path[path.size - 1])
  require routes.has(path[0]) and has_no_way_out(terrain, routes)
  claim every step in 0..steps { routes.has(path[step]) }

  if steps > 1 { stays_within(terrain, routes, path, steps - 1) }
}

// A block that has been freed, and where it came to rest as rubble.
pub data Fall { from: Spot, to: Spot }

// The tops of the floor, once these blocks have landed on it.
spec fn tops_after(rubble: Rubble, falls: [Fall]) -> [Int] {
  range_list(0, rubble.piles.size)
    .map(x => { rubble.piles[x].top() + falls.count(fall => fall.to.x == x) })
}

// Each block drops down its own column, onto the floor as the blocks before it left it, and settles
// by the slope rule. Nothing else on the floor moves.
pub spec fn is_pour(before: Rubble, falls: [Fall], after: Rubble) -> Bool {
  (every i, fall in falls {
    comes_to_rest(tops_after(before, falls[..i]), fall.from.x, fall.to)
  })
    and after.tops() == tops_after(before, falls)
    and every x, pile in before.piles { after.piles[x].ground == pile.ground }
}

// Frees a whole seam, lowest block first, and pours it on the floor.
pub fn Terrain.cut(edit self, seam: Seam) -> List<Fall> {
  claim every spot: Spot {
    @wall.cell(spot)
      == if old @wall.cell(spot) == :waste(seam) { :carving } else { old @wall.cell(spot) }
  }

  claim result.map(fall => fall.from) == old @wall.blocks(seam)
  claim is_pour(old @rubble, result, @rubble)
  claim @wall.waste() == old @wall.waste() - result.size
  claim @rubble.units() == old @rubble.units() + result.size
  claim @rubble.piles.size == old @rubble.piles.size
  claim every x, pile in old @rubble.piles { @rubble.piles[x].top() >= pile.top() }

  var falls = List<Fall>()
  blocks = @wall.blocks(seam)
  for done, block in blocks {
    // Each fall is one block out of the wall.
    invariant @wall.waste() == old @wall.waste() - falls.size

    // It's also one unit on the floor.
    invariant @rubble.units() == old @rubble.units() + falls.size
    invariant every spot: Spot {
      @wall.cell(spot) == if blocks[..done].has(spot) { :carving } else { old @wall.cell(spot) }
    }

    @wall.free(block)
    falls.push(Fall { from: block, to: @rubble.pour(block.x) })
  }

  falls
}
