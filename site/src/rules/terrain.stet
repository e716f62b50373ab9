// The wall and the rubble together: where the mason can stand, and where she can walk.
import ./rubble { Rubble, comes_to_rest }
import ./spot { Spot }
import ./wall { Seam, Wall }

pub data Terrain { wall: Wall, rubble: Rubble }

// She can stand on the floor or a heap, or on top of any rock that the rubble hasn't covered.
pub fn Terrain.is_footing(self, spot: Spot) -> Bool {
  pile = @rubble.piles.get(spot.x) else return false
  if spot.y <= pile.top() { return spot.y == pile.top() }
  @wall.cell(spot.moved(0, -1)).is_solid() and not @wall.cell(spot).is_solid()
}

// A walk has a footing at every step, and no step is more than one level up or down.
pub spec fn is_walk(terrain: Terrain, from: Spot, path: [Spot], to: Spot) -> Bool {
  path.size > 0
    and path[0] == from
    and path[path.size - 1] == to
    and every i in 1..path.size { terrain.is_footing(path[i]) and path[i - 1].touches(path[i]) }
}

fn Terrain.steps_from(self, from: Spot) -> List<Spot> {
  claim every to: Spot { result.has(to) == (from.touches(to) and @is_footing(to)) }

  from.surroundings().filter(to => @is_footing(to))
}

// Each spot that she can reach, with a walk that takes her there.
pub type Routes = Map<Spot, List<Spot>>

pub fn Terrain.routes(self, start: Spot) -> Routes {
  claim every end, path in result { is_walk(self, start, path, end) }

  // No spot that she could step to is left out.
  claim result.has(start)
  claim every end, _ in result {
    every next in @steps_from(end) { result.has(next) }
  }

  // A map keeps its keys in order, so it's also the queue of this breadth-first search.
  var routes = Routes()
  routes[start] = [start]
  var done = 0
  while done < routes.size {
    invariant every i in 0..done {
      every next in @steps_from(routes.key_at(i)) { routes.has(next) }
    }

    from = routes.key_at(done)
    path = routes.value_at(done)
    steps = @steps_from(from)
    spec before = routes
    for tried, next in steps {
      invariant every step in steps[..tried] { routes.has(step) }
      invariant every end, _ in before { routes.has(end) }
      invariant routes.size >= before.size
      invariant every i in 0..before.size { routes.key_at(i) == before.key_at(i) }

      if not routes.has(next) { routes[next] = path + [next] }
    }

    done += 1
  }

  routes
}

// A block that has been freed, and where it came to rest as rubble.
pub data Fall { from: Spot, to: Spot }

// The tops of the floor, once these blocks have landed on it.
spec fn tops_after(rubble: Rubble, falls: [Fall]) -> [Int] {
  range_list(0, rubble.piles.size)
    .map(x => { rubble.piles[x].top() + falls.count(fall => fall.to.x == x) })
}

// Each block drops down its own column, onto the floor as the blocks before it left it, and settles
// by the slope rule. Nothing else on the floor moves.
pub spec fn is_pour(before: Rubble, falls: [Fall], after: Rubble) -> Bool {
  (every i, fall in falls {
    comes_to_rest(tops_after(before, falls[..i]), fall.from.x, fall.to)
  })
    and after.tops() == tops_after(before, falls)
    and every x, pile in before.piles { after.piles[x].ground == pile.ground }
}

// Frees a whole seam, lowest block first, and pours it on the floor.
pub fn Terrain.cut(edit self, seam: Seam) -> List<Fall> {
  claim every spot: Spot {
    @wall.cell(spot)
      == if old @wall.cell(spot) == :waste(seam) { :carving } else { old @wall.cell(spot) }
  }

  claim result.map(fall => fall.from) == old @wall.blocks(seam)
  claim is_pour(old @rubble, result, @rubble)
  claim @wall.waste() == old @wall.waste() - result.size
  claim @rubble.units() == old @rubble.units() + result.size
  claim @rubble.piles.size == old @rubble.piles.size
  claim every x, pile in old @rubble.piles { @rubble.piles[x].top() >= pile.top() }

  var falls = List<Fall>()
  blocks = @wall.blocks(seam)
  for done, block in blocks {
    // Each fall is one block out of the wall.
    invariant @wall.waste() == old @wall.waste() - falls.size

    // It's also one unit on the floor.
    invariant @rubble.units() == old @rubble.units() + falls.size
    invariant every spot: Spot {
      @wall.cell(spot) == if blocks[..done].has(spot) { :carving } else { old @wall.cell(spot) }
    }

    @wall.free(block)
    falls.push(Fall { from: block, to: @rubble.pour(block.x) })
  }

  falls
}
