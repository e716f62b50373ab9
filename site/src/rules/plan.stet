// What one click does. That's what pointing gives, except on a buried seam, which she digs out in
// two moves: she carts its heap away, and then she cuts it.
import ./aim { Aim, Choice, is_as_near, is_pointed_at }
import ./quarry { Job, Order, Quarry, Refusal, is_allowed, is_held_in, is_work }
import ./spot { Spot }
import ./terrain { Terrain }

// Why a buried seam can't be dug out.
pub type Snag = several_heaps | no_clearing(Refusal) | no_cut(Refusal)

pub type Plan = plain(Aim) | dig_out(clearing: Choice, cut: Order) | blocked(Job, Snag)

// The orders that it gives, in turn.
pub fn Plan.orders(self) -> List<Order> {
  match self {
    :plain(:ready(order)) => [order]
    :dig_out(clearing, cut) => [clearing.order, cut]
    :plain(_) | :blocked(_, _) => []
  }
}

// Whether all the rubble that lies against a seam is in the heap that this column is in.
spec fn is_only_heap(terrain: Terrain, seam: Job, column: Int) -> Bool {
  every block: Spot {
    if is_work(terrain, seam, block) and terrain.rubble.covers(block) {
      is_work(terrain, :clear(column), block)
    }
  }
}

// Whether a stone is in the one heap that buries a seam, and no other stone of it is nearer.
spec fn is_stone_to_cart(terrain: Terrain, seam: Job, pointed: Spot, stone: Spot) -> Bool {
  terrain.rubble.covers(stone) and is_only_heap(terrain, seam, stone.x) and every other: Spot {
    if is_work(terrain, :clear(stone.x), other) { is_as_near(stone, other, pointed) }
  }
}

spec fn is_buried_at(terrain: Terrain, seam: Job, pointed: Spot) -> Bool {
  is_pointed_at(terrain, seam, pointed) and is_held_in(terrain, seam)
}

// What pointing at a spot gives once an order has been carried out.
spec fn aim_after(quarry: Quarry, order: Order, pointed: Spot) -> Aim {
  aim.aim(aim.outcome(quarry, order).0, pointed)
}

pub fn for_click(quarry: Quarry, pointed: Spot) -> Plan {
  spec terrain = quarry.terrain

  // On anything but a buried seam, a click does just what pointing gives.
  claim (result is :plain(_)) == not any seam: Job { is_buried_at(terrain, seam, pointed) }
  claim if result is :plain(aimed) { aimed == aim.aim(quarry, pointed) }

  // Digging out is a click on the heap's nearest stone, and then one on the same block again.
  claim if result is :dig_out(clearing, cut) {
    is_buried_at(terrain, cut.job, pointed)
      and is_stone_to_cart(terrain, cut.job, pointed, clearing.pointed)
      and aim.aim(quarry, clearing.pointed) == :ready(clearing.order)
      and aim_after(quarry, clearing.order, pointed) == :ready(cut)
  }

  // No heap is carted for a cut that the rules then refuse.
  claim if result is :dig_out(clearing, cut) {
    clearing.order.job is :clear(_)
      and is_allowed(quarry, clearing.order)
      and is_allowed(aim.outcome(quarry, clearing.order).0, cut)
  }

  // Otherwise the snag is the true one.
  claim if result is :blocked(seam, snag) {
    is_buried_at(terrain, seam, pointed) and match snag {
      :several_heaps => every column: Int { not is_only_heap(terrain, seam, column) }
      :no_clearing(reason) => any stone: Spot, heap: Job {
        is_stone_to_cart(terrain, seam, pointed, stone)
          and aim.aim(quarry, stone) == :refused(heap, reason)
      }
      :no_cut(reason) => any stone: Spot, clearing: Order {
        is_stone_to_cart(terrain, seam, pointed, stone)
          and aim.aim(quarry, stone) == :ready(clearing)
          and aim_after(quarry, clearing, pointed) == :refused(seam, reason)
      }
    }
  }

  // Once the heap has gone, only her reach can stop her.
  claim if result is :blocked(_, :no_clearing(reason) | :no_cut(reason)) {
    reason is :out_of_reach | :underfoot
  }

  // That's so for any other job too, until the site is won.
  claim if result is :plain(:refused(_, reason)) and not quarry.is_won() {
    reason is :out_of_reach | :underfoot
  }

  aimed = aim.aim(quarry, pointed)
  :refused(job, :buried) = aimed else return :plain(aimed)
  stone = stone_to_cart(quarry, job, pointed) else return :blocked(job, :several_heaps)
  clearing = order_at(quarry, stone) catch reason { return :blocked(job, :no_clearing(reason)) }
  (cleared, _) = aim.outcome(quarry, clearing)

  // The seam is still there, and nothing lies against it now.
  prove is_pointed_at(cleared.terrain, job, pointed) and not is_held_in(cleared.terrain, job)
  prove not cleared.is_won()
  cut = order_at(cleared, pointed) catch reason { return :blocked(job, :no_cut(reason)) }
  :dig_out(Choice { order: clearing, pointed: stone }, cut)
}

// The nearest stone of the heap that buries a seam. It's none if more than one heap does.
fn stone_to_cart(quarry: Quarry, job: Job, pointed: Spot) -> Spot? {
  proved require is_held_in(quarry.terrain, job)
  claim match result {
    some(stone) => is_stone_to_cart(quarry.terrain, job, pointed, stone)
    none => every column: Int { not is_only_heap(quarry.terrain, job, column) }
  }

  rubble = quarry.terrain.rubble
  covered = quarry.spots_for(job).filter(block => rubble.covers(block))
  stones = rubble.heap_spots(covered[0].x)
  if covered.all(block => stones.has(block)) { aim.nearest(stones, pointed) } else { none }
}

// The order for the waste or rubble at a spot. It fails with the reason if she can't work there.
fn order_at(quarry: Quarry, spot: Spot) -> Order {
  match aim.aim(quarry, spot) {
    :ready(order) => order
    :refused(_, reason) => fail reason
    :nothing => panic("there's no waste or rubble at that spot")
  }
}
