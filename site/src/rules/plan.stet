// What one click does. That's what pointing gives, except on a buried seam, which she digs out in
// two moves: she carts its heap away, and then she cuts it.
import ./aim { Aim, Choice }
import ./quarry { Job, Order, Quarry, Refusal }
import ./spot { Spot }

// Why a buried seam can't be dug out.
pub type Snag = several_heaps | no_clearing(Refusal) | no_cut(Refusal)

pub type Plan = plain(Aim) | dig_out(clearing: Choice, cut: Order) | blocked(Job, Snag)

// The orders that it gives, in turn.
pub fn Plan.orders(self) -> List<Order> {
  match self {
    :plain(:ready(order)) => [order]
    :dig_out(clearing, cut) => [clearing.order, cut]
    :plain(_) | :blocked(_, _) => []
  }
}

pub fn for_click(quarry: Quarry, pointed: Spot) -> Plan {
  aimed = aim.aim(quarry, pointed)
  :refused(job, :buried) = aimed else return :plain(aimed)
  stone = stone_to_cart(quarry, job, pointed) else return :blocked(job, :several_heaps)
  clearing = order_at(quarry, stone) catch reason { return :blocked(job, :no_clearing(reason)) }
  (cleared, _) = aim.outcome(quarry, clearing)
  cut = order_at(cleared, pointed) catch reason { return :blocked(job, :no_cut(reason)) }
  :dig_out(Choice { order: clearing, pointed: stone }, cut)
}

// The nearest stone of the heap that buries a seam. It's none if more than one heap does.
fn stone_to_cart(quarry: Quarry, job: Job, pointed: Spot) -> Spot? {
  rubble = quarry.terrain.rubble
  covered = quarry.spots_for(job).filter(block => rubble.covers(block))
  stones = rubble.heap_spots(covered[0].x)
  if covered.all(block => stones.has(block)) { aim.nearest(stones, pointed) } else { none }
}

// The order for the waste or rubble at a spot. It fails with the reason if she can't work there.
fn order_at(quarry: Quarry, spot: Spot) -> Order {
  match aim.aim(quarry, spot) {
    :ready(order) => order
    :refused(_, reason) => fail reason
    :nothing => panic("there's no waste or rubble at that spot")
  }
}
