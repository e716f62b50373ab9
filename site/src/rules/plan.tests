import random
import ./desert
import ./helpers { played }
import ./maps
import ./model { Model }
import ./plots { Plot }
import ./sites { sites }

fn spot(x: Int, y: Int) -> Spot { Spot { x, y } }

fn after(map: Str, clicks: List<(Int, Int)>) -> Quarry {
  played(maps.read_quarry(map), clicks.map(((x, y)) => spot(x, y)))
}

test "the block that's clicked chooses the side that she carts from, and where she cuts" {
  tomb = after(sites[1].map, [(5, 8), (12, 5)])
  (pointed, carts_from, cuts_from) =
    each((spot(9, 3), spot(4, 1), spot(9, 1)), (spot(10, 3), spot(15, 1), spot(9, 1)))

  :dig_out(clearing, cut) = for_click(tomb, pointed) else panic("she can't dig it out")
  expect clearing.order == Order { job: :clear(5), stance: carts_from }
  expect cut == Order { job: :cut('e'), stance: cuts_from }
}

test "of two stones that are as near, she takes the lower, and then the left" {
  // This heap has a stone at (4, 1), and its peak at (3, 2).
  peaked = after("..@a...\n..#a...\n..#a...\n...a...\n..bbb..\n..b.b..\n~~~~~~~", [(3, 6)])
  expect stone_to_cart(peaked, :cut('b'), spot(4, 2)) == spot(4, 1)

  // This one has peaks at (1, 2) and (3, 2).
  forked = after("@a.a~\n~aaa~\n~.b.~\n~...~\n~.b.~\n~~~~~", [(1, 5)])
  expect stone_to_cart(forked, :cut('b'), spot(2, 3)) == spot(1, 2)
}

test "a stone in front of a buried seam is only a heap to cart" {
  tomb = after(sites[1].map, [(5, 8), (12, 5)])
  expect tomb.is_buried(:cut('e')) and tomb.terrain.wall.cell(spot(8, 2)) == :waste('e')
  expect for_click(tomb, spot(8, 2)) == :plain(:ready(Order { job: :clear(5), stance: spot(4, 1) }))
}

test "a seam that two heaps bury can't be dug out" {
  map = "a@a\nb~b\nb~b\n~~~"
  expect for_click(after(map, [(0, 3)]), spot(0, 2)) == :blocked(:cut('b'), :several_heaps)
  expect for_click(after(map, [(0, 3)]), spot(2, 2)) == :blocked(:cut('b'), :several_heaps)
}

test "a heap that lies against none of the seam is left alone, however near it is" {
  quarry = after("a.@a\n..~b\nb.~.\n~~~~", [(0, 3)])
  expect quarry.terrain.rubble.heaps() == [0, 3]
  expect stone_to_cart(quarry, :cut('b'), spot(3, 2)) == spot(0, 1)
}

test "she does neither job unless she can do both" {
  easy_215 = desert.site_at(Plot { grade: :easy, number: 215 }).map
  (quarry, pointed, snag) = each(
    (after(sites[1].map, [(12, 5)]), spot(5, 1), Snag.no_clearing(:out_of_reach)),
    (after("cb#\na#@\nca~\n.c~", [(1, 1)]), spot(0, 1), Snag.no_clearing(:underfoot)),
    (after(sites[0].map, [(5, 7)]), spot(12, 6), Snag.no_cut(:out_of_reach)),
    (after(easy_215, [(14, 9), (9, 7)]), spot(7, 3), Snag.no_cut(:underfoot)),
  )

  :blocked(_, found) = for_click(quarry, pointed) else panic("nothing stops her")
  expect found == snag
}

test "through any game in the desert, each buried block gives the model's plan" (
  plot: Plot,
  seed: u32,
) {
  set_time_limit(120s)
  map = desert.site_at(plot).map
  var quarry = maps.read_quarry(map), model = Model(map), dice = random.new(seed)
  loop {
    for seam in model.seams().filter(it => model.is_buried(it)) {
      for block in quarry.terrain.wall.blocks(seam) {
        expect for_click(quarry, block) == model.plan(block.x, block.y)
      }
    }

    offers = model.offers()
    if offers.is_empty() { break }
    order = offers[dice.below(offers.size)]
    _ = quarry.carry_out(order)
    model = model.after(order)
  }
}
