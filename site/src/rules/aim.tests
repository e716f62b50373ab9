import ./maps

const bridge = """
  .@......
  ##aaaa##
  ##bbbb##
  ~~~~~~~~
  """

fn aim_at(quarry: Quarry, x: Int, y: Int) -> Aim { aim(quarry, Spot { x, y }) }

fn ready(job: Job, x: Int, y: Int) -> Aim { :ready(Order { job, stance: Spot { x, y } }) }

test "she works from the end of the seam that's pointed at" {
  quarry = maps.read_quarry(bridge)
  expect aim_at(quarry, 3, 2) == ready(:cut('a'), 1, 3)
  expect aim_at(quarry, 4, 2) == ready(:cut('a'), 6, 3)
  expect choices(quarry).map(choice => choice.order.stance.x) == [1, 6]
}

test "there's nothing to do to air, to rock that stays, or off the map" {
  quarry = maps.read_quarry(bridge)
  for (x, y) in [(3, 3), (0, 2), (3, 0), (-1, 1), (8, 1), (3, 99)] {
    expect aim_at(quarry, x, y) == :nothing
  }
}

test "a refusal gives its reason" {
  expect aim_at(maps.read_quarry(bridge), 3, 1) == :refused(:cut('b'), :out_of_reach)
  expect aim_at(maps.read_quarry("@.\naa\n##\n~~"), 1, 2) == :refused(:cut('a'), :underfoot)

  var quarry = maps.read_quarry("@..\n#ab\n#bb\n~~~")
  _ = quarry.carry_out(Order { job: :cut('a'), stance: quarry.mason })
  expect aim_at(quarry, 2, 2) == :refused(:cut('b'), :buried)
  expect aim_at(quarry, 1, 1) == ready(:clear(1), 0, 1)
}
