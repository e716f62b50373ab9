test "a map is read with its bottom line as level 0" {
  quarry = read_quarry("#@a\n~#b\n~~.")
  expect quarry.terrain.wall.rows
    == [[:rock, :rock, :open], [:rock, :rock, :waste('b')], [:rock, :open, :waste('a')]]
  expect quarry.terrain.rubble.piles.map(pile => pile.top()) == [2, 1, 0]
  expect quarry.mason == Spot { x: 1, y: 2 } and quarry.blocks_at_start == 2
}
