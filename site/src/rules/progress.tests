test "a site's record is its shortest win, and no other site's" {
  var progress = Progress {}
  for (site, moves) in [("Shrine", 7), ("Tomb", 9), ("Shrine", 6), ("Shrine", 8)] {
    progress.record_win(site, moves)
  }

  expect progress.fewest_moves.size == 2
  expect progress.fewest_moves.get("Shrine") == 6 and progress.fewest_moves.get("Tomb") == 9
}
