import random
import test_tabs { TestColor, css, wait }
import ./player { Player, arrive, cliff, tap }
import ./rules/helpers { solve }
import ./rules/sites { sites }

with test_tabs

const white = TestColor { r: 255, g: 255, b: 255, a: 255 }

fn has_ring(me: Player, spot: Spot) -> Bool {
  me.color(F64(spot.x) + 0.86, F64(spot.y) + 0.5) == white
}

fn ask_for_hint(me: Player) {
  me.tab.click("Hint")
  wait(2s)
}

test "a hint rings the next move, and goes once a move is made" {
  me = arrive()
  ask_for_hint(me)
  expect me.status() == "Work at the ring. The best finish from here is 5 moves in all."
  expect me.color(6.86, 3.5) == white and me.score()[0] == "0"

  me.play([(5, 7), (5, 1)])
  expect me.color(6.86, 3.5) != white and me.status().starts_with("From here she can")
}

test "one tap on a hint's ring makes its move" {
  me = arrive()
  ask_for_hint(me)
  tap(me, 6, 3)
  expect me.figures() == ["1", "30", "18", "0"]
}

test "the hint's ring stays on its seam when the arrows point at the sky" {
  me = arrive()
  me.tab.focus(cliff)
  me.tab.press("h")
  wait(2s)
  for _ in 0..6 { me.tab.press("up") }
  expect me.status().starts_with("Work at the ring.")
  expect me.color(6.86, 3.5) == white and me.color(6.86, 9.5) != white

  // The cursor has a square of its own.
  expect me.color(7.0, 9.5) == white and me.color(7.0, 3.5) != white
}

test "however the player looks around after a hint, only the hinted spot is ringed" {
  set_time_limit(120s)
  var dice = random.new(each(1, 2))
  :finish([best, ..]) = solve(sites[0].quarry()) else panic("the site can't be finished")
  me = arrive()
  ask_for_hint(me)
  me.tab.focus(cliff)
  var pointing = best
  for _ in 0..25 {
    if dice.below(5) == 0 {
      me.point(dice.below(18), dice.below(12))
      pointing = best
    } else {
      arrows = [("left", -1, 0), ("right", 1, 0), ("up", 0, 1), ("down", 0, -1)]
      (key, right, up) = arrows[dice.below(4)]
      me.tab.press(key)
      pointing = Spot { x: (pointing.x + right).clamp(0, 17), y: (pointing.y + up).clamp(0, 11) }
    }

    expect has_ring(me, best) and has_ring(me, pointing) == (pointing == best)
  }
}

test "a hint says when a site can't be finished" {
  set_time_limit(120s)
  me = arrive()

  // This leaves the seam on the left hanging, with no rubble to climb to it.
  me.play([(5, 7), (5, 1), (5, 2), (9, 3), (4, 1)])
  expect me.status() == "There’s nothing left that she can work on. Undo, or start over."

  me.tab.click("Start over")
  me.play([(6, 3), (7, 5), (4, 1)])
  expect me.status() == "From here she can cut 1 seam."
  ask_for_hint(me)
  expect me.status() == "This can’t be finished from here. Undo 1 move, and ask again."
  me.tab.click("Undo")
  ask_for_hint(me)
  expect me.status() == "Work at the ring. The best finish from here is 5 moves in all."
}

test "at a dead end, even with no job left, a hint gives the fewest moves to undo" {
  me = arrive()
  me.play([(6, 3), (7, 5), (5, 2), (5, 2)])
  ask_for_hint(me)
  expect me.status() == "This can’t be finished from here. Undo 2 moves, and ask again."
  me.play([(4, 1)])
  expect me.status() == "There’s nothing left that she can work on. Undo, or start over."
  ask_for_hint(me)
  expect me.status() == "This can’t be finished from here. Undo 3 moves, and ask again."
  for _ in 0..3 { me.tab.click("Undo") }
  ask_for_hint(me)
  expect me.status() == "Work at the ring. The best finish from here is 5 moves in all."
}

test "a hint goes back only to where the site can be won, even if par is out of reach there" {
  set_time_limit(120s)
  me = arrive()
  me.tab.click("The Merchant’s Tomb, 0 stars")
  me.play([(5, 8), (12, 5), (5, 1), (5, 1), (8, 4), (8, 1), (8, 1)])
  ask_for_hint(me)
  expect me.status() == "This can’t be finished from here. Undo 3 moves, and ask again."
  for _ in 0..3 { me.tab.click("Undo") }
  ask_for_hint(me)
  expect me.status() == "Work at the ring. The best finish from here is 9 moves in all."
}

test "if Undo has forgotten every position that can be won, a hint says to start over" {
  me = arrive()
  me.play([(6, 3), (7, 5), (5, 2), (5, 2)])
  key = "game/The Wayside Shrine"
  game = me.tab.stored(:local, key) else panic("the game wasn't kept")
  me.tab.store(:local, key, game.replace(`"earliest":0`, `"earliest":3`))
  me.tab.reload()
  ask_for_hint(me)
  expect me.status() == "This can’t be finished, and Undo can’t go back far enough. Start over."
}

test "a hint that's still being sought is dropped on leaving its site" {
  me = arrive()
  me.tab.click("The Monastery, 0 stars")
  me.tab.click("Hint")
  expect me.tab.attribute("Hint", "aria-busy") == "true"
  me.tab.click("The Wayside Shrine, 0 stars")
  wait(2s)
  expect me.status() == "Choose one of the sunlit seams, and she’ll cut it."
}

test "following the hints finishes The Treasury at par, and Hard comes next" {
  set_time_limit(120s)
  me = arrive()
  me.tab.set_reduced_motion(true)
  me.tab.click("The Treasury, 0 stars")
  me.tab.focus(cliff)
  for _ in 0..16 {
    me.tab.press("h")
    wait(1s)
    me.tab.press("enter")
  }

  expect me.score() == ["16", "16", "100%"]
  me.tab.click("Next site")
  expect me.tab.texts(css("h2")) == ["Hard 1"]
}
