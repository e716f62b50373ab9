import test_tabs { css, wait }
import ./player { arrive, has_foothold }

with test_tabs

test "a move is played out before the picture settles" {
  me = arrive()
  bare = me.color(8.5, 1.5)
  me.click(5, 7)
  expect me.color(8.5, 1.5) == bare and not has_foothold(me, 3, 1)
  wait(5s)
  expect me.color(8.5, 1.5).g > 170 and has_foothold(me, 3, 1)
}

test "a click during a move only skips to its end" {
  me = arrive()
  me.click(5, 7)
  me.click(5, 1)
  expect me.score()[0] == "1" and me.color(8.5, 1.5).g > 170
}

test "Undo during a move stops it" {
  me = arrive()
  bare = me.color(8.5, 1.5)
  me.click(5, 7)
  wait(1s)
  me.tab.click("Undo")
  expect me.color(8.5, 1.5) == bare and has_foothold(me, 8, 8)
  wait(1s)
  expect me.color(8.5, 1.5) == bare and me.score()[0] == "0"
}

test "with reduced motion a move is instant, and a double click is still one move" {
  me = arrive()
  me.tab.set_reduced_motion(true)
  me.click(5, 7)
  expect me.color(8.5, 1.5).g > 170

  // This seam's rubble lands under the pointer, where a second click would cart it away.
  me.play([(5, 1), (5, 2)])
  me.point(9, 3)
  me.tab.double_click(css("canvas"))
  expect me.score()[0] == "4" and me.ledger()[1] == "27"
}
