import test_tabs { css, wait }
import ./player { arrive, tap }

with test_tabs

test "a touch that's interrupted does nothing" {
  me = arrive()
  tap(me, 5, 7)
  (left, top) = me.pixel(5.5, 7.5)
  me.tab.finger_down(css("canvas"), left, top)
  me.tab.cancel_touch()
  expect me.score()[0] == "0"
}

test "the arrows point, starting from the mason, and Enter cuts" {
  me = arrive()
  me.press_arrows([("right", 1), ("down", 1)])
  expect me.status().starts_with("Cut this seam: 15 blocks")
  me.tab.press("enter")
  wait(5s)
  me.tab.press("down")
  expect me.status() == "Cut this seam: 6 blocks will fall." and me.score()[0] == "1"
}

test "the cursor stops at the picture's edge" {
  me = arrive()
  me.press_arrows([("up", 9), ("right", 1), ("down", 4)])
  expect me.status().starts_with("Cut this seam: 15 blocks")
}
