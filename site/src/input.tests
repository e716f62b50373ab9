import test_tabs { css, role, wait }
import ./player { arrive, cliff, tap }

with test_tabs

test "a touch that's interrupted does nothing" {
  me = arrive()
  tap(me, 5, 7)
  (left, top) = me.pixel(5.5, 7.5)
  me.tab.finger_down(css("canvas"), left, top)
  me.tab.cancel_touch()
  expect me.score()[0] == "0"
}

test "the arrows point, starting from the mason, and Enter cuts" {
  me = arrive()
  me.press_arrows([("right", 1), ("down", 1)])
  expect me.status().starts_with("Cut this seam: 15 blocks")
  me.tab.press("enter")
  wait(5s)
  me.tab.press("down")
  expect me.status() == "Cut this seam: 6 blocks will fall." and me.score()[0] == "1"
}

test "Space cuts too, but Ctrl and a held Enter do nothing, and the shortcuts still work" {
  me = arrive()
  for _ in 0..9 {
    if not me.tab.is_focused(cliff) { me.tab.press("tab") }
  }

  // Enter goes down here, where there's no job, and is held until it's over a seam.
  me.tab.key_down("enter")

  // If Ctrl+Right had moved the square, Down would now take it to the top seam.
  for key in ["ctrl+right", "down"] { me.tab.press(key) }
  expect me.status() == "Choose one of the sunlit seams, and she’ll cut it."
  for key in ["up", "right", "down", "space"] { me.tab.press(key) }
  wait(5s)
  expect me.figures()[..2] == ["1", "33"]

  me.tab.press("down")
  me.tab.key_repeat("enter")
  expect me.status() == "Cut this seam: 6 blocks will fall." and me.score()[0] == "1"
  me.tab.key_up("enter")
  me.tab.press("enter")
  expect me.figures()[..2] == ["2", "27"]
  me.tab.press("?")
  expect me.tab.is_visible(role(:dialog))
}

test "the cursor stops at the picture's edge" {
  me = arrive()
  me.press_arrows([("up", 9), ("right", 1), ("down", 4)])
  expect me.status().starts_with("Cut this seam: 15 blocks")
}
