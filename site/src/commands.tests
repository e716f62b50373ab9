import test_tabs { css, role, wait }
import ./player { arrive }

with test_tabs

test "Z undoes, Y redoes and R starts over" {
  me = arrive()
  me.press_arrows([("right", 1), ("down", 1)])
  me.tab.press("enter")
  wait(5s)
  for (key, moves) in [("z", "0"), ("y", "1"), ("r", "0")] {
    me.tab.press(key)
    expect me.score()[0] == moves
  }
}

test "the help opens and closes, and the game's keys rest while it's open" {
  me = arrive()
  me.play([(5, 7)])
  me.tab.click("How to play")
  expect me.tab.is_visible(role(:dialog))
  expect me.tab.texts(css(".help li"))[2]
    .contains("can’t slip between blocks that meet at a corner")
  expect me.tab.texts(css(".help li"))[4].contains("Click a buried seam, and she carts its heap")
  me.tab.press("r")
  me.tab.press("escape")
  expect not me.tab.is_visible(role(:dialog)) and me.score()[0] == "1"
}
