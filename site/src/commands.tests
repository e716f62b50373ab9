import test_tabs { css, role, wait }
import ./player { arrive, cliff }

with test_tabs

test "the arrows point, starting from the mason, and Enter cuts" {
  me = arrive()
  me.press_arrows([("right", 1), ("down", 1)])
  expect me.status().starts_with("Cut this seam: 15 blocks")
  me.tab.press("enter")
  wait(5s)
  me.tab.press("down")
  expect me.status() == "Cut this seam: 6 blocks will fall."

  for (key, moves) in [("z", "0"), ("y", "1"), ("r", "0")] {
    me.tab.press(key)
    expect me.score()[0] == moves
  }
}

test "the cursor stops at the picture's edge" {
  me = arrive()
  me.press_arrows([("up", 9), ("right", 1), ("down", 4)])
  expect me.status().starts_with("Cut this seam: 15 blocks")
}

test "following the hints finishes The Treasury at par, and Hard comes next" {
  set_time_limit(120s)
  me = arrive()
  me.tab.set_reduced_motion(true)
  me.tab.click("The Treasury, 0 stars")
  me.tab.focus(cliff)
  for _ in 0..16 {
    me.tab.press("h")
    wait(1s)
    me.tab.press("enter")
  }

  expect me.score() == ["16", "16", "100%"]
  me.tab.click("Next site")
  expect me.tab.texts(css("h2")) == ["Hard 1"]
}

test "the help opens and closes, and the game's keys rest while it's open" {
  me = arrive()
  me.play([(5, 7)])
  me.tab.click("How to play")
  expect me.tab.is_visible(role(:dialog))
  expect me.tab.texts(css(".help li"))[2]
    .contains("can’t slip between blocks that meet at a corner")
  expect me.tab.texts(css(".help li"))[4].contains("Click a buried seam, and she carts its heap")
  me.tab.press("r")
  me.tab.press("escape")
  expect not me.tab.is_visible(role(:dialog)) and me.score()[0] == "1"
}
