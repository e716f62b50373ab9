import test_tabs
import ./player { arrive }

test "the sound stays switched off after a reload, and the game still plays" with test_tabs {
  me = arrive()
  expect me.tab.attribute("Sound", "aria-pressed") == "true"
  me.tab.click("Sound")
  me.tab.reload()
  expect me.tab.attribute("Sound", "aria-pressed") == "false"
  me.play([(5, 7)])
  expect me.color(8.5, 1.5).g > 170
}
