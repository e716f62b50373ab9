// The sentence under the picture, as the page shows it. words.tests checks its every wording.
import test_tabs
import ./player { arrive }

with test_tabs

test "a click that can't be obeyed says why, and costs no move" {
  me = arrive()
  me.play([(9, 2)])
  expect me.status() == "She can’t reach this seam. She climbs only one level at a step."
  me.play([(2, 5), (9, 10)])
  expect me.score()[0] == "0"

  me.play([(5, 7), (12, 6)])
  expect me.status()
    == "Rubble lies against this seam. After carting that heap, she couldn’t reach the seam."
  expect me.score()[0] == "1"
}

test "a job that would leave her stuck says so beforehand" {
  me = arrive()
  me.play([(5, 7), (5, 1), (5, 2), (9, 3)])
  me.point(4, 1)
  expect me.status() == "Cart away this heap of 27 stones. She’d be stuck there."
}
