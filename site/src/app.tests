// The first site has four seams: 15 blocks at the top, 18 on the right, 6 on the left and 9 at the
// bottom.
import test_tabs { css, wait }
import ./player { arrive, shrine_at_par }

with test_tabs

test "a cut turns a seam into rubble, and a clearing carts it away" {
  me = arrive()
  expect me.score() == ["0", "5", "0%"] and me.ledger() == ["48", "0", "0", "none"]
  me.play([(5, 7)])
  expect me.score() == ["1", "5", "31%"] and me.ledger() == ["33", "15", "0", "open"]
  expect me.status() == "From here she can cut 1 seam or cart away 1 heap."

  me.point(5, 1)
  expect me.status() == "Cart away this heap of 15 stones."
  me.play([(5, 1)])
  expect me.score() == ["2", "5", "31%"] and me.ledger() == ["33", "0", "15", "open"]
}

test "a click that can't be obeyed says why, and costs no move" {
  me = arrive()
  me.play([(9, 2)])
  expect me.status() == "She can’t reach this seam. She climbs only one level at a step."
  me.play([(2, 5), (9, 10)])
  expect me.score()[0] == "0"

  me.play([(5, 7), (12, 6)])
  expect me.status()
    == "Rubble lies against this seam. After carting that heap, she couldn’t reach the seam."
  expect me.score()[0] == "1"
}

test "moves can be undone and redone, and so can starting over" {
  me = arrive()
  expect ["Undo", "Redo", "Start over"].all(button => me.tab.is_disabled(button))
  me.play([(5, 7), (5, 1)])
  me.tab.click("Undo")
  expect me.score()[0] == "1" and me.ledger() == ["33", "15", "0", "open"]
  me.tab.click("Redo")
  me.tab.click("Start over")
  expect me.score()[0] == "0" and me.ledger() == ["48", "0", "0", "none"]
  me.tab.click("Undo")
  expect me.score()[0] == "2" and me.ledger() == ["33", "0", "15", "open"]
}

test "nothing that's done at random breaks the page" {
  set_time_limit(120s)
  me = arrive()
  me.tab.run_random_steps(60)
  expect me.tab.title() == "Carve From the Top"
}
