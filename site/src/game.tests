import test_tabs { TestColor, wait }
import ./player { Player, arrive }

with test_tabs

const white = TestColor { r: 255, g: 255, b: 255, a: 255 }

fn ask_for_hint(me: Player) {
  me.tab.click("Hint")
  wait(2s)
}

test "a hint rings the next move, and goes once a move is made" {
  me = arrive()
  ask_for_hint(me)
  expect me.status() == "Work at the ring. The best finish from here is 5 moves in all."
  expect me.color(6.86, 3.5) == white and me.score()[0] == "0"

  me.play([(5, 7), (5, 1)])
  expect me.color(6.86, 3.5) != white and me.status().starts_with("From here she can")
}

test "a hint says when a site can't be finished" {
  me = arrive()

  // This leaves the seam on the left hanging, with no rubble to climb to it.
  me.play([(5, 7), (5, 1), (5, 2), (9, 3), (4, 1)])
  expect me.status() == "There’s nothing left that she can work on. Undo, or start over."

  me.tab.click("Start over")
  me.play([(6, 3), (7, 5), (4, 1)])
  expect me.status() == "From here she can cut 1 seam."
  ask_for_hint(me)
  expect me.status() == "This can’t be finished from here. Undo a move, and ask again."
  me.tab.click("Undo")
  ask_for_hint(me)
  expect me.status() == "Work at the ring. The best finish from here is 5 moves in all."
}

test "a job that would leave her stuck says so beforehand" {
  me = arrive()
  me.play([(5, 7), (5, 1), (5, 2), (9, 3)])
  me.point(4, 1)
  expect me.status() == "Cart away this heap of 27 stones. She’d be stuck there."
}

test "a hint that's still being sought is dropped on leaving its site" {
  me = arrive()
  me.tab.click("The Monastery, 0 stars")
  me.tab.click("Hint")
  expect me.tab.attribute("Hint", "aria-busy") == "true"
  me.tab.click("The Wayside Shrine, 0 stars")
  wait(2s)
  expect me.status() == "Choose one of the sunlit seams, and she’ll cut it."
}
