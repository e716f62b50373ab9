import test_tabs { TestColor, css, wait }
import ./player { Player, arrive }

with test_tabs

fn has_foothold(me: Player, x: Int, y: Int) -> Bool {
  me.color(F64(x) + 0.5, F64(y) - 0.04) == TestColor { r: 127, g: 233, b: 220, a: 255 }
}

fn tap(me: Player, x: Int, y: Int) {
  (left, top) = me.pixel(F64(x) + 0.5, F64(y) + 0.5)
  me.tab.finger_down(css("canvas"), left, top)
  me.tab.finger_up()
  wait(1s)
}

test "dots mark where she can walk" {
  me = arrive()
  expect has_foothold(me, 0, 9) and has_foothold(me, 8, 8) and has_foothold(me, 17, 9)
  expect not has_foothold(me, 3, 1)
}

test "pointing at a seam shows its heap and her footholds afterward, and changes nothing" {
  me = arrive()
  bare = me.color(7.7, 3.3)
  me.point(5, 7)
  expect me.status() == "Cut this seam: 15 blocks will fall, and bury 2 seams."
  expect me.color(7.7, 3.3).g > bare.g + 20
  expect has_foothold(me, 7, 4) and has_foothold(me, 3, 1) and not has_foothold(me, 8, 8)

  me.tab.hover(css("h1"))
  expect me.color(7.7, 3.3) == bare and me.score()[0] == "0"
}

test "a finger's first tap shows a job, and its second does it" {
  me = arrive()
  tap(me, 5, 7)
  expect me.status().starts_with("Cut this seam: 15 blocks") and me.score()[0] == "0"
  expect me.status().ends_with(" Tap again to do it.")
  tap(me, 12, 7)
  expect me.status().starts_with("Cut this seam: 18 blocks") and me.score()[0] == "0"
  tap(me, 12, 7)
  expect me.score()[0] == "1" and me.ledger()[1] == "18"
}

test "a touch that's interrupted does nothing" {
  me = arrive()
  tap(me, 5, 7)
  (left, top) = me.pixel(5.5, 7.5)
  me.tab.finger_down(css("canvas"), left, top)
  me.tab.cancel_touch()
  expect me.score()[0] == "0"
}

test "on a phone it fits, is repainted, and clicks still land" {
  me = arrive()
  me.tab.resize(360, 740, pixel_ratio: 3.0)
  wait(1s)
  expect not me.tab.overflows_horizontally(css("html"))
  expect me.color(9.0, 11.8).b > 180
  me.play([(5, 7)])
  expect me.ledger()[1] == "15"
}

test "a move is played out before the picture settles" {
  me = arrive()
  bare = me.color(8.5, 1.5)
  me.click(5, 7)
  expect me.color(8.5, 1.5) == bare and not has_foothold(me, 3, 1)
  wait(5s)
  expect me.color(8.5, 1.5).g > 170 and has_foothold(me, 3, 1)
}

test "a click during a move only skips to its end" {
  me = arrive()
  me.click(5, 7)
  me.click(5, 1)
  expect me.score()[0] == "1" and me.color(8.5, 1.5).g > 170
}

test "Undo during a move stops it" {
  me = arrive()
  bare = me.color(8.5, 1.5)
  me.click(5, 7)
  wait(1s)
  me.tab.click("Undo")
  expect me.color(8.5, 1.5) == bare and has_foothold(me, 8, 8)
  wait(1s)
  expect me.color(8.5, 1.5) == bare and me.score()[0] == "0"
}

test "with reduced motion a move is instant, and a double click is still one move" {
  me = arrive()
  me.tab.set_reduced_motion(true)
  me.click(5, 7)
  expect me.color(8.5, 1.5).g > 170

  // This seam's rubble lands under the pointer, where a second click would cart it away.
  me.play([(5, 1), (5, 2)])
  me.point(9, 3)
  me.tab.double_click(css("canvas"))
  expect me.score()[0] == "4" and me.ledger()[1] == "27"
}
