// Digs out buried seams on the page, with one click each.
import test_tabs { TestColor, css, wait }
import ./player { Player, arrive, arrive_at_buried_tomb, has_foothold, has_mason, tap }

with test_tabs

const offer = "Cart away 19 stones, then cut this seam: 11 blocks will fall."

const before: List<Text> = ["2", "45", "19", "0"]
const cleared: List<Text> = ["3", "45", "0", "19"]
const dug_out: List<Text> = ["4", "34", "11", "19"]

test "one click on a buried seam carts its heap and cuts it, on the way to par" {
  set_time_limit(120s)
  me = arrive_at_buried_tomb()
  me.point(12, 3)
  expect me.status() == offer and me.figures() == before
  expect me.tab.count(css("canvas.ready")) == 1
  me.play([(12, 3)])
  expect me.figures() == dug_out and has_mason(me, 12, 3)

  me.play([(5, 1), (5, 3), (8, 4), (2, 1)])
  expect me.score()[0] == "8" and me.tab.count(css(".result .earned")) == 3
}

test "Undo and Redo take the two moves one at a time" {
  me = arrive_at_buried_tomb()
  me.point(9, 3)
  expect me.status()
    == "Cart away 19 stones, then cut this seam: 11 blocks will fall, and bury 1 seam."
  me.play([(9, 3)])
  expect has_mason(me, 9, 2) and me.score() == ["4", "8", "37%"]
  me.tab.click("Undo")
  expect me.figures() == cleared and has_mason(me, 4, 1)
  me.tab.click("Undo")
  expect me.figures() == before and has_mason(me, 5, 8)
  for _ in 0..2 { me.tab.click("Redo") }
  expect me.figures() == dug_out and has_mason(me, 9, 2)
}

test "the block that's clicked chooses the side that she carts from" {
  me = arrive_at_buried_tomb()
  me.play([(10, 3)])
  expect has_mason(me, 9, 2)
  me.tab.click("Undo")
  expect me.figures() == cleared and has_mason(me, 15, 1)
}

fn is_outlined(me: Player, x: F64, y: F64) -> Bool {
  // An outline is rough, so this looks a little way above and below.
  outline = TestColor { r: 255, g: 233, b: 160, a: 255 }
  List.filled_by(9, i => y + 0.03 * F64(i - 4)).any(level => me.color(x, level) == outline)
}

fn dots(me: Player) -> List<(Int, Int)> {
  spots = List.filled_by(36, i => (4 + i / 3, 1 + i % 3))

  // She, or her ghost, would hide the dots at (12, 2) and (12, 3).
  spots.filter(((x, y)) => x != 12 and has_foothold(me, x, y))
}

test "the preview outlines both jobs, and shows her ghost, the rubble and the dots after both" {
  set_time_limit(120s)
  me = arrive_at_buried_tomb()
  me.tab.hover(css("h1"))
  (stance, ground) = (me.color(12.5, 1.4), me.color(4.7, 1.2))
  expect not is_outlined(me, 7.2, 3.0) and not is_outlined(me, 12.5, 4.0)

  // The other buried seam would spill its rubble to the left of the heap.
  me.point(9, 3)
  expect me.color(4.7, 1.2).g > ground.g + 20

  me.point(12, 3)
  expect is_outlined(me, 7.2, 3.0) and is_outlined(me, 12.5, 4.0)
  expect me.color(12.5, 1.4).b > stance.b + 30 and me.color(4.7, 1.2) == ground
  foretold = dots(me)
  expect foretold.has((5, 1)) and foretold.has((9, 3))
  me.play([(12, 3)])
  me.tab.hover(css("h1"))
  expect dots(me) == foretold
}

test "she walks to the heap and carts it, and only then goes to cut the seam" {
  set_time_limit(120s)
  me = arrive_at_buried_tomb()
  me.click(12, 3)
  var seen = List<(Int, Int)>()
  for _ in 0..35 {
    wait(200ms)
    for (x, y) in [(15, 1), (12, 1), (12, 3)] {
      if has_mason(me, x, y) and seen.last() != (x, y) { seen.push((x, y)) }
    }
  }

  expect seen == [(15, 1), (12, 1), (12, 3)]
}

test "both moves are kept from the moment of the click" {
  me = arrive_at_buried_tomb()
  me.click(12, 3)
  wait(2s)
  expect has_mason(me, 15, 1)
  me.reload()
  expect me.figures() == dug_out and has_mason(me, 12, 3)
  me.tab.click("Undo")
  expect me.figures() == cleared
}

test "a click during either move skips to the end of both, and makes no other" {
  set_time_limit(120s)
  column = each(15, 12)
  me = arrive_at_buried_tomb()
  me.click(12, 3)
  wait(2s)

  // She's at the cut for only a few frames, so this looks at each one.
  for _ in 0..25 {
    if has_mason(me, column, 1) { break }
    wait(200ms)
  }

  expect has_mason(me, column, 1)
  me.click(5, 1)
  for _ in 0..2 {
    expect me.figures() == dug_out and has_mason(me, 12, 3)
    wait(1s)
  }
}

test "Undo while she's carting takes back the cut alone, which then never plays" {
  me = arrive_at_buried_tomb()
  me.click(12, 3)
  wait(2s)
  me.tab.click("Undo")
  for _ in 0..3 {
    expect me.figures() == cleared and has_mason(me, 15, 1)
    wait(1s)
  }
}

test "a finger's first tap shows both jobs, and its second does them" {
  me = arrive_at_buried_tomb()

  // No tap does what another showed, even where only the side that she carts from differs.
  for (x, y) in [(8, 2), (9, 3), (10, 3), (12, 3)] {
    tap(me, x, y)
    expect me.figures() == before
  }

  expect me.status() == "{offer} Tap again to do it."
  tap(me, 12, 3)
  expect me.figures() == dug_out
}

test "Enter digs out the seam under the square" {
  me = arrive_at_buried_tomb()
  me.press_arrows([("right", 7), ("down", 5)])
  expect me.status() == offer
  me.tab.press("enter")
  expect me.figures() == dug_out
}

test "a click on a stone in front of a seam only carts the heap away" {
  me = arrive_at_buried_tomb()
  me.play([(8, 2)])
  expect me.figures() == cleared
}

test "digging out the last seam wins a desert site, and earns its stars" {
  me = arrive(address: "/?site=easy-5")
  me.play([(14, 7), (9, 3), (13, 5), (7, 3), (13, 4)])
  expect me.figures() == ["6", "0", "10", "50"] and me.tab.is_visible(css(".result"))
  expect me.tab.is_visible("Easy, 1 site won, 3 stars")
}

test "a seam that two heaps bury says so, and a click there does nothing" {
  me = arrive(address: "/?site=easy-229")
  me.play([(9, 8), (14, 2)])
  me.point(12, 2)
  expect me.status() == "More than one heap buries this seam. Cart one away first."
  expect me.tab.count(css("canvas.ready")) == 0
  me.play([(12, 2)])
  expect me.score()[0] == "2" and me.ledger()[1] == "24"
}

test "with no job left, the sentence says so, even at a seam that two heaps bury" {
  me = arrive(address: "/?site=easy-97")
  me.play([(13, 1), (6, 6)])
  me.point(11, 1)
  expect me.status() == "There’s nothing left that she can work on. Undo, or start over."
  me.click_in_place()
  expect me.figures()[..2] == ["2", "57"]
}

test "a heap isn't carted if she could then reach the seam only by standing on it" {
  me = arrive(address: "/?site=easy-215")
  me.play([(14, 9), (9, 7)])
  me.point(7, 3)
  expect me.status()
    == "Rubble lies against this seam. "
      + "After carting that heap, she could only reach the seam by standing on it."
  me.click_in_place()
  expect me.figures() == ["2", "49", "21", "0"]
}
