import random
import test_tabs { css, wait }
import ./player { Player, arrive, arrive_at_buried_tomb, cliff, has_mason, tap }
import ./rules/aim
import ./rules/helpers { played }
import ./rules/plan
import ./rules/sites { sites }
import ./words

with test_tabs

test "a finger's first tap shows a job, and its second does it" {
  me = arrive()
  tap(me, 5, 7)
  expect me.status().starts_with("Cut this seam: 15 blocks") and me.score()[0] == "0"
  expect me.status().ends_with(" Tap again to do it.")
  tap(me, 12, 7)
  expect me.status().starts_with("Cut this seam: 18 blocks") and me.score()[0] == "0"
  tap(me, 12, 7)
  expect me.score()[0] == "1" and me.ledger()[1] == "18"
}

test "after a tap, a job that the mouse points at doesn't ask for another" {
  me = arrive()
  tap(me, 5, 7)
  me.point(12, 7)
  expect me.status() == "Cut this seam: 18 blocks will fall, and bury 1 seam."
}

test "among fingers, mouse and keys, only a tap on a job asks for another, which does it" {
  set_time_limit(120s)
  var dice = random.new(each(1, 2))
  me = arrive()
  me.tab.set_reduced_motion(true)
  var second_taps = 0
  for _ in 0..30 {
    (x, y, device) = (4 + dice.below(10), 2 + dice.below(7), dice.below(3))
    match device {
      0 => tap(me, x, y)
      1 => me.point(x, y)
      else => me.tab.press_in(cliff, ["right", "down"][dice.below(2)])
    }

    asks = me.status().ends_with("Tap again to do it.")
    expect asks == (device == 0 and me.status().starts_with("Cut this seam"))
    if asks {
      tap(me, x, y)
      expect me.score()[0] == "1"
      second_taps += 1
    }

    me.tab.press("r")
  }

  expect second_taps > 0
}

const offer_to_cut = "Cut this seam: 17 blocks will fall, and bury 1 seam."
const offer_to_dig = "Cart away 19 stones, then cut this seam: 11 blocks will fall."

fn scroll(me: Player, distance: F64) {
  me.tab.scroll_by(css("canvas"), 0.0, distance)
  wait(1s)
}

test "after a scroll, the preview is of the job that's now under the mouse" {
  me = arrive_at_buried_tomb()
  me.tab.resize(700, 600)
  me.point(12, 4)
  expect me.status() == offer_to_cut
  scroll(me, 40.0)
  expect me.status() == offer_to_dig
  me.click_in_place()
  expect me.score()[0] == "4" and me.ledger()[0] == "34"
}

test "on a fine screen, a click at a block's very edge does the job that's previewed" {
  me = arrive_at_buried_tomb()
  me.tab.resize(1280, 813, pixel_ratio: 2.0)
  box = me.tab.bounding_box(css("canvas"))
  (left, top) = me.pixel(12.5, 4.0)
  me.tab.point_at(css("canvas"), left, top + 0.01)
  expect (box.y + top).floor() < box.y + top and me.status() == offer_to_dig
  me.click_in_place()
  expect me.score()[0] == "4" and me.ledger()[0] == "34"
}

// The spot that's at this place in the window, where the picture is now.
fn spot_at(me: Player, x: F64, y: F64) -> Spot {
  box = me.tab.bounding_box(css("canvas"))
  block = box.width / F64(me.columns())
  Spot {
    x: ((x - box.x) / block).floor().to_int_clamped(),
    y: ((box.y + box.height - y) / block).floor().to_int_clamped(),
  }
}

test "wherever the mouse is and however the picture moves, a click does the job that's under it" {
  set_time_limit(240s)
  var dice = random.new(each(1, 2))
  now = played(sites[1].quarry(), [Spot { x: 5, y: 8 }, Spot { x: 12, y: 5 }])
  me = arrive_at_buried_tomb()
  me.tab.set_reduced_motion(true)
  var changes = 0, clicks = 0
  for _ in 0..20 {
    me.tab.resize(700, 600, pixel_ratio: 2.0)
    scroll(me, -1000.0)

    // Most of these are a hair from a block's edge.
    (column, level) = (F64(4 + dice.below(10)), F64(1 + dice.below(7)))
    shares = [0.005, 0.5, 0.995]
    (left, top) = me.pixel(column + shares[dice.below(3)], level + shares[dice.below(3)])
    box = me.tab.bounding_box(css("canvas"))
    me.tab.point_at(css("canvas"), left, top)
    first_offer = me.status()
    match dice.below(4) {
      0 => {}
      1 => me.tab.resize(620 + dice.below(110), 600, pixel_ratio: 2.0)
      else => scroll(me, F64(10 + dice.below(120)))
    }

    wait(1s)
    planned = plan.for_click(now, spot_at(me, box.x + left, box.y + top))
    expect me.status() == words.status(now, planned, none)
    if me.status() != first_offer { changes += 1 }
    if planned.orders().is_empty() { continue }

    me.click_in_place()
    clicks += 1
    var next = now
    for order in planned.orders() { next = aim.outcome(next, order).0 }
    expect me.score()[0] == "{next.moves}" and has_mason(me, next.mason.x, next.mason.y)
    expect me.ledger()[0] == "{next.terrain.wall.count_waste()}"
    for _ in planned.orders() { me.tab.press("z") }
  }

  expect changes > 0 and clicks > 0
}

test "the preview goes when the picture scrolls from under the mouse" {
  me = arrive_at_buried_tomb()
  me.tab.resize(700, 600)
  me.point(12, 4)
  scroll(me, 250.0)
  expect me.status().starts_with("From here she can") and me.tab.count(css("canvas.ready")) == 0
}

test "scrolling moves neither the arrows' square, a finger's first tap nor a hint's ring" {
  set_time_limit(120s)
  me = arrive_at_buried_tomb()
  me.tab.resize(700, 600)
  me.point(12, 4)
  match each(0..3) {
    0 => for _ in 0..3 { me.tab.press("down") }
    1 => tap(me, 5, 1)
    else => me.tab.press("h")
  }

  wait(2s)
  look = List.filled_by(40, i => (F64(4 + i % 10) + 0.86, F64(1 + i / 10 * 2) + 0.5))
  (sentence, picture) = (me.status(), look.map(((x, y)) => me.color(x, y)))
  expect sentence != offer_to_cut and not sentence.starts_with("From here she can")

  // The second of these takes the picture from under the mouse.
  for distance in [40.0, 250.0, -290.0] {
    scroll(me, distance)
    expect me.status() == sentence and look.map(((x, y)) => me.color(x, y)) == picture
  }
}

test "after a hint, Enter works at the ring and a click where the mouse is, even after a scroll" {
  me = arrive_at_buried_tomb()
  me.tab.resize(700, 600)
  me.point(12, 4)
  me.tab.press("h")
  wait(2s)
  scroll(me, 40.0)
  is_by_key = each(true, false)
  if is_by_key { me.tab.press("enter") } else { me.click_in_place() }
  expect (me.score()[0], me.ledger()[0]) == if is_by_key { ("3", "45") } else { ("4", "34") }
}
