import random
import test_tabs { css, wait }
import ./player {
  Player, arrive, arrive_at_buried_tomb, cliff, has_foothold, has_mason, shrine_at_par, tap,
}

import ./rules/aim
import ./rules/helpers { played }
import ./rules/plan
import ./rules/sites { sites }
import ./words

with test_tabs

test "a finger's first tap shows a job, and its second does it" {
  me = arrive()
  tap(me, 5, 7)
  expect me.status().starts_with("Cut this seam: 15 blocks") and me.score()[0] == "0"
  expect me.status().ends_with(" Tap again to do it.")
  tap(me, 12, 7)
  expect me.status().starts_with("Cut this seam: 18 blocks") and me.score()[0] == "0"
  tap(me, 12, 7)
  expect me.score()[0] == "1" and me.ledger()[1] == "18"
}

test "after a tap, a job that the mouse points at doesn't ask for another" {
  me = arrive()
  tap(me, 5, 7)
  me.point(12, 7)
  expect me.status() == "Cut this seam: 18 blocks will fall, and bury 1 seam."
}

test "among fingers, mouse and keys, only a tap on a job asks for another, which does it" {
  set_time_limit(120s)
  var dice = random.new(each(1, 2))
  me = arrive()
  me.tab.set_reduced_motion(true)
  var second_taps = 0
  for _ in 0..30 {
    (x, y, device) = (4 + dice.below(10), 2 + dice.below(7), dice.below(3))
    match device {
      0 => tap(me, x, y)
      1 => me.point(x, y)
      else => me.tab.press_in(cliff, ["right", "down"][dice.below(2)])
    }

    asks = me.status().ends_with("Tap again to do it.")
    expect asks == (device == 0 and me.status().starts_with("Cut this seam"))
    if asks {
      tap(me, x, y)
      expect me.score()[0] == "1"
      second_taps += 1
    }

    me.tab.press("r")
  }

  expect second_taps > 0
}

test "a touch that's interrupted does nothing" {
  me = arrive()
  tap(me, 5, 7)
  (left, top) = me.pixel(5.5, 7.5)
  me.tab.finger_down(css("canvas"), left, top)
  me.tab.cancel_touch()
  expect me.score()[0] == "0"
}

test "on a phone it fits, is repainted, and clicks still land" {
  me = arrive()
  me.tab.resize(360, 740, pixel_ratio: 3.0)
  wait(1s)
  expect not me.tab.overflows_horizontally(css("html"))
  expect me.color(9.0, 11.8).b > 180
  me.play([(5, 7)])
  expect me.ledger()[1] == "15"
}

fn is_in_view(me: Player, target: Str, width: Int, height: Int) -> Bool {
  box = me.tab.bounding_box(target)
  0.0 <= box.x <= F64(width) - box.width and 0.0 <= box.y <= F64(height) - box.height
}

test "a small phone on its side shows the foot of the cliff" {
  me = arrive()
  me.tab.resize(667, 375)
  wait(1s)
  expect is_in_view(me, css("canvas"), 667, 375)
}

fn expect_to_fit_phones(me: Player) {
  var dice = random.new(1)
  drawn = List.filled_by(10, _ => (320 + dice.below(111), 568 + dice.below(365)))
  for (short, long) in drawn + [(320, 568), (320, 932), (430, 568), (430, 932)] {
    for (width, height) in [(short, long), (long, short)] {
      me.tab.resize(width, height)
      wait(1s)
      expect me.status().ends_with("Tap again to do it.")
      for target in [css("canvas"), css(".stage [role=status]"), "Undo", "How to play"] {
        expect is_in_view(me, target, width, height)
      }

      // The picture isn't just shrunk until it fits.
      expect me.tab.bounding_box(css("canvas")).width >= 260.0
    }
  }
}

test "any phone, either way up, has the picture, its sentence and Undo in view" {
  set_time_limit(120s)
  me = arrive()

  // This brings up one of the longest sentences about one job.
  tap(me, 5, 7)
  expect_to_fit_phones(me)
}

test "they're in view with the longest offer to dig out a seam, too" {
  set_time_limit(120s)
  me = arrive(address: "/?site=easy-663")
  me.tab.set_reduced_motion(true)
  for (x, y) in [(9, 8), (9, 8), (11, 6)] { tap(me, x, y) }
  expect me.status()
    == "Cart away 22 stones, then cut this seam: 26 blocks will fall, and bury 2 seams. "
      + "She’d be stuck there. Tap again to do it."
  expect_to_fit_phones(me)
}

const won_sentence = "The whole carving stands clear, and she walks down to her camel."

// Nine stones are left under the temple, and (7, 1) is one of them.
fn expect_shrine_won_at_par(me: Player) {
  expect me.score()[0] == "5" and me.ledger() == ["0", "9", "39", "open"]
  expect me.tab.count(css(".result .earned")) == 3
  expect me.tab.is_visible("Finished in 5 moves. It can’t be done in fewer.")
  expect me.status() == won_sentence

  // It's night, and she's with her camel.
  expect me.color(1.0, 10.8).g < 100 and has_mason(me, 1, 1)
}

test "a click on a won site's rubble is no move, and Undo returns to a position that can be played" {
  set_time_limit(120s)
  me = arrive()
  me.play(shrine_at_par + [(7, 1)])
  expect_shrine_won_at_par(me)

  me.tab.click("Undo")
  expect me.score()[0] == "4" and me.ledger()[..3] == ["9", "0", "39"]
  me.play([(12, 2)])
  expect_shrine_won_at_par(me)

  me.tab.click("Undo")
  me.tab.click("Redo")
  me.play([(7, 1)])
  expect_shrine_won_at_par(me)
}

test "the heap that she walked down by can't be carted away after the win" {
  set_time_limit(120s)
  me = arrive()
  me.tab.click("The Long Colonnade, 0 stars")
  me.play([(12, 9), (18, 5), (9, 7), (17, 5), (5, 4), (16, 5), (14, 5), (5, 5), (15, 4)])
  me.play([(7, 2)])
  expect me.score()[0] == "9" and me.ledger() == ["0", "32", "73", "open"]
  expect me.tab.is_visible("Finished in 9 moves. It can’t be done in fewer.")
}

test "the pointer offers a heap only until the site is won" {
  me = arrive()
  me.play(shrine_at_par[..3])
  me.point(7, 1)
  expect me.tab.count(css("canvas.ready")) == 1
  me.play(shrine_at_par[3..])
  me.point(7, 1)
  expect me.tab.count(css("canvas.ready")) == 0
}

test "a tap on a won site neither offers a move nor makes one" {
  me = arrive()
  me.play(shrine_at_par)
  for _ in 0..2 {
    tap(me, 7, 1)
    expect_shrine_won_at_par(me)
  }
}

test "Enter and Space make no move on a won site" {
  me = arrive()
  me.play(shrine_at_par)
  me.press_arrows([("left", 18), ("down", 12), ("right", 7), ("up", 1)])
  for key in ["enter", "space"] {
    me.tab.press(key)
    expect_shrine_won_at_par(me)
  }
}

test "a click during the winning move skips to the result, and another does nothing" {
  me = arrive()
  me.play(shrine_at_par[..4])
  me.click(12, 2)
  expect not me.tab.is_visible(css(".result"))
  me.click(7, 1)
  expect_shrine_won_at_par(me)

  // The wait keeps the two from being a double click.
  wait(1s)
  me.play([(7, 1)])
  expect_shrine_won_at_par(me)
}

test "a win ends the work on its own site alone, and lasts through a visit to another" {
  me = arrive()
  me.play(shrine_at_par)
  me.tab.click("The Merchant’s Tomb, 0 stars")
  me.play([(5, 8)])
  expect me.score()[0] == "1"
  me.tab.click("The Wayside Shrine, 3 stars")
  me.play([(7, 1)])
  expect_shrine_won_at_par(me)
}

const offer_to_cut = "Cut this seam: 17 blocks will fall, and bury 1 seam."
const offer_to_dig = "Cart away 19 stones, then cut this seam: 11 blocks will fall."

fn scroll(me: Player, distance: F64) {
  me.tab.scroll_by(css("canvas"), 0.0, distance)
  wait(1s)
}

test "after a scroll, the preview is of the job that's now under the mouse" {
  me = arrive_at_buried_tomb()
  me.tab.resize(700, 600)
  me.point(12, 4)
  expect me.status() == offer_to_cut
  scroll(me, 40.0)
  expect me.status() == offer_to_dig
  me.click_in_place()
  expect me.score()[0] == "4" and me.ledger()[0] == "34"
}

test "on a fine screen, a click at a block's very edge does the job that's previewed" {
  me = arrive_at_buried_tomb()
  me.tab.resize(1280, 813, pixel_ratio: 2.0)
  box = me.tab.bounding_box(css("canvas"))
  (left, top) = me.pixel(12.5, 4.0)
  me.tab.point_at(css("canvas"), left, top + 0.01)
  expect (box.y + top).floor() < box.y + top and me.status() == offer_to_dig
  me.click_in_place()
  expect me.score()[0] == "4" and me.ledger()[0] == "34"
}

// The spot that's at this place in the window, where the picture is now.
fn spot_at(me: Player, x: F64, y: F64) -> Spot {
  box = me.tab.bounding_box(css("canvas"))
  block = box.width / F64(me.columns())
  Spot {
    x: ((x - box.x) / block).floor().to_int_clamped(),
    y: ((box.y + box.height - y) / block).floor().to_int_clamped(),
  }
}

test "wherever the mouse is and however the picture moves, a click does the job that's under it" {
  set_time_limit(240s)
  var dice = random.new(each(1, 2))
  now = played(sites[1].quarry(), [Spot { x: 5, y: 8 }, Spot { x: 12, y: 5 }])
  me = arrive_at_buried_tomb()
  me.tab.set_reduced_motion(true)
  var changes = 0, clicks = 0
  for _ in 0..20 {
    me.tab.resize(700, 600, pixel_ratio: 2.0)
    scroll(me, -1000.0)

    // Most of these are a hair from a block's edge.
    (column, level) = (F64(4 + dice.below(10)), F64(1 + dice.below(7)))
    shares = [0.005, 0.5, 0.995]
    (left, top) = me.pixel(column + shares[dice.below(3)], level + shares[dice.below(3)])
    box = me.tab.bounding_box(css("canvas"))
    me.tab.point_at(css("canvas"), left, top)
    first_offer = me.status()
    match dice.below(4) {
      0 => {}
      1 => me.tab.resize(620 + dice.below(110), 600, pixel_ratio: 2.0)
      else => scroll(me, F64(10 + dice.below(120)))
    }

    wait(1s)
    planned = plan.for_click(now, spot_at(me, box.x + left, box.y + top))
    expect me.status() == words.status(now, planned, none)
    if me.status() != first_offer { changes += 1 }
    if planned.orders().is_empty() { continue }

    me.click_in_place()
    clicks += 1
    var next = now
    for order in planned.orders() { next = aim.outcome(next, order).0 }
    expect me.score()[0] == "{next.moves}" and has_mason(me, next.mason.x, next.mason.y)
    expect me.ledger()[0] == "{next.terrain.wall.count_waste()}"
    for _ in planned.orders() { me.tab.press("z") }
  }

  expect changes > 0 and clicks > 0
}

test "the preview goes when the picture scrolls from under the mouse" {
  me = arrive_at_buried_tomb()
  me.tab.resize(700, 600)
  me.point(12, 4)
  scroll(me, 250.0)
  expect me.status().starts_with("From here she can") and me.tab.count(css("canvas.ready")) == 0
}

test "scrolling moves neither the arrows' square, a finger's first tap nor a hint's ring" {
  set_time_limit(120s)
  me = arrive_at_buried_tomb()
  me.tab.resize(700, 600)
  me.point(12, 4)
  match each(0..3) {
    0 => for _ in 0..3 { me.tab.press("down") }
    1 => tap(me, 5, 1)
    else => me.tab.press("h")
  }

  wait(2s)
  look = List.filled_by(40, i => (F64(4 + i % 10) + 0.86, F64(1 + i / 10 * 2) + 0.5))
  (sentence, picture) = (me.status(), look.map(((x, y)) => me.color(x, y)))
  expect sentence != offer_to_cut and not sentence.starts_with("From here she can")

  // The second of these takes the picture from under the mouse.
  for distance in [40.0, 250.0, -290.0] {
    scroll(me, distance)
    expect me.status() == sentence and look.map(((x, y)) => me.color(x, y)) == picture
  }
}

test "after a hint, Enter works at the ring and a click where the mouse is, even after a scroll" {
  me = arrive_at_buried_tomb()
  me.tab.resize(700, 600)
  me.point(12, 4)
  me.tab.press("h")
  wait(2s)
  scroll(me, 40.0)
  is_by_key = each(true, false)
  if is_by_key { me.tab.press("enter") } else { me.click_in_place() }
  expect (me.score()[0], me.ledger()[0]) == if is_by_key { ("3", "45") } else { ("4", "34") }
}
