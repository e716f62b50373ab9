// The picture, its sentence and Undo fit a phone, either way up.
import random
import test_tabs { css, wait }
import ./player { Player, arrive, tap }

with test_tabs

test "on a phone it fits, is repainted, and clicks still land" {
  me = arrive()
  me.tab.resize(360, 740, pixel_ratio: 3.0)
  wait(1s)
  expect not me.tab.overflows_horizontally(css("html"))
  expect me.color(9.0, 11.8).b > 180
  me.play([(5, 7)])
  expect me.ledger()[1] == "15"
}

fn is_in_view(me: Player, target: Str, width: Int, height: Int) -> Bool {
  box = me.tab.bounding_box(target)
  0.0 <= box.x <= F64(width) - box.width and 0.0 <= box.y <= F64(height) - box.height
}

test "a small phone on its side shows the foot of the cliff" {
  me = arrive()
  me.tab.resize(667, 375)
  wait(1s)
  expect is_in_view(me, css("canvas"), 667, 375)
}

fn expect_to_fit_phones(me: Player) {
  var dice = random.new(1)
  drawn = List.filled_by(10, _ => (320 + dice.below(111), 568 + dice.below(365)))
  for (short, long) in drawn + [(320, 568), (320, 932), (430, 568), (430, 932)] {
    for (width, height) in [(short, long), (long, short)] {
      me.tab.resize(width, height)
      wait(1s)
      expect me.status().ends_with("Tap again to do it.")
      for target in [css("canvas"), css(".stage [role=status]"), "Undo", "How to play"] {
        expect is_in_view(me, target, width, height)
      }

      // The picture isn't just shrunk until it fits.
      expect me.tab.bounding_box(css("canvas")).width >= 260.0
    }
  }
}

test "any phone, either way up, has the picture, its sentence and Undo in view" {
  set_time_limit(120s)
  me = arrive()

  // This brings up one of the longest sentences about one job.
  tap(me, 5, 7)
  expect_to_fit_phones(me)
}

test "they're in view with the longest offer to dig out a seam, too" {
  set_time_limit(120s)
  me = arrive(address: "/?site=easy-663")
  me.tab.set_reduced_motion(true)
  for (x, y) in [(9, 8), (9, 8), (11, 6)] { tap(me, x, y) }
  expect me.status()
    == "Cart away 22 stones, then cut this seam: 26 blocks will fall, and bury 2 seams. "
      + "She’d be stuck there. Tap again to do it."
  expect me.tab.attribute(css(".stage"), "data-longest") == me.status()
  expect_to_fit_phones(me)
}
