// When a site is won on the page, and how that ends its work.
import test_tabs { css, wait }
import ./player { Player, arrive, has_mason, shrine_at_par, tap }

with test_tabs

test "the site is finished only once the last rubble is out of the way" {
  me = arrive()
  me.play([(5, 7), (5, 1), (5, 2), (9, 3), (5, 4)])
  expect me.status() == "Only rubble hides the carving now. Choose a heap to cart it away."
  me.play([(6, 1)])
  expect me.score() == ["6", "5", "100%"]
  expect me.status() == "The whole carving stands clear, and she walks down to her camel."
}

test "rubble that lies below the carving may stay" {
  me = arrive()
  me.play(shrine_at_par)
  expect me.score() == ["5", "5", "100%"] and me.ledger() == ["0", "9", "39", "open"]
}

const won_sentence = "The whole carving stands clear, and she walks down to her camel."

// Nine stones are left under the temple, and (7, 1) is one of them.
fn expect_shrine_won_at_par(me: Player) {
  expect me.score()[0] == "5" and me.ledger() == ["0", "9", "39", "open"]
  expect me.tab.count(css(".result .earned")) == 3
  expect me.tab.is_visible("Finished in 5 moves. It can’t be done in fewer.")
  expect me.status() == won_sentence

  // It's night, and she's with her camel.
  expect me.color(1.0, 10.8).g < 100 and has_mason(me, 1, 1)
}

test "a click on a won site's rubble is no move, and Undo returns to a position that can be played" {
  set_time_limit(120s)
  me = arrive()
  me.play(shrine_at_par + [(7, 1)])
  expect_shrine_won_at_par(me)

  me.tab.click("Undo")
  expect me.score()[0] == "4" and me.ledger()[..3] == ["9", "0", "39"]
  me.play([(12, 2)])
  expect_shrine_won_at_par(me)

  me.tab.click("Undo")
  me.tab.click("Redo")
  me.play([(7, 1)])
  expect_shrine_won_at_par(me)
}

test "the heap that she walked down by can't be carted away after the win" {
  set_time_limit(120s)
  me = arrive()
  me.tab.click("The Long Colonnade, 0 stars")
  me.play([(12, 9), (18, 5), (9, 7), (17, 5), (5, 4), (16, 5), (14, 5), (5, 5), (15, 4)])
  me.play([(7, 2)])
  expect me.score()[0] == "9" and me.ledger() == ["0", "32", "73", "open"]
  expect me.tab.is_visible("Finished in 9 moves. It can’t be done in fewer.")
}

test "the pointer offers a heap only until the site is won" {
  me = arrive()
  me.play(shrine_at_par[..3])
  me.point(7, 1)
  expect me.tab.count(css("canvas.ready")) == 1
  me.play(shrine_at_par[3..])
  me.point(7, 1)
  expect me.tab.count(css("canvas.ready")) == 0
}

test "a tap on a won site neither offers a move nor makes one" {
  me = arrive()
  me.play(shrine_at_par)
  for _ in 0..2 {
    tap(me, 7, 1)
    expect_shrine_won_at_par(me)
  }
}

test "Enter and Space make no move on a won site" {
  me = arrive()
  me.play(shrine_at_par)
  me.press_arrows([("left", 18), ("down", 12), ("right", 7), ("up", 1)])
  for key in ["enter", "space"] {
    me.tab.press(key)
    expect_shrine_won_at_par(me)
  }
}

test "a click during the winning move skips to the result, and another does nothing" {
  me = arrive()
  me.play(shrine_at_par[..4])
  me.click(12, 2)
  expect not me.tab.is_visible(css(".result"))
  me.click(7, 1)
  expect_shrine_won_at_par(me)

  // The wait keeps the two from being a double click.
  wait(1s)
  me.play([(7, 1)])
  expect_shrine_won_at_par(me)
}

test "a win ends the work on its own site alone, and lasts through a visit to another" {
  me = arrive()
  me.play(shrine_at_par)
  me.tab.click("The Merchant’s Tomb, 0 stars")
  me.play([(5, 8)])
  expect me.score()[0] == "1"
  me.tab.click("The Wayside Shrine, 3 stars")
  me.play([(7, 1)])
  expect_shrine_won_at_par(me)
}
