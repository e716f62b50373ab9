import test_tabs { css, wait }
import ./player { Player, arrive, has_mason, shrine_at_par }

with test_tabs

fn reload(me: Player) {
  me.tab.reload()
  wait(500ms)
}

// The moves, the share that's exposed, and the blocks in the wall and lying as rubble.
fn figures(me: Player) -> List<Text> {
  (score, ledger) = (me.score(), me.ledger())
  [score[0], score[2], ledger[0], ledger[1]]
}

fn go_to_high_place(me: Player) -> Player {
  me.tab.click("The High Place, 0 stars")
  Player { tab: me.tab, columns: 21 }
}

test "a game comes back after a reload, with its Undo and Redo" {
  me = arrive()
  me.play(shrine_at_par[..3])
  me.tab.click("Undo")
  reload(me)
  expect figures(me) == ["2", "43%", "15", "33"]
  me.tab.click("Redo")
  expect figures(me) == ["3", "52%", "9", "39"] and me.tab.is_disabled("Redo")
  for _ in 0..3 { me.tab.click("Undo") }
  expect figures(me) == ["0", "0%", "48", "0"] and me.tab.is_disabled("Undo")
}

test "a move that's still playing out is kept, and so is the game on another site" {
  me = arrive()
  me.play([(6, 3)])
  high = go_to_high_place(me)
  high.click(9, 10)
  wait(200ms)
  reload(high)
  expect high.tab.texts(css("h2")) == ["The High Place"]
  expect high.score()[0] == "1" and high.ledger()[..2] == ["47", "7"]
  expect has_mason(high, 10, 11) and not has_mason(high, 7, 11)
  me.tab.click("The Wayside Shrine, 0 stars")
  expect me.score()[0] == "1" and me.ledger()[..2] == ["30", "18"]
}

test "a won site comes back won, and Undo goes back over a Start over" {
  set_time_limit(120s)
  me = arrive()
  me.play(shrine_at_par)
  reload(me)
  expect me.tab.is_visible("Finished in 5 moves. It can’t be done in fewer.")
  expect me.tab.count(css(".result .earned")) == 3
  me.play([(8, 1)])
  expect figures(me) == ["5", "100%", "0", "9"]
  me.tab.click("Undo")
  expect figures(me)[..2] == ["4", "81%"] and me.ledger()[2] == "39"

  me.tab.click("Start over")
  reload(me)
  expect me.score()[0] == "0" and me.tab.is_visible("The Wayside Shrine, 3 stars")
  me.tab.click("Undo")
  expect figures(me)[..2] == ["4", "81%"] and me.ledger()[2] == "39"
}
