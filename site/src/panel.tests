import test_tabs { BoundingBox, css, wait }
import ./player { Player, arrive, shrine_at_par }

with test_tabs

// Clicks the middle of a button, and a second later clicks again without moving the mouse.
fn click_twice(me: Player, button: Str) {
  me.tab.click(button)
  wait(1s)
  me.tab.pointer_down()
  me.tab.pointer_up()
  wait(1s)
}

test "after a win, two clicks in one place undo twice, and two more redo twice" {
  set_time_limit(120s)
  (width, height) = each((1024, 768), (1280, 720), (390, 844), (844, 390))
  me = arrive()
  me.tab.resize(width, height)
  me.play(shrine_at_par)
  stars = me.tab.bounding_box(css(".result .stars"))
  expect stars.y >= 0.0 and stars.y + stars.height <= F64(height)

  click_twice(me, "Undo")
  expect me.score()[0] == "3"
  click_twice(me, "Redo")
  expect me.tab.is_visible("Finished in 5 moves. It can’t be done in fewer.")
}

test "after a win in the desert, two taps in one place undo twice" {
  set_time_limit(120s)
  me = Player { ..arrive(address: "/?site=easy-1"), columns: 21 }
  me.tab.resize(412, 915)
  me.play([(11, 9), (10, 7), (12, 6), (15, 4), (9, 5), (9, 4), (13, 7), (6, 1)])
  expect me.tab.is_visible("Finished in 8 moves. It can’t be done in fewer.")
  undo = me.tab.bounding_box("Undo")
  for _ in 0..2 {
    me.tab.finger_down(css("main"), undo.x + undo.width / 2.0, undo.y + undo.height / 2.0)
    me.tab.finger_up()
    wait(1s)
  }

  expect me.site_name() == "Easy 1" and me.score()[0] == "6"
}
