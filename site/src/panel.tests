import random
import test_tabs { BoundingBox, css, wait }
import ./player { Player, arrive, shrine_at_par }

with test_tabs

// The second click lands on whatever is under the mouse a second later.
fn click_twice(me: Player, button: Str) {
  me.tab.click(button)
  wait(1s)
  me.click_in_place()
}

test "after a win, two clicks in one place undo twice, and two more redo twice" {
  set_time_limit(120s)
  (width, height) = each((1024, 768), (1280, 720), (390, 844), (844, 390))
  me = arrive()
  me.tab.resize(width, height)
  me.play(shrine_at_par)
  stars = me.tab.bounding_box(css(".result .stars"))
  expect stars.y >= 0.0 and stars.y + stars.height <= F64(height)

  click_twice(me, "Undo")
  expect me.score()[0] == "3"
  click_twice(me, "Redo")
  expect me.tab.is_visible("Finished in 5 moves. It can’t be done in fewer.")
}

test "after a win in the desert, two taps in one place undo twice" {
  set_time_limit(120s)
  me = arrive(address: "/?site=easy-1")
  me.tab.resize(412, 915)
  me.play([(11, 9), (10, 7), (12, 6), (15, 4), (9, 5), (9, 4), (13, 7), (6, 1)])
  expect me.tab.is_visible("Finished in 8 moves. It can’t be done in fewer.")
  undo = me.tab.bounding_box("Undo")
  for _ in 0..2 {
    me.tab.finger_down(css("main"), undo.x + undo.width / 2.0, undo.y + undo.height / 2.0)
    me.tab.finger_up()
    wait(1s)
  }

  expect me.site_name() == "Easy 1" and me.score()[0] == "6"
}

fn places_of_buttons(me: Player) -> List<BoundingBox> {
  me.tab.bounding_boxes(css(".buttons button"))
}

// Phones, laptops, and windows that are zoomed far in, and then some at random.
fn windows() -> List<(Int, Int)> {
  var dice = random.new(1)
  drawn = List.filled_by(6, _ => (200 + dice.below(1400), 220 + dice.below(900)))
  drawn + [(320, 568), (568, 320), (700, 600), (1024, 768), (1366, 600), (180, 640), (320, 225)]
}

test "no step of a game moves the buttons, in any window, however far it's scrolled" {
  set_time_limit(240s)
  me = arrive(address: each("/", "/?site=easy-5"))
  me.win_at_par()

  // With the arrows' square on a seam, each position has a sentence of another length.
  me.press_arrows([("left", 21), ("down", 14), ("right", 9), ("up", 3)])
  for (width, height) in windows() {
    me.tab.resize(width, height)
    for distance in [-5000.0, 300.0, 5000.0] {
      me.tab.scroll_by(css("main"), 0.0, distance)
      wait(1s)
      expect me.tab.is_visible(css(".result"))
      won = places_of_buttons(me)
      for key in "zzzyyyrz".chars {
        me.tab.press("{key}")
        expect places_of_buttons(me) == won
      }
    }
  }
}

test "the notice that a game can't be saved doesn't take the next press on Undo" {
  set_time_limit(120s)
  (width, height) = each((1280, 520), (844, 390), (390, 400))
  me = arrive()
  me.win_at_par()
  me.tab.resize(width, height)
  me.tab.scroll_by(css("main"), 0.0, each(-5000.0, 400.0))
  me.tab.set_storage_full(true)
  click_twice(me, "Undo")
  expect me.score()[0] == "3" and me.tab.is_visible("Your game couldn’t be saved on this device.")
  me.tab.click("OK")
}

test "choosing a site doesn't move the plaques" {
  me = arrive()
  me.tab.resize(1024, 768)
  plaques = me.tab.bounding_boxes(css(".sites button"))
  for plaque in ["The Urn Tomb, 0 stars", "The desert"] {
    me.tab.click(plaque)
    expect me.tab.bounding_boxes(css(".sites button")) == plaques
  }
}
