import json
import test_tabs { css, wait }
import ./player { Player, arrive, arrive_with, cliff, no_such_site }
import ./rules/progress { Progress }

with test_tabs

fn own_stars(me: Player) -> Int { me.tab.count(css(".compass .earned")) }

test "following the hints wins a site in its par, with three stars" {
  set_time_limit(240s)
  (grade, number) = (each(Grade.easy, Grade.medium, Grade.hard), each(1, 2, 500, 999))
  me = arrive()
  me.tab.set_reduced_motion(true)
  me.choose(grade.title)
  me.ask_for("{number}")

  // The browser draws the same site as the rules' own tests see.
  site = desert.site_at(Plot { grade, number })
  expect me.site_name() == "{grade.title} {number}"
  expect me.ledger()[0] == "{site.quarry().blocks_at_start}"
  me.tab.focus(cliff)
  for _ in 0..site.par {
    me.tab.press("h")
    wait(1s)
    me.tab.press("enter")
  }

  expect me.score() == ["{site.par}", "{site.par}", "100%"]
  expect me.tab.count(css(".result .earned")) == 3 and own_stars(me) == 3
  me.tab.click("Next site")
  expect me.site_name() == "{grade.title} {if number == 999 { 1 } else { number + 1 }}"
}

test "each site keeps its own stars and game, and a grade opens its first site that isn't won" {
  set_time_limit(120s)
  me = arrive()
  me.play([(6, 3)])
  me.choose("Easy")
  expect me.site_name() == "Easy 1" and own_stars(me) == 0
  me.win_at_par()
  expect me.tab.is_visible("Easy, 1 site won, 3 stars")
  expect me.tab.texts(css(".grades small")) == ["1 won", "3", "0 won", "0", "0 won", "0"]

  me.tab.click("Next site")
  me.play_best(1)
  me.tab.reload()
  expect me.site_name() == "Easy 2" and me.score()[0] == "1"
  me.tab.click("Undo")
  expect me.score()[0] == "0"

  me.choose("Medium")
  expect me.site_name() == "Medium 1" and own_stars(me) == 0 and me.score()[0] == "0"
  me.tab.click("The Wayside Shrine, 0 stars")
  expect me.score()[0] == "1"
  me.choose("Easy")
  expect me.site_name() == "Easy 2"
  me.ask_for("1")
  expect me.site_name() == "Easy 1" and own_stars(me) == 3 and me.tab.is_visible(css(".result"))
}

test "a number that names no site says so, and changes nothing" {
  me = arrive()
  me.choose("Medium")
  me.ask_for("7")
  me.play_best(1)
  for typed in ["0", "1000", "2.5", ""] {
    expect not me.tab.is_visible(no_such_site)
    me.ask_for(typed)
    expect me.tab.is_visible(no_such_site)
    expect me.site_name() == "Medium 7" and me.score()[0] == "1"
    me.tab.click("Dismiss")
    wait(1s)
  }
}

test "typing a number never undoes, redoes or starts over" {
  me = arrive()
  me.choose("Medium")
  me.play_best(2)
  me.tab.click("Undo")
  for key in ["z", "y", "r", "5", "backspace", "ctrl+z", "left", "enter"] {
    me.tab.press_in("Site number", key)
    expect me.site_name() == "Medium 1" and me.score()[0] == "1"
  }
}

test "a site that's asked for doesn't come later, once another is chosen" {
  me = arrive()
  me.choose("Hard")
  me.ask_for("5")
  me.tab.click("The Wayside Shrine, 0 stars")
  wait(10s)
  expect me.site_name() == "The Wayside Shrine"
  me.tab.reload()
  expect me.site_name() == "The Wayside Shrine"
}

test "three hundred wins are counted at once, and so are those of two tabs" {
  set_time_limit(120s)
  var progress = Progress()
  progress.last_site = "The Wayside Shrine"
  for site in Grade.hard.plots()[..300].map(desert.site_at) {
    progress.record_win(site.name, site.par + 1)
  }

  first = arrive_with([("progress", json.encode(progress))])
  expect first.site_name() == "The Wayside Shrine"
  first.tab.click("The desert")
  first.tab.click("Hard, 300 sites won, 600 stars")
  expect first.site_name() == "Hard 301"

  second = arrive()
  for me in [first, second] { me.choose("Easy") }
  second.ask_for("2")
  for me in [first, second] { me.win_at_par() }
  expect first.site_name() == "Easy 1" and second.site_name() == "Easy 2"
  third = arrive()
  expect third.tab.is_visible("Easy, 2 sites won, 6 stars")
  expect third.tab.is_visible("Hard, 300 sites won, 600 stars")
}

test "the keyboard alone reaches the desert, a grade and a number" {
  me = arrive()
  me.tab.press_in("The Wayside Shrine, 0 stars", "end")
  expect me.site_name() == "Easy 1"
  for _ in 0..9 {
    if not me.tab.is_focused("Hard, 0 sites won, 0 stars") { me.tab.press("tab") }
  }

  for key in ["enter", "tab", "4", "2", "enter"] { me.tab.press(key) }
  expect me.site_name() == "Hard 42" and me.tab.value("Site number") == ""
}

test "on any phone, a finger works the desert's controls, and they all fit" {
  set_time_limit(120s)
  me = arrive()
  for (short, long) in [(320, 568), (375, 667), (430, 932)] {
    for (width, height) in [(short, long), (long, short)] {
      me.tab.resize(width, height)
      me.tab.tap("The Wayside Shrine, 0 stars")
      me.tab.tap("The desert")
      for target in ["The desert", css("canvas"), css(".stage [role=status]"), "Undo", css("h2")] {
        box = me.tab.bounding_box(target)
        expect box.x + box.width <= F64(width) and box.y + box.height <= F64(height)
      }

      me.tab.tap("Medium, 0 sites won, 0 stars")
      me.tab.type("Site number", "999")
      me.tab.tap("Go")
      expect me.site_name() == "Medium 999" and not me.tab.overflows_horizontally(css("html"))
      for box in me.tab.bounding_boxes(css(".compass :is(button, input)")) {
        expect min(box.width, box.height) >= 40.0 and box.x + box.width <= F64(width)
      }
    }
  }
}
