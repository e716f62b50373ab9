import test_tabs { css, wait }
import ./player { Player, arrive, arrive_with, cliff, has_mason, shrine_at_par }
import ./rules/plots { Grade }
import ./rules/progress { Progress }
import ./rules/sites { sites }

with test_tabs

fn exposed(me: Player) -> Text { me.score()[2] }

fn go_to_high_place(me: Player) { me.tab.click("The High Place, 0 stars") }

test "a game comes back after a reload, with its Undo and Redo" {
  set_time_limit(120s)
  me = arrive()
  me.play(shrine_at_par[..3])
  me.tab.click("Undo")
  me.reload()
  expect me.figures() == ["2", "15", "33", "0"] and exposed(me) == "43%"
  me.tab.click("Redo")
  expect me.figures() == ["3", "9", "39", "0"]
    and exposed(me) == "52%"
    and me.tab.is_disabled("Redo")
  for _ in 0..3 { me.tab.click("Undo") }
  expect me.figures() == ["0", "48", "0", "0"]
    and exposed(me) == "0%"
    and me.tab.is_disabled("Undo")
}

test "a move that's still playing out is kept, and so is the game on another site" {
  me = arrive()
  me.play([(6, 3)])
  go_to_high_place(me)
  me.click(9, 10)
  wait(200ms)
  me.reload()
  expect me.tab.texts(css("h2")) == ["The High Place"]
  expect me.score()[0] == "1" and me.ledger()[..2] == ["47", "7"]
  expect has_mason(me, 10, 11) and not has_mason(me, 7, 11)
  me.tab.click("The Wayside Shrine, 0 stars")
  expect me.score()[0] == "1" and me.ledger()[..2] == ["30", "18"]
}

test "a won site comes back won, and Undo goes back over a Start over" {
  set_time_limit(120s)
  me = arrive()
  me.play(shrine_at_par)
  me.reload()
  expect me.tab.is_visible("Finished in 5 moves. It can’t be done in fewer.")
  expect me.tab.count(css(".result .earned")) == 3
  me.play([(8, 1)])
  expect me.figures() == ["5", "0", "9", "39"] and exposed(me) == "100%"
  me.tab.click("Undo")
  expect me.figures() == ["4", "9", "0", "39"] and exposed(me) == "81%"

  me.tab.click("Start over")
  me.reload()
  expect me.score()[0] == "0" and me.tab.is_visible("The Wayside Shrine, 3 stars")
  me.tab.click("Undo")
  expect me.figures() == ["4", "9", "0", "39"] and exposed(me) == "81%"
}

const shrine_key = "game/The Wayside Shrine"
const high_place_key = "game/The High Place"

fn is_fresh(me: Player) -> Bool {
  me.score()[0] == "0" and me.tab.is_disabled("Undo") and me.tab.is_disabled("Redo")
}

test "a game that's damaged or against the rules opens fresh, and costs nothing else" {
  set_time_limit(120s)
  shrine_game = each(
    `{"steps":[{"cut":{"x":5,"y":2}}],"earliest":0,"done":1}`,
    `{"steps":[{"cut":{"x":6,"y":3}},{"cut":{"x":6,"y":3}}],"earliest":0,"done":1}`,
    `{"steps":[{"cut":{"x":6,"y":3}}],"earliest":0,"done":2}`,
    `{"steps":[{"cut":{"x":9007199254740991,"y":-9007199254740991}}],"earliest":0,"done":1}`,
    `{"steps":[{"cut":{"x":9223372036854775807,"y":3}}],"earliest":0,"done":1}`,
    `{"steps":[],"earliest":-9223372036854775808,"done":0}`,
    `{"steps":["fly"],"earliest":0,"done":1}`,
    `{"steps":[{"cut":{"x":6,`,
    `{"extra":` + "[".repeat(50_000),
    "null",
    "",
  )

  me = arrive_with([
    ("progress", `{"fewest_moves":{"The Wayside Shrine":5}}`),
    (shrine_key, shrine_game),
    (high_place_key, `{"steps":[{"cut":{"x":9,"y":10}}],"earliest":0,"done":1}`),
  ])

  expect is_fresh(me) and me.figures() == ["0", "48", "0", "0"] and exposed(me) == "0%"
  expect me.tab.stored(:local, shrine_key) == shrine_game

  // The site can be played and kept again.
  me.play([(6, 3)])
  me.reload()
  expect me.score()[0] == "1" and me.tab.is_visible("The Wayside Shrine, 3 stars")
  go_to_high_place(me)
  expect me.score()[0] == "1" and me.ledger()[..2] == ["47", "7"]
}

test "a save from before games were kept opens as it did, with every site fresh" {
  me = arrive_with([
    ("progress", `{"last_site":"The Urn Tomb","fewest_moves":{"The Wayside Shrine":6}}`),
    ("sound", "false"),
  ])

  expect me.tab.texts(css("h2")) == ["The Urn Tomb"]
  expect me.tab.attribute("Sound", "aria-pressed") == "false"
  for number, site in sites {
    me.tab.click("{site.name}, {if number == 0 { 2 } else { 0 }} stars")
    expect is_fresh(me)
  }

  expect me.tab.stored_keys(:local) == ["progress", "sound"]
}

test "a save from an earlier visit keeps its site and its stars" {
  me = arrive()
  save = `{"last_site": "The Urn Tomb", "fewest_moves": {"The High Place": 9}}`
  me.tab.store(:local, "progress", save)
  me.tab.reload()
  expect me.tab.texts(css("h2")) == ["The Urn Tomb"]
  expect me.tab.is_visible("The High Place, 2 stars")
}

test "a save that makes no sense opens the first site" {
  me = arrive()
  me.tab.store(:local, "progress", each("[", `{"last_site": "Atlantis"}`))
  me.tab.reload()
  expect me.tab.texts(css("h2")) == ["The Wayside Shrine"]
}

test "damaged stars go without a word, and only a new win brings them back" {
  set_time_limit(120s)
  me = arrive()
  me.play(shrine_at_par)
  stars = me.tab.stored(:local, "progress") else panic("no stars were saved")
  me.tab.store(:local, "progress", stars[..stars.size - 3], is_heard: false)
  me.reload()
  expect me.tab.is_visible("Finished in 5 moves. It can’t be done in fewer.")
  expect me.tab.count(css(".result .earned")) == 3 and me.tab.count(css(".toast")) == 0
  for button in ["Undo", "Redo", "Undo"] {
    expect me.tab.is_visible("The Wayside Shrine, 0 stars")
    me.tab.click(button)
  }

  me.play([(12, 2)])
  expect me.tab.is_visible("The Wayside Shrine, 3 stars")
}

test "two tabs that play different sites keep both games" {
  (first, second) = (arrive(), arrive())
  first.play([(6, 3)])
  expect is_fresh(second)
  go_to_high_place(second)
  second.play([(9, 10)])
  expect first.score()[0] == "1"

  third = arrive()
  expect third.score()[0] == "1" and third.ledger()[..2] == ["47", "7"]
  third.tab.click("The Wayside Shrine, 0 stars")
  expect third.score()[0] == "1" and third.ledger()[..2] == ["30", "18"]
}

test "of two tabs on one site, the one that changed it last is kept" {
  set_time_limit(120s)
  (first, second) = (arrive(), arrive())
  second.play([(5, 7)])
  first.play(shrine_at_par[..2])
  expect second.figures() == ["1", "33", "15", "0"] and exposed(second) == "31%"

  // None of this changes the second tab's game.
  second.play([(12, 6)])
  for key in ["y", "h", "right"] { second.tab.press_in(cliff, key) }
  go_to_high_place(second)
  second.tab.click("The Wayside Shrine, 0 stars")
  kept = arrive()
  expect second.ledger()[0] == "33"
  expect kept.figures() == ["2", "15", "33", "0"] and exposed(kept) == "43%"

  second.tab.click("Undo")
  expect first.score()[0] == "2"
  first.tab.close()
  third = arrive()
  expect third.score()[0] == "0"
  third.tab.click("Redo")
  expect third.ledger()[..2] == ["33", "15"] and second.score()[0] == "0"
}

test "in the desert too, each tab has its own game, and a damaged one costs no other" {
  set_time_limit(120s)
  (first, second) = (arrive(address: "/?site=easy-1"), arrive(address: "/?site=easy-11"))
  first.win_at_par()
  second.play_best(2)
  expect is_fresh(arrive(address: "/?site=medium-1"))
  second.ask_for("1")
  second.tab.click("Undo")
  expect (first.score()[0], second.score()[0]) == ("8", "7")
  expect arrive(address: "/?site=easy-1").score()[0] == "7"

  first.tab.store(:local, "game/Easy 1", `{"steps":[{"cut":{"x":0,"y":0}}],"earliest":0,"done":1}`)
  first.reload()
  expect is_fresh(first) and first.tab.is_visible("Easy, 1 site won, 3 stars")
  first.ask_for("11")
  expect first.score()[0] == "2"
}

test "a tab takes up the game that's kept when it first opens a site" {
  (first, second) = (arrive(), arrive())
  go_to_high_place(first)
  first.play([(9, 10)])
  go_to_high_place(second)
  expect second.score()[0] == "1"
}

test "if the browser can't save, the game plays and lasts until the page is closed" {
  me = arrive()
  me.play([(6, 3)])
  me.tab.set_storage_full(true)
  me.play([(7, 5), (7, 4)])
  go_to_high_place(me)
  me.tab.click("The Wayside Shrine, 0 stars")
  expect me.figures() == ["3", "9", "39", "0"] and exposed(me) == "52%"
  expect arrive().score()[0] == "1"

  // Once there's room, the next change keeps all of it.
  me.tab.set_storage_full(false)
  me.tab.click("Undo")
  me.reload()
  me.tab.click("Redo")
  expect me.figures() == ["3", "9", "39", "0"] and exposed(me) == "52%"
}

const unsaved_notice = "Your game couldn’t be saved on this device."

test "a game that can't be saved says so, once, and again after that's dismissed" {
  me = arrive()
  me.play([(6, 3)])
  expect not me.tab.is_visible(unsaved_notice)
  me.tab.set_storage_full(true)
  me.play([(7, 5), (7, 4)])
  expect me.tab.is_visible(unsaved_notice) and me.tab.count(css("[data-kind=error]")) == 1
  me.tab.click("OK")
  wait(1s)
  expect not me.tab.is_visible(unsaved_notice)
  me.tab.click("Undo")
  expect me.tab.is_visible(unsaved_notice)
}

test "the room that's left for stars would hold a record for every site" {
  var best = Progress()
  best.last_site = sites.map(site => site.name).join("")
  for site in sites { best.record_win(site.name, 999) }
  for plot in Grade.all.flat_map(grade => grade.plots()) { best.record_win(plot.name(), 999) }
  expect "progress".size + json.encode(best).size < room_for_stars
}

test "a game doesn't take the last of the room, which a star needs" {
  set_time_limit(120s)

  // Chromium stores 5 Mi characters, so this leaves room for the game or the star, but not both.
  me = arrive_with([("other", "x".repeat(5 * 1024 * 1024 - 200))])
  me.play(shrine_at_par)
  expect me.tab.is_visible(unsaved_notice)
  me.reload()
  expect me.tab.is_visible("The Wayside Shrine, 3 stars")
}

test "the pointer, the cursor and a hint aren't kept" {
  me = arrive()
  me.play([(6, 3)])
  me.tab.hover(css("h1"))
  plain = me.status()
  for key in ["h", "right"] {
    me.tab.press_in(cliff, key)
    wait(2s)
  }

  expect me.status() != plain
  me.reload()
  expect me.status() == plain
}
