import test_tabs { css, wait }
import ./player { arrive, shrine_at_par }

with test_tabs

const shrine_in_six: List<(Int, Int)> = [(5, 7), (5, 1), (5, 2), (9, 3), (5, 4), (6, 1)]

test "a win earns stars, and the best one is kept after a reload" {
  set_time_limit(120s)
  me = arrive()
  me.play(shrine_in_six)
  expect me.tab.is_visible("Finished in 6 moves. It can be done in 5.")
  expect me.tab.count(css(".result .earned")) == 2
  expect me.tab.is_visible("The Wayside Shrine, 2 stars")

  me.tab.click("Start over")
  me.play(shrine_at_par)
  expect me.tab.is_visible("Finished in 5 moves. It can’t be done in fewer.")
  me.tab.click("Start over")
  me.play(shrine_in_six)
  me.tab.reload()
  expect me.tab.is_visible("The Wayside Shrine, 3 stars")
  expect me.tab.count(css(".sites .earned")) == 3
}

test "the next site starts fresh, and is where a reload returns to" {
  me = arrive()
  me.play(shrine_at_par)
  me.tab.click("Next site")
  expect me.score() == ["0", "8", "0%"] and me.ledger()[0] == "64" and me.tab.is_disabled("Undo")
  me.tab.reload()
  expect me.tab.texts(css("h2")) == ["The Merchant’s Tomb"]
}

test "a site that's left in the middle of a move is as it was on coming back" {
  me = arrive()
  me.click(5, 7)
  me.tab.click("The Treasury, 0 stars")
  wait(2s)
  expect me.score() == ["0", "16", "0%"] and me.ledger()[0] == "156"
  me.tab.click("The Wayside Shrine, 0 stars")
  me.tab.click("The Wayside Shrine, 0 stars")
  expect me.ledger() == ["33", "15", "0", "open"]
  me.tab.click("Undo")
  expect me.ledger()[0] == "48"
}

test "two tabs keep each other's stars, and their own games" {
  first = arrive()
  second = arrive()
  second.play(shrine_at_par)
  first.tab.click("The Treasury, 0 stars")
  expect first.tab.is_visible("The Wayside Shrine, 3 stars")
  expect second.tab.is_visible("The Wayside Shrine, 3 stars") and second.score()[0] == "5"
}

test "the ninth plaque opens Easy 1, and after that the desert site that was last shown" {
  set_time_limit(120s)
  me = arrive()
  me.tab.click("The desert")
  expect me.site_name() == "Easy 1" and me.tab.attribute("The desert", "aria-selected") == "true"
  me.win_at_par()
  me.tab.click("Next site")
  me.win_at_par()
  me.tab.click("The Urn Tomb, 0 stars")
  me.tab.click("The desert")
  expect me.site_name() == "Easy 2" and me.tab.count(css(".result .earned")) == 3
  me.tab.reload()
  expect me.site_name() == "Easy 2" and me.tab.count(css(".result .earned")) == 3
}
