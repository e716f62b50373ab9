import test_tabs { TestColor, css, wait }
import ./player { Player, arrive, no_such_site }

with test_tabs

// A grid of samples from all over the picture.
fn picture(me: Player) -> List<TestColor> {
  me.tab.hover(css("h1"))
  gap = F64(me.columns()) / 12.0
  List.filled_by(96, i => me.color((F64(i % 12) + 0.47) * gap, (F64(i / 12) + 0.47) * gap))
}

test "a link gives a friend the same site at its start, and me my own game" {
  set_time_limit(120s)
  me = arrive()
  for (grade, number) in [("Easy", "3"), ("Hard", "211"), ("Hard", "212")] {
    me.choose(grade)
    me.ask_for(number)
  }

  (start, score, ledger) = (picture(me), me.score(), me.ledger())
  me.play_best(1)
  me.tab.click("Copy link")
  copied = me.tab.copied() else panic("nothing was copied")
  [scheme, "", _, rest] = copied.split('/').list() else panic("that isn't a whole link")
  link = "/{rest}"
  expect scheme.starts_with("http") and link == "/?site=hard-212"
  expect me.tab.is_visible("Link copied.") and me.tab.address() == link

  friend = arrive(address: link, browser: "friend")
  expect friend.site_name() == "Hard 212" and friend.score() == ["0", "13", "0%"]
  expect (picture(friend), friend.score(), friend.ledger()) == (start, score, ledger)

  me.tab.click("The Urn Tomb, 0 stars")
  expect me.tab.address() == "/"
  me.tab.reload()
  expect me.site_name() == "The Urn Tomb"
  me.tab.visit(link)
  expect me.site_name() == "Hard 212" and me.score()[0] == "1"
}

test "a link's site becomes the last site, which the address then names" {
  linked = arrive(address: "/?site=medium-7")
  expect linked.tab.stored_keys(:local) == ["progress"]
  me = arrive()
  expect me.site_name() == "Medium 7" and me.tab.address() == "/?site=medium-7"

  // Each tab has its own address, and goes by that.
  me.choose("Easy")
  linked.tab.reload()
  expect linked.site_name() == "Medium 7" and me.site_name() == "Easy 1"
}

test "a link that names no site says so, and opens the last site" {
  set_time_limit(120s)
  me = arrive()
  me.tab.click("The Urn Tomb, 0 stars")
  for slug in ["hard-0", "hard-1000", "dire-5", "", "%ff%"] {
    me.tab.visit("/?site={slug}")
    expect me.site_name() == "The Urn Tomb" and me.tab.is_visible(no_such_site)
    expect me.tab.address() == "/"
  }

  me.choose("Hard")
  me.tab.visit("/?site=hard-0")
  expect me.site_name() == "Hard 1" and me.tab.is_visible(no_such_site)
  me.tab.reload()
  expect me.tab.address() == "/?site=hard-1" and not me.tab.is_visible(no_such_site)
}

test "changing site adds nothing to Back" {
  me = arrive(address: "/?site=easy-5")
  me.tab.visit("/?site=hard-9")
  me.ask_for("10")
  me.tab.click("The Urn Tomb, 0 stars")
  me.tab.back()
  wait(1s)
  expect me.site_name() == "Easy 5"
}
