// Keeps the game in step with the browser's address, and with its Back and Forward.
import browser
import router
import ./game
import ./links

// The game has already opened the linked site, if there is one.
task greet_link {
  if links.opening_slug is none { return }
  if links.opening_place is some(place) { game.visit(place) } else { links.tell_no_such_site() }
}

task name_site_in_address {
  restart on game.place, router.url

  slug = game.place.plot()?.slug()
  if router.query("site") == slug { return }
  if slug is some(name) { router.replace("/?site={name}") } else { router.replace("/") }
}

// Back and Forward may thaw a page just as it was left, though its games have been played since.
// Leaving counts as closing, so it starts again from what's kept.
task reopen_on_return {
  loop {
    if (await window.next_pageshow()).persisted { game.reopen() }
  }
}
