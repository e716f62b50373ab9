// The address names the desert site that's open, so it's also a link to that site.
import browser
import icons { Icon }
import router
import widgets/toasts
import ./game
import ./rules/plots { last_number }

pub fn tell_no_such_site() {
  toasts.show("There’s no such site. Easy, Medium and Hard each go from 1 to {last_number}.")
}

// The game has already opened the linked site, if there is one.
task greet_link {
  if game.link is none { return }
  if game.linked is some(place) { game.visit(place) } else { tell_no_such_site() }
}

task name_site_in_address {
  restart on game.place, router.url

  slug = game.place.plot()?.slug()
  if router.query("site") == slug { return }
  if slug is some(name) { router.replace("/?site={name}") } else { router.replace("/") }
}

// As a handler that waits, this would leave Hint drawn as if it were busy.
action copy_link() {
  restart if running

  if await Clipboard.write("{window.origin}{router.url}") {
    toasts.show("Link copied.", kind: :success)
  } else {
    toasts.show("The link couldn’t be copied. It’s the address of this page.")
  }
}

pub view CopyLink() {
  <button on.click={copy_link()}><Icon name={icons.link}/>"Copy link"</button>
}
