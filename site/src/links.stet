// The address names the desert site that's open, so it's also a link to that site.
import browser
import icons { Icon }
import router
import widgets/toasts
import ./rules/places
import ./rules/plots { last_number }

// The site that the address named when the page opened, and where that is.
pub var opening_slug = router.query("site")
pub live opening_place = if @opening_slug is some(slug) { places.linked(slug) } else { none }

pub fn tell_no_such_site() {
  toasts.show("There’s no such site. Easy, Medium and Hard each go from 1 to {last_number}.")
}

// As a handler that waits, this would leave Hint drawn as if it were busy.
action copy_link() {
  restart if running

  if await Clipboard.write("{window.origin}{router.url}") {
    toasts.show("Link copied.", kind: :success)
  } else {
    toasts.show("The link couldn’t be copied. It’s the address of this page.")
  }
}

pub view CopyLink() {
  <button on.click={copy_link()}><Icon name={icons.link}/>"Copy link"</button>
}
