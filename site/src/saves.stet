// Keeps each site's game in the browser. Each has a key of its own, so that neither damage nor
// another tab's save can reach from one site to another, or to the stars.
//
// These aren't slots, since a slot would follow what other tabs save.
import json
import widgets/toasts
import ./rules/history { History, Log }
import ./rules/sites { Site }

// More characters than the stars for every site will ever take.
const room_for_stars = 60_000

fn key_for(site: Site) -> Text { "game/{site.name}" }

pub proof fn keys_are_apart(site: Site, other: Site) {
  claim key_for(site) != "progress" and key_for(site) != "sound"
  claim site.name == other.name or key_for(site) != key_for(other)
}

// A game that's missing, damaged or against the rules gives a fresh site.
pub fn open(site: Site) -> History {
  claim result.starts_at(site.quarry())
  claim Storage.set never called

  start = site.quarry()
  text = Storage.get(:local, key_for(site)) else return History(start)
  log = json.try_decode<Log>(text) else return History(start)
  history.replay(start, log) else History(start)
}

// Returns false if the browser can't save it.
pub fn keep(site: Site, game: History) -> Bool {
  claim before Storage.set(_, key, _) { key == key_for(site) }

  text = json.encode(game.log)

  // Trying it with spaces after it shows whether a star could still be saved too.
  Storage.set(:local, key_for(site), text + " ".repeat(room_for_stars))
    and Storage.set(:local, key_for(site), text)
}

// The game goes on without its save. Like the notice for the stars, this one stays until it's
// dismissed, and is never shown twice at once.
pub action tell_unsaved() {
  skip if running

  notice = "Your game couldn’t be saved on this device."
  _ = await toasts.show_with_button(notice, "OK", kind: :error, duration: 0s)
}
