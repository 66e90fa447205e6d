// Saved gardens that couldn't be read. One stays where it is until the next save, which sets it
// aside as "garden.unread", or after that as "garden.unread.2" and so on.
import json
import ../rules/garden { Garden }

const first_key = "garden.unread"

// This asks the storage itself, since a tab that was asleep may have missed what happened there.
pub fn latest() -> Text? {
  if still_in_place() is some(text) { text } else { last_set_aside() }
}

// Call this before saving over such a garden. The slot would set it aside too, but not if it has
// the same text under an older number, and then it would no longer count as the latest.
pub fn set_aside() {
  text = still_in_place() else return
  if last_set_aside() == text { return }

  // If there's no room for it, the slot won't save over the only copy.
  _ = Storage.set(:local, key_for(last_number() + 1), text)
}

fn still_in_place() -> Text? {
  text = try Storage.get(:local, "garden")
  if json.try_decode<Garden>(text) is none { text } else { none }
}

fn last_set_aside() -> Text? { Storage.get(:local, key_for(last_number())) }

// It's 0 if none has been set aside.
fn last_number() -> Int {
  Storage.keys(:local).filter_map(key => number_of(key)).max() else 0
}

fn key_for(number: Int) -> Text {
  if number == 1 { first_key } else { "{first_key}.{number}" }
}

fn number_of(key: Str) -> Int? {
  if key == first_key { 1 } else { (try key.strip_prefix("{first_key}.")).to_int() }
}
