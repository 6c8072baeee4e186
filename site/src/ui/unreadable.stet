// Finds the latest kept plan that couldn't be read.
//
// Such a plan stays under the key "plan" until the next save. Stet's slot then sets a copy of it
// aside, under "plan.unread", or else "plan.unread.2" and so on. So the last copy is usually the
// latest. But a text that comes back isn't copied again, and then an earlier copy is the latest.
// This file keeps a note of which one it is. After the texts A, B and A, the browser has:
//
//     plan.unread                  A
//     plan.unread.2                B
//     latest-as-of.plan.unread.2   plan.unread
//
// Browsers already have these keys, so they can't be renamed.
import json
import storage
import ../plan { Plan }

const first_copy_key = "plan.unread"

// This is only read. It's a slot so that the menu is drawn again when the first copy is made.
live watched_copy = storage.slot<Text>(first_copy_key, "", from_text: read_as_is, area: :unsent)
pub live is_any_set_aside = @watched_copy.found is not none

fn read_as_is(text: Str) -> Text? { copy text }

pub fn latest() -> Text? {
  if kept_text() is some(text) and json.try_decode<Plan>(text) is none { return text }
  last_key = try copy_keys().last()
  latest_key = stored(note_key(last_key)) else last_key
  stored(latest_key)
}

// The plan as the browser has it, whether or not it can be read.
pub fn kept_text() -> Text? { stored("plan") }

// Call this after each save, with the kept text that the save replaced.
pub fn note_if_set_aside(replaced: Text?) {
  keys = copy_keys()
  last_key = keys.last() else return
  latest_key = keys.first_where(key => stored(key) == replaced) else return
  _ = Storage.set(:unsent, note_key(last_key), latest_key)
}

// A note is named after the last copy, so that it stops counting as soon as another is made.
fn note_key(last_copy_key: Str) -> Text { "latest-as-of.{last_copy_key}" }

// The oldest is first. Sorting by length puts "plan.unread.10" after "plan.unread.9".
fn copy_keys() -> List<Text> {
  Storage.keys(:unsent).filter(key => key.starts_with(first_copy_key)).sorted_by(key => key.size)
}

fn stored(key: Str) -> Text? { Storage.get(:unsent, key) }
