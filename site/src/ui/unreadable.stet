// Finds the latest kept plan that couldn't be read.
//
// Such a plan stays under "plan" until the next save. The slot then copies it to "plan.unread", or
// to "plan.unread.2" and so on, unless one of those has the same text already.
import json
import storage
import ../plan { Plan }

live first_copy = storage.slot<Text>("plan.unread", "", from_text: read_as_is, area: :unsent)
pub live is_any_set_aside = @first_copy.found is not none

fn read_as_is(text: Str) -> Text? { copy text }

fn stored(key: Str) -> Text? { Storage.get(:unsent, key) }

// The oldest is first. A longer number is a larger one.
fn copy_keys() -> List<Text> {
  Storage.keys(:unsent).filter(key => key.starts_with("plan.unread")).sorted_by(key => key.size)
}

// The last copy isn't the latest if an earlier text has come back since. So this key names the one
// that is, for as long as `last` is the last.
fn pointer_key(last: Str) -> Text { "latest-as-of.{last}" }

// Runs a save of the plan, and notes if it replaced one that couldn't be read.
pub fn track<E>(save: fn() fails E) {
  replaced = stored("plan")
  save()
  keys = copy_keys()
  if keys.first_where(key => stored(key) == replaced) is some(key) and keys.last() is some(last) {
    _ = Storage.set(:unsent, pointer_key(last), key)
  }
}

pub fn latest() -> Text? {
  if stored("plan") is some(text) and json.try_decode<Plan>(text) is none { return text }
  last = try copy_keys().last()
  stored(stored(pointer_key(last)) else last)
}
