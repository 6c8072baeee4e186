// Keeps partners easy to tell apart.
import unicode
import ./partner { Color, Partner }
import ./words

pub const max_tag_length = 3

// Returns the tag that was typed, or else the name's first letters.
pub fn tag_for(name: Str, typed: Str) -> Text {
  source = if unicode.trim(typed).is_empty() { name } else { typed }
  var tag = ""
  for letter in unicode.upper(unicode.trim(source)).chars {
    if not letter.is_space() and tag.char_count() < max_tag_length { tag.push_char(letter) }
  }

  tag
}

pub fn is_named(name: Str, tag: Str) -> Bool {
  not unicode.trim(name).is_empty() and not unicode.trim(tag).is_empty()
}

// Names that differ only in case, or in the spaces around them, are the same name.
pub fn is_distinct(name: Str, tag: Str, other: Partner) -> Bool {
  unicode.name_key(name) != unicode.name_key(other.name) and tag != other.tag
}

pub fn problem_with(name: Str, tag: Str, others: [Partner]) -> Text? {
  claim (result is none)
    == (is_named(name, tag) and every other in others { is_distinct(name, tag, other) })

  if unicode.trim(name).is_empty() { return "Give the partner a name." }
  if unicode.trim(tag).is_empty() { return "Give the partner a tag." }
  if others.any(other => unicode.name_key(other.name) == unicode.name_key(name)) {
    return "Another partner has that name."
  }

  twin = try others.first_where(other => other.tag == tag)
  "{twin.name} already has the tag {tag}."
}

// What's typed is held to more than a saved plan is, since refusing that would lock its owner out.
pub fn problem_with_typed(name: Str, tag: Str, others: [Partner]) -> Text? {
  (seen_name, seen_tag) = (as_seen(name), as_seen(tag))
  for word in [words.maintenance, words.nobody] {
    if unicode.equals_no_case(seen_name, word) { return "The calendar uses the name {word}." }
  }

  if seen_tag == words.nobody_tag { return "The calendar uses that tag for nobody." }
  seen =
    others.map(other => Partner { ..other, name: as_seen(other.name), tag: as_seen(other.tag) })
  problem_with(seen_name, seen_tag, seen)
}

// Leaves out the differences that a reader can't see.
fn as_seen(text: Str) -> Text {
  var visible = ""
  for letter in text.chars {
    if not unicode.is_default_ignorable(letter) { visible.push_char(letter) }
  }

  unicode.nfc(unicode.words(visible).join(" "))
}

pub fn least_used_color(partners: [Partner]) -> Color {
  Color.all.min_by(color => partners.count(partner => partner.color == color)) else :amber
}

expect tag_for("U of Tokyo", "") == "UOF"
expect tag_for("U of Tokyo", " ut ") == "UT"
expect tag_for("École", "") == "ÉCO"
