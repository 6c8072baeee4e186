// Says which of the selected nights are ruled out by a month's wish, which no date's mark shows.
import ./partner { Partner }
import ./sky { Night }
import ./words

// This is none if no partner's wish rules out any of the nights.
pub fn ruled_out(partners: [Partner], nights: [Night]) -> Text? {
  // Partners whose wishes rule out equally many nights are named together.
  var tags_by_count = Map<Int, List<Text>>()
  for partner in partners {
    count = count_ruled_out(partner, nights)
    if count > 0 { tags_by_count.get_or_insert(count, []).push(partner.tag) }
  }

  if tags_by_count.is_empty() { return none }
  parts = tags_by_count.map((count, tags) => "{some_of(nights, count)} for {words.listed(tags)}")
  "The month's wish rules out {parts.join("; ")}."
}

// What to say once the partner's marks on the nights are cleared, if its wish still covers any.
pub fn still_ruled_out(partner: Partner, nights: [Night]) -> Text? {
  count = count_ruled_out(partner, nights)
  if count == 0 { return none }
  marks = if nights.size == 1 { "The mark is" } else { "The marks are" }
  "{marks} gone, but {partner.name}'s wish for the month still rules out {some_of(nights, count)}. "
    + "Edit the partner to change that."
}

fn count_ruled_out(partner: Partner, nights: [Night]) -> Int {
  nights.count(night => partner.month_wish(night) == :unusable)
}

fn some_of(nights: [Night], count: Int) -> Text {
  if nights.size == 1 { return "this night" }
  if count == nights.size { "these nights" } else { "{count} of these nights" }
}
