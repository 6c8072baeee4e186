// Changes to the partners: who they are, what they can use and what they owe.
part of plan

// The shares and who the partners are can't change while the season is published.
pub data SeasonIsPublished {}

pub fn Plan.add_partner(edit self, partner: Partner) {
  claim identical(self, Plan { ..old self, roster: @roster })
  claim if succeeds { is_arrival(old @roster.partners, @roster.partners, partner) }
  claim if fails { identical(self, old self) }
  claim succeeds
    == (not @is_published()
      and naming.problem_with(partner.name, partner.tag, old @roster.partners) is none)

  if @is_published() { fail SeasonIsPublished {} }
  @roster.add(partner)
}

// Only the partners have changed, and who has the `count` published nights that their owners ruled
// out.
spec fn Plan.has_only_given_back(self, before: Plan, count: Int) -> Bool {
  identical(self, Plan { ..before, roster: @roster, publication: @publication })
    and if before.publication is some(earlier) {
      @publication is some(later) and is_given_back(earlier, later, @roster, @nights(), count)
    } else {
      @publication is none and count == 0
    }
}

// Returns how many published nights the partner gave back.
pub fn Plan.update_partner(edit self, partner: Partner) -> ignorable Int {
  spec changes_published_share = (old self).is_published() and any other in old @roster.partners {
    other.id == partner.id and other.share != partner.share
  }

  claim if succeeds {
    @has_only_given_back(old self, result) and not changes_published_share
  }

  claim if succeeds { is_update(old @roster.partners, @roster.partners, partner) }
  claim if fails {
    identical(self, old self)
      and (changes_published_share
        or not is_named(partner.name, partner.tag)
        or any other in @roster.partners {
          other.id != partner.id and not is_distinct(partner.name, partner.tag, other)
        })
  }

  is_reshared =
    @roster.partners.any(other => other.id == partner.id and other.share != partner.share)
  if is_reshared and @is_published() { fail SeasonIsPublished {} }
  @roster.update(partner)
  if edit @publication is some(published) {
    return published.give_back(@roster, nights_at(@site, @season))
  }

  0
}

// Returns how many published nights the partner gave back.
pub fn Plan.mark_dates(
  edit self,
  id: PartnerId,
  nights: [Night],
  is_unusable: Bool,
) -> ignorable Int {
  claim succeeds and @has_only_given_back(old self, result)
  claim @roster.partners.size == old @roster.partners.size
  claim every i, before in old @roster.partners {
    after = @roster.partners[i]
    identical(after, Partner { ..before, unusable_dates: after.unusable_dates })
  }

  // Those dates are marked or cleared for that partner, and no other mark changes.
  claim every i, before in old @roster.partners {
    every date: Date {
      is_chosen = before.id == id and is_among(date, nights)
      @roster.partners[i].unusable_dates.has(date)
        == if is_chosen { is_unusable } else { before.unusable_dates.has(date) }
    }
  }

  position = @roster.position_of(id) else return 0
  var partner = copy @roster.partners[position]
  for done, night in nights {
    invariant every date: Date {
      was_marked = @roster.partners[position].unusable_dates.has(date)
      partner.unusable_dates.has(date)
        == if is_among(date, nights[..done]) { is_unusable } else { was_marked }
    }

    if is_unusable {
      partner.unusable_dates.add(night.date)
    } else {
      partner.unusable_dates.swap_remove(night.date)
    }
  }

  @update_partner(partner)
}

pub fn Plan.record_debt(edit self, debtor: PartnerId, creditor: PartnerId, amount: Credits) {
  claim identical(self, Plan { ..old self, roster: @roster })
  claim if succeeds and (old @roster).has(debtor) and (old @roster).has(creditor) {
    is_debt(old @roster.partners, @roster.partners, debtor, creditor, amount)
  } else {
    identical(self, old self)
  }

  claim if fails {
    any partner in @roster.partners {
      not is_within_limit(balance_after_debt(partner, debtor, creditor, amount))
    }
  }

  @roster.record_debt(debtor, creditor, amount)
}

pub fn Plan.remove_partner(edit self, id: PartnerId) {
  claim identical(self, Plan { ..old self, roster: @roster, holds: @holds })
  claim if fails { identical(self, old self) }
  claim if @is_published() { fails }
  claim if succeeds and (old @roster).position_of(id) is some(at) {
    is_departure(old @roster.partners, @roster.partners, at)
  } else {
    identical(@roster, old @roster)
  }

  claim if fails and not @is_published() {
    @roster.position_of(id) is some(at) and any partner in @roster.partners.without(at) {
      not is_within_limit(partner.brought_forward + @roster.partners[at].brought_forward)
    }
  }

  // Only the leaver's reservations go.
  claim every date, hold in old @holds { hold == :reserved(id) or @holds.get(date) == hold }
  claim every date, hold in @holds { (old @holds).get(date) == hold }

  if @is_published() { fail SeasonIsPublished {} }
  @roster.remove(id)
  @holds.retain((_, hold) => hold != :reserved(id))
}
