// Deciding nights by hand: giving them, and swapping them in a published season.
part of plan

// Whether holding `nights` decides the night of `date`. It doesn't for a partner that isn't here,
// or that can't use that night.
spec fn Plan.decides(self, nights: [Night], hold: Hold?, date: Date) -> Bool {
  is_among(date, nights)
    and if hold is some(:reserved(id)) {
      any partner in @roster.partners {
        partner.id == id and partner.can_use(Night.at(@site, date))
      }
    }
}

spec fn Plan.honors(self, hold: Hold?, owner: Owner) -> Bool {
  match hold {
    some(:maintenance) => owner == :maintenance
    some(:empty) => owner == :nobody
    some(:reserved(id)) => owner is :partner(position) and @roster.partners.get(position)?.id == id
    none => owner != :maintenance
  }
}

// A hold of none gives the nights to whoever picks.
//
// This skips the nights that a partner can't use, and returns how many. Reserving one would take it
// from its owner in a published season, and in a draft would move it later, once it became usable.
pub fn Plan.hold(edit self, nights: [Night], hold: Hold?) -> ignorable Int {
  claim result == nights.count(night => not (old self).decides(nights, hold, night.date))
  claim identical(self, Plan { ..old self, holds: @holds, publication: @publication })
  claim every date: Date {
    if (old self).decides(nights, hold, date) {
      @holds.get(date) == hold
    } else {
      @holds.get(date) == (old @holds).get(date)
    }
  }

  // In a published season, just those nights change hands, and the latest version stays as it was.
  claim if old @publication is some(before) {
    @publication is some(after)
      and after == Publication { ..before, owners: after.owners }
      and every at, night in @nights() {
        if (old self).decides(nights, hold, night.date) {
          @honors(hold, after.owners[at])
        } else {
          after.owners[at] == before.owners[at]
        }
      }
  } else {
    @publication is none
  }

  // Whoever picks does so by a Schedule's fair turns.
  claim if hold is none and old @publication is some(before) and @publication is some(after) {
    after.owners == before.share_out(nights, @roster, @nights(), @prices, @holds).owners()
  }

  var given: List<Night> = copy nights
  if hold is some(:reserved(id)) {
    partner = @roster.partners[@roster.position_of(id) else return nights.size]
    given.retain(night => partner.can_use(Night.at(@site, night.date)))
  }

  prove every date: Date {
    is_among(date, given) == (old self).decides(nights, hold, date)
  }

  record_holds(edit @holds, given, hold)
  if edit @publication is some(published) {
    schedule = published.share_out(given, @roster, nights_at(@site, @season), @prices, @holds)
    published.owners = schedule.owners()
  }

  nights.size - given.size
}

// This does nothing in a draft, or if the swap doesn't fit.
pub fn Plan.swap(edit self, swap: Swap) -> ignorable SwapOutcome {
  spec nights = (old self).nights()
  claim identical(self, Plan { ..old self, holds: @holds, publication: @publication })
  claim if old @publication is some(before) and swap.fits(nights.size) {
    @publication is some(after)
      and after == Publication { ..before, owners: after.owners }
      and swap.leads_to(after.owners, @holds, before.owners, old @holds, @roster, nights)
      and result.changed == 2 * swap.count_exchanges(before.owners, @roster, nights)
  } else {
    identical(self, old self) and result.changed == 0
  }

  // No night outside the two stretches changes, and everyone has as many nights as before.
  claim if old @publication is some(before) and @publication is some(after) {
    (every at, night in nights {
      if not (swap.first <= at < swap.first + swap.size
          or swap.other <= at < swap.other + swap.size) {
        after.owners[at] == before.owners[at]
          and @holds.get(night.date) == (old @holds).get(night.date)
      }
    })
      and every owner: Owner {
        after.owners.count_of(owner) == before.owners.count_of(owner)
      }
  }

  all = @nights()
  if swap.fits(all.size) and edit @publication is some(published) {
    return swap.apply(edit published.owners, edit @holds, @roster, all)
  }

  SwapOutcome {}
}
