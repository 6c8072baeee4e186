// All that the scheduler has entered. The open season's schedule is worked out from this.
import json { Json }
import time { Date }
import ./changes {
  balance_after_debt, is_arrival, is_carried_forward, is_debt, is_departure, is_update,
}
import ./credits { Credits, Price, Prices, is_cost_of }
import ./draft { Draft }
import ./naming { is_distinct, is_named }
import ./partner { Partner, PartnerId, has_marked_needed, has_marked_unusable, is_within_limit }
import ./roster { Roster }
import ./runs { Run, covers, has_true_owners, runs_of }
import ./season { Season }
import ./sky { Darkness, Night, Site }
import ./slot { Hold }
import ./statement { Statement, are_statements_of, statements }
import ./words

pub type ClosedSeason {
  pub readonly season: Season,
  pub readonly prices: Prices,
  pub readonly statements: List<Statement>,
  pub readonly runs: List<Run>,
}
  // A saved season that breaks one of these isn't loaded.
  claim covers(@runs, @season.first_date(), @season.last_date())
  // allow(slow-guard): A telescope has only a handful of partners.
  claim every run in @runs {
    run.nights == run.last.day_number() - run.first.day_number() + 1
      and (run.owner == words.maintenance
        or run.owner == words.nobody
        or any statement in @statements { statement.name == run.owner })
  }
  claim @statements.sum(statement => statement.brought_forward) == 0
  claim @statements.sum(statement => statement.balance) == 0
  claim every position, statement in @statements {
    statement.position == position
      and statement.balance == statement.brought_forward + statement.due - statement.spent
      and is_within_limit(statement.brought_forward)
      and is_within_limit(statement.balance)
  }

pub ClosedSeason is Json

pub type Plan {
  pub readonly season: Season,
  pub readonly site: Site,
  pub readonly roster: Roster,
  pub readonly prices: Prices = Prices {},
  pub readonly holds: Map<Date, Hold> = Map(),
  pub readonly past: List<ClosedSeason> = [],
}
  // A night is only reserved for a partner that's here, so a newcomer can't inherit one.
  // allow(slow-guard): A telescope has only a handful of partners.
  claim every _, hold in @holds {
    if hold is :reserved(id) { @roster.has(id) }
  }
  // Seasons only move forward, so none is charged twice.
  // allow(slow-guard): There are only two seasons a year.
  claim every later, closed in @past {
    closed.season.is_before(@season)
      and every earlier in 0..later { @past[earlier].season.is_before(closed.season) }
  }

pub Plan is Json

pub fn Plan.new(season: Season, site: Site, roster: Roster) -> Plan {
  Plan { season, site, roster }
}

// Once a season has been closed, only another close moves the plan on.
pub fn Plan.choose_season(edit self, season: Season) {
  claim identical(self, if old @past.is_empty() { Plan { ..old self, season } } else { old self })

  if @past.is_empty() { @season = season }
}

pub fn Plan.choose_site(edit self, site: Site) {
  claim identical(self, Plan { ..old self, site })

  @site = site
}

pub fn Plan.set_price(edit self, darkness: Darkness, price: Price) {
  claim identical(self, Plan { ..old self, prices: @prices })
  claim every other: Darkness {
    @prices.of(other) == if other == darkness { price } else { (old @prices).of(other) }
  }

  @prices.set(darkness, price)
}

pub fn Plan.add_partner(edit self, partner: Partner) {
  claim identical(self, Plan { ..old self, roster: @roster })
  claim if succeeds { is_arrival(old @roster.partners, @roster.partners, partner) }
  claim if fails { identical(self, old self) }
  claim succeeds == (naming.problem_with(partner.name, partner.tag, old @roster.partners) is none)

  @roster.add(partner)
}

pub fn Plan.update_partner(edit self, partner: Partner) {
  claim identical(self, Plan { ..old self, roster: @roster })
  claim if succeeds { is_update(old @roster.partners, @roster.partners, partner) }
  claim if fails {
    identical(self, old self)
      and (not is_named(partner.name, partner.tag) or any other in @roster.partners {
        other.id != partner.id and not is_distinct(partner.name, partner.tag, other)
      })
  }

  @roster.update(partner)
}

pub fn Plan.record_debt(edit self, debtor: PartnerId, creditor: PartnerId, amount: Credits) {
  claim identical(self, Plan { ..old self, roster: @roster })
  claim if succeeds and (old @roster).has(debtor) and (old @roster).has(creditor) {
    is_debt(old @roster.partners, @roster.partners, debtor, creditor, amount)
  } else {
    identical(self, old self)
  }

  claim if fails {
    any partner in @roster.partners {
      not is_within_limit(balance_after_debt(partner, debtor, creditor, amount))
    }
  }

  @roster.record_debt(debtor, creditor, amount)
}

pub fn Plan.remove_partner(edit self, id: PartnerId) {
  claim identical(self, Plan { ..old self, roster: @roster, holds: @holds })
  claim if fails { identical(self, old self) }
  claim if succeeds and (old @roster).position_of(id) is some(at) {
    is_departure(old @roster.partners, @roster.partners, at)
  } else {
    identical(@roster, old @roster)
  }

  claim if fails {
    @roster.position_of(id) is some(at) and any partner in @roster.partners.without(at) {
      not is_within_limit(partner.brought_forward + @roster.partners[at].brought_forward)
    }
  }

  // Only the leaver's reservations go.
  claim every date, hold in old @holds { hold == :reserved(id) or @holds.get(date) == hold }
  claim every date, hold in @holds { (old @holds).get(date) == hold }

  @roster.remove(id)
  @holds.retain((_, hold) => hold != :reserved(id))
}

spec fn is_among(date: Date, nights: [Night]) -> Bool {
  any night in nights { night.date == date }
}

// A hold of none gives the nights back to the draft.
pub fn Plan.hold(edit self, nights: [Night], hold: Hold?) {
  claim identical(self, Plan { ..old self, holds: @holds })
  spec is_for_stranger = hold is some(:reserved(id)) and not (old @roster).has(id)
  claim every date: Date {
    if is_among(date, nights) and not is_for_stranger {
      @holds.get(date) == hold
    } else {
      @holds.get(date) == (old @holds).get(date)
    }
  }

  if hold is some(:reserved(id)) and not @roster.has(id) { return }
  for night in nights {
    if hold is some(kind) { @holds[night.date] = kind } else { _ = @holds.swap_remove(night.date) }
  }
}

pub fn Plan.mark_dates(edit self, id: PartnerId, nights: [Night], is_unusable: Bool) {
  claim succeeds
  claim identical(self, Plan { ..old self, roster: @roster })
  claim @roster.partners.size == old @roster.partners.size
  claim every i, before in old @roster.partners {
    after = @roster.partners[i]
    identical(after, Partner { ..before, unusable_dates: after.unusable_dates })
  }

  // Those dates are marked or cleared for that partner, and no other mark changes.
  claim every i, before in old @roster.partners {
    every date: Date {
      is_chosen = before.id == id and is_among(date, nights)
      @roster.partners[i].unusable_dates.has(date)
        == if is_chosen { is_unusable } else { before.unusable_dates.has(date) }
    }
  }

  position = @roster.position_of(id) else return
  var partner = copy @roster.partners[position]
  for done, night in nights {
    invariant every date: Date {
      was_marked = @roster.partners[position].unusable_dates.has(date)
      partner.unusable_dates.has(date)
        == if is_among(date, nights[..done]) { is_unusable } else { was_marked }
    }

    if is_unusable {
      partner.unusable_dates.add(night.date)
    } else {
      partner.unusable_dates.swap_remove(night.date)
    }
  }

  @roster.update(partner)
}

pub fn Plan.nights(self) -> List<Night> {
  // There's one for each date from the season's first to its last, in order.
  spec first = @season.first_date().day_number()
  claim result.size == @season.last_date().day_number() - first + 1
  claim every at, night in result {
    night.date.day_number() == first + at and night == Night.at(@site, night.date)
  }

  @season.dates().map(date => Night.at(@site, date))
}

// The draft has this plan's partners, holds and prices. Every night of the season has one slot,
// and so one owner.
spec fn Plan.is_source_of(self, draft: Draft) -> Bool {
  identical(draft.roster, @roster)
    and draft.slots.size == @nights().size
    and every at, slot in draft.slots {
      slot.night == @nights()[at]
        and slot.hold == @holds.get(slot.night.date)
        and is_cost_of(slot.cost, slot.night, @prices)
    }
}

// The season as it stands before the first pick.
pub fn Plan.start_draft(self) -> Draft { Draft(@roster, @nights(), @prices, @holds) }

pub fn Plan.draft_after(self, picks: Size) -> Draft {
  claim @is_source_of(result)
  claim result.picks.size == picks or (result.picks.size < picks and result.is_over())

  var draft = @start_draft()
  draft.take_turns(picks)
  draft
}

// The season once every pick has been made. Like any Draft, it came from fair turns.
pub fn Plan.schedule(self) -> Draft {
  claim @is_source_of(result)

  // The telescope never stands idle on a night that someone could use, unless it was told to, or
  // all who could use it asked to pass, end the season ahead and don't need it.
  claim every slot in result.slots {
    if slot.owner == :nobody and slot.hold != some(:empty) and slot.night.hours >= 1.0 {
      every position, partner in @roster.partners {
        has_marked_unusable(partner, slot.night)
          or (partner.passes_when_ahead
            and result.accounts()[position].balance < 0
            and not has_marked_needed(partner, slot.night))
      }
    }
  }

  var draft = @start_draft()
  draft.finish()
  draft
}

// Files this season away, and begins the next with its balances.
pub fn Plan.close_season(edit self) {
  spec accounts = (old self).schedule().accounts()
  claim if succeeds and (old @season).next() is some(next) {
    identical(self, Plan { ..old self, season: next, roster: @roster, past: @past })
      and is_carried_forward(old @roster.partners, @roster.partners, accounts)
      and @past.last() is some(closed)
      and @past == old @past + [closed]
      and closed.season == old @season
      and closed.prices == @prices
      and are_statements_of(closed.statements, (old self).schedule())
      and has_true_owners(closed.runs, (old self).schedule())
  } else {
    identical(self, old self)
  }

  claim if fails {
    any account in accounts { not is_within_limit(account.balance) }
  }

  // No season is charged twice.
  claim every later, closed in @past {
    every earlier in 0..later { @past[earlier].season != closed.season }
  }

  next = @season.next() else return
  schedule = @schedule()
  @roster.carry_forward(schedule.spent)
  @past.push(ClosedSeason {
    season: @season,
    prices: @prices,
    statements: statements(schedule),
    runs: runs_of(schedule),
  })

  @season = next
}
