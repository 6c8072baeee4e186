// All that the scheduler has entered. A draft's schedule is worked out from this, and a published
// season's is kept in it.
//
// This file has the plan, its schedule, and its season, site and prices. The other ways to change
// it are in plan/.
part plan/partners, plan/holds, plan/publishing, plan/closing

import json { Json }
import time { Date }
import ./closed_season { ClosedSeason }
import ./credits { Credits, Price, Prices, is_cost_of }
import ./naming { is_distinct, is_named }
import ./partner { Partner, PartnerId, has_marked_needed, has_marked_unusable, is_within_limit }
import ./publication { Publication, Version, is_given_back }
import ./roster { Roster }
import ./roster_specs {
  balance_after_debt, is_arrival, is_carried_forward, is_debt, is_departure, is_update,
}
import ./runs { has_true_owners }
import ./schedule { Schedule, may_own }
import ./season { Season }
import ./sky { Darkness, Night, Site, is_among }
import ./slot { Hold, Owner, record_holds }
import ./statement { are_statements_of }
import ./swap { Swap, SwapOutcome }

pub type Plan {
  pub readonly season: Season,
  pub readonly site: Site,
  pub readonly roster: Roster,
  pub readonly prices: Prices = Prices {},
  pub readonly holds: Map<Date, Hold> = Map(),
  pub readonly past: List<ClosedSeason> = [],
  pub readonly publication: Publication? = none,        // This is none for a draft.
  pub readonly versions: Map<Season, Version> = Map(),  // Each season's latest, even if withdrawn.
}
  // A night is only reserved for a partner that's here, so a newcomer can't inherit one.
  // allow(slow-guard): A telescope has only a handful of partners.
  claim every _, hold in @holds {
    if hold is :reserved(id) { @roster.has(id) }
  }
  // Seasons only move forward, so none is charged twice.
  // allow(slow-guard): There are only two seasons a year.
  claim every later, closed in @past {
    closed.season.is_before(@season)
      and every earlier in 0..later { @past[earlier].season.is_before(closed.season) }
  }
  // A published season has a version whose balances add up to zero, and a schedule that keeps the
  // rules.
  // allow(slow-guard): A season has only half a year of nights.
  claim if @publication is some(published) {
    @versions.has(@season)
      and published.fits(@roster, nights_at(@site, @season), @holds)
      and published.brought_in.sum() == 0
  }

pub Plan is Json

pub fn Plan.new(season: Season, site: Site, roster: Roster) -> Plan {
  Plan { season, site, roster }
}

pub fn Plan.is_published(self) -> Bool { @publication is not none }

fn nights_at(site: Site, season: Season) -> List<Night> {
  season.dates().map(date => Night.at(site, date))
}

pub fn Plan.nights(self) -> List<Night> {
  // There's one for each date from the season's first to its last, in order.
  spec first = @season.first_date().day_number()
  claim result.size == @season.last_date().day_number() - first + 1
  claim every at, night in result {
    night.date.day_number() == first + at and night == Night.at(@site, night.date)
  }

  nights_at(@site, @season)
}

// The schedule has this plan's partners, holds and prices. Every night of the season has one slot,
// and so one owner. In a published season, that's the one that the plan has kept.
spec fn Plan.is_source_of(self, schedule: Schedule) -> Bool {
  identical(schedule.roster, @roster)
    and schedule.slots.size == @nights().size
    and every at, slot in schedule.slots {
      slot.night == @nights()[at]
        and slot.hold == @holds.get(slot.night.date)
        and is_cost_of(slot.cost, slot.night, @prices)
        and slot.is_fixed == @is_published()
        and if @publication is some(published) { slot.owner == published.owners[at] }
    }
}

// The season as it stands before the first pick. If it's published, there's nothing to pick.
pub fn Plan.schedule_before_picks(self) -> Schedule {
  fixed: List<Owner?> = if @publication is some(published) {
    published.owners.map(owner => some(owner))
  } else {
    []
  }

  Schedule(@roster, @nights(), @prices, @holds, fixed: fixed)
}

pub fn Plan.schedule_after(self, picks: Size) -> Schedule {
  claim @is_source_of(result)
  claim result.picks.size == picks or (result.picks.size < picks and result.is_over())

  var schedule = @schedule_before_picks()
  schedule.take_turns(picks)
  schedule
}

// The season once every pick has been made. Like any Schedule, it came from fair turns.
pub fn Plan.schedule(self) -> Schedule {
  claim @is_source_of(result)

  // In a draft, the telescope never stands idle on a night that someone could use, unless it was
  // told to, or all who could use it asked to pass, end the season ahead and don't need it.
  claim @is_published() or every slot in result.slots {
    if slot.owner == :nobody and slot.hold != some(:empty) and slot.night.hours >= 1.0 {
      every position, partner in @roster.partners {
        has_marked_unusable(partner, slot.night)
          or (partner.passes_when_ahead
            and result.accounts()[position].balance < 0
            and not has_marked_needed(partner, slot.night))
      }
    }
  }

  var schedule = @schedule_before_picks()
  schedule.finish()
  schedule
}

// Once a season has been closed, or while it's published, only a close moves the plan on.
pub fn Plan.choose_season(edit self, season: Season) {
  spec is_free = old @past.is_empty() and not (old self).is_published()
  claim identical(self, if is_free { Plan { ..old self, season } } else { old self })

  if @past.is_empty() and not @is_published() { @season = season }
}

pub fn Plan.choose_site(edit self, site: Site) {
  claim identical(
    self,
    if (old self).is_published() { old self } else { Plan { ..old self, site } },
  )

  if not @is_published() { @site = site }
}

pub fn Plan.set_price(edit self, darkness: Darkness, price: Price) {
  claim identical(self, Plan { ..old self, prices: @prices })
  claim every other: Darkness {
    is_set = other == darkness and not @is_published()
    @prices.of(other) == if is_set { price } else { (old @prices).of(other) }
  }

  if not @is_published() { @prices.set(darkness, price) }
}
