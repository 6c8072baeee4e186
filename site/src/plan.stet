// All that the scheduler has entered. A draft's schedule is worked out from this, and a published
// season's is kept in it.
import json { Json }
import time { Date }
import ./credits { Credits, Price, Prices, is_cost_of }
import ./naming { is_distinct, is_named }
import ./partner { Partner, PartnerId, has_marked_needed, has_marked_unusable, is_within_limit }
import ./publication { Publication, Version, is_given_back }
import ./roster { Roster }
import ./roster_specs {
  balance_after_debt, is_arrival, is_carried_forward, is_debt, is_departure, is_update,
}
import ./runs { Run, covers, has_true_owners, runs_of }
import ./schedule { Schedule, may_own }
import ./season { Season }
import ./sky { Darkness, Night, Site, is_among }
import ./slot { Hold, Owner, record_holds }
import ./statement { Statement, are_statements_of, statements }
import ./swap { SwapOutcome, Swap }
import ./words

pub type ClosedSeason {
  pub readonly season: Season,
  pub readonly prices: Prices,
  pub readonly statements: List<Statement>,
  pub readonly runs: List<Run>,
}
  // A saved season that breaks one of these isn't loaded.
  claim covers(@runs, @season.first_date(), @season.last_date())
  // allow(slow-guard): A telescope has only a handful of partners.
  claim every run in @runs {
    run.nights == run.last.day_number() - run.first.day_number() + 1
      and (run.owner == words.maintenance
        or run.owner == words.nobody
        or any statement in @statements { statement.name == run.owner })
  }
  claim @statements.sum(statement => statement.brought_forward) == 0
  claim @statements.sum(statement => statement.balance) == 0
  claim every position, statement in @statements {
    statement.position == position
      and statement.balance == statement.brought_forward + statement.due - statement.spent
      and is_within_limit(statement.brought_forward)
      and is_within_limit(statement.balance)
  }

pub ClosedSeason is Json

pub type Plan {
  pub readonly season: Season,
  pub readonly site: Site,
  pub readonly roster: Roster,
  pub readonly prices: Prices = Prices {},
  pub readonly holds: Map<Date, Hold> = Map(),
  pub readonly past: List<ClosedSeason> = [],
  pub readonly publication: Publication? = none,        // This is none for a draft.
  pub readonly versions: Map<Season, Version> = Map(),  // Each season's latest, even if withdrawn.
}
  // A night is only reserved for a partner that's here, so a newcomer can't inherit one.
  // allow(slow-guard): A telescope has only a handful of partners.
  claim every _, hold in @holds {
    if hold is :reserved(id) { @roster.has(id) }
  }
  // Seasons only move forward, so none is charged twice.
  // allow(slow-guard): There are only two seasons a year.
  claim every later, closed in @past {
    closed.season.is_before(@season)
      and every earlier in 0..later { @past[earlier].season.is_before(closed.season) }
  }
  // A published season has a version whose balances add up to zero, and a schedule that keeps the
  // rules.
  // allow(slow-guard): A season has only half a year of nights.
  claim if @publication is some(published) {
    @versions.has(@season)
      and published.fits(@roster, nights_at(@site, @season), @holds)
      and published.brought_in.sum() == 0
  }

pub Plan is Json

// The shares and who the partners are can't change while the season is published.
pub data SeasonIsPublished {}

pub fn Plan.new(season: Season, site: Site, roster: Roster) -> Plan {
  Plan { season, site, roster }
}

pub fn Plan.is_published(self) -> Bool { @publication is not none }

// Once a season has been closed, or while it's published, only a close moves the plan on.
pub fn Plan.choose_season(edit self, season: Season) {
  spec is_free = old @past.is_empty() and not (old self).is_published()
  claim identical(self, if is_free { Plan { ..old self, season } } else { old self })

  if @past.is_empty() and not @is_published() { @season = season }
}

pub fn Plan.choose_site(edit self, site: Site) {
  claim identical(
    self,
    if (old self).is_published() { old self } else { Plan { ..old self, site } },
  )

  if not @is_published() { @site = site }
}

pub fn Plan.set_price(edit self, darkness: Darkness, price: Price) {
  claim identical(self, Plan { ..old self, prices: @prices })
  claim every other: Darkness {
    is_set = other == darkness and not @is_published()
    @prices.of(other) == if is_set { price } else { (old @prices).of(other) }
  }

  if not @is_published() { @prices.set(darkness, price) }
}

pub fn Plan.add_partner(edit self, partner: Partner) {
  claim identical(self, Plan { ..old self, roster: @roster })
  claim if succeeds { is_arrival(old @roster.partners, @roster.partners, partner) }
  claim if fails { identical(self, old self) }
  claim succeeds
    == (not @is_published()
      and naming.problem_with(partner.name, partner.tag, old @roster.partners) is none)

  if @is_published() { fail SeasonIsPublished {} }
  @roster.add(partner)
}

// Only the partners have changed, and who has the `count` published nights that their owners ruled out.
spec fn Plan.has_only_given_back(self, before: Plan, count: Int) -> Bool {
  identical(self, Plan { ..before, roster: @roster, publication: @publication })
    and if before.publication is some(earlier) {
      @publication is some(later) and is_given_back(earlier, later, @roster, @nights(), count)
    } else {
      @publication is none and count == 0
    }
}

// Returns how many published nights the partner gave back.
pub fn Plan.update_partner(edit self, partner: Partner) -> ignorable Int {
  spec changes_published_share = (old self).is_published() and any other in old @roster.partners {
    other.id == partner.id and other.share != partner.share
  }

  claim if succeeds {
    @has_only_given_back(old self, result) and not changes_published_share
  }

  claim if succeeds { is_update(old @roster.partners, @roster.partners, partner) }
  claim if fails {
    identical(self, old self)
      and (changes_published_share
        or not is_named(partner.name, partner.tag)
        or any other in @roster.partners {
          other.id != partner.id and not is_distinct(partner.name, partner.tag, other)
        })
  }

  is_reshared =
    @roster.partners.any(other => other.id == partner.id and other.share != partner.share)
  if is_reshared and @is_published() { fail SeasonIsPublished {} }
  @roster.update(partner)
  if edit @publication is some(published) {
    return published.give_back(@roster, nights_at(@site, @season))
  }

  0
}

pub fn Plan.record_debt(edit self, debtor: PartnerId, creditor: PartnerId, amount: Credits) {
  claim identical(self, Plan { ..old self, roster: @roster })
  claim if succeeds and (old @roster).has(debtor) and (old @roster).has(creditor) {
    is_debt(old @roster.partners, @roster.partners, debtor, creditor, amount)
  } else {
    identical(self, old self)
  }

  claim if fails {
    any partner in @roster.partners {
      not is_within_limit(balance_after_debt(partner, debtor, creditor, amount))
    }
  }

  @roster.record_debt(debtor, creditor, amount)
}

pub fn Plan.remove_partner(edit self, id: PartnerId) {
  claim identical(self, Plan { ..old self, roster: @roster, holds: @holds })
  claim if fails { identical(self, old self) }
  claim if @is_published() { fails }
  claim if succeeds and (old @roster).position_of(id) is some(at) {
    is_departure(old @roster.partners, @roster.partners, at)
  } else {
    identical(@roster, old @roster)
  }

  claim if fails and not @is_published() {
    @roster.position_of(id) is some(at) and any partner in @roster.partners.without(at) {
      not is_within_limit(partner.brought_forward + @roster.partners[at].brought_forward)
    }
  }

  // Only the leaver's reservations go.
  claim every date, hold in old @holds { hold == :reserved(id) or @holds.get(date) == hold }
  claim every date, hold in @holds { (old @holds).get(date) == hold }

  if @is_published() { fail SeasonIsPublished {} }
  @roster.remove(id)
  @holds.retain((_, hold) => hold != :reserved(id))
}

// Whether holding `nights` decides the night of `date`. It doesn't for a partner that isn't here,
// or that can't use that night.
spec fn Plan.decides(self, nights: [Night], hold: Hold?, date: Date) -> Bool {
  is_among(date, nights)
    and if hold is some(:reserved(id)) {
      any partner in @roster.partners {
        partner.id == id and partner.can_use(Night.at(@site, date))
      }
    }
}

spec fn Plan.honors(self, hold: Hold?, owner: Owner) -> Bool {
  match hold {
    some(:maintenance) => owner == :maintenance
    some(:empty) => owner == :nobody
    some(:reserved(id)) => owner is :partner(position) and @roster.partners.get(position)?.id == id
    none => owner != :maintenance
  }
}

// A hold of none gives the nights to whoever picks.
//
// This skips the nights that a partner can't use, and returns how many. Reserving one would take it
// from its owner in a published season, and in a draft would move it later, once it became usable.
pub fn Plan.hold(edit self, nights: [Night], hold: Hold?) -> ignorable Int {
  claim result == nights.count(night => not (old self).decides(nights, hold, night.date))
  claim identical(self, Plan { ..old self, holds: @holds, publication: @publication })
  claim every date: Date {
    if (old self).decides(nights, hold, date) {
      @holds.get(date) == hold
    } else {
      @holds.get(date) == (old @holds).get(date)
    }
  }

  // In a published season, just those nights change hands, and the latest version stays as it was.
  claim if old @publication is some(before) {
    @publication is some(after)
      and after == Publication { ..before, owners: after.owners }
      and every at, night in @nights() {
        if (old self).decides(nights, hold, night.date) {
          @honors(hold, after.owners[at])
        } else {
          after.owners[at] == before.owners[at]
        }
      }
  } else {
    @publication is none
  }

  // Whoever picks does so by a Schedule's fair turns.
  claim if hold is none and old @publication is some(before) and @publication is some(after) {
    after.owners == before.share_out(nights, @roster, @nights(), @prices, @holds).owners()
  }

  var given: List<Night> = copy nights
  if hold is some(:reserved(id)) {
    partner = @roster.partners[@roster.position_of(id) else return nights.size]
    given.retain(night => partner.can_use(Night.at(@site, night.date)))
  }

  prove every date: Date {
    is_among(date, given) == (old self).decides(nights, hold, date)
  }

  record_holds(edit @holds, given, hold)
  if edit @publication is some(published) {
    schedule = published.share_out(given, @roster, nights_at(@site, @season), @prices, @holds)
    published.owners = schedule.owners()
  }

  nights.size - given.size
}

// This does nothing in a draft, or if the swap doesn't fit.
pub fn Plan.swap(edit self, swap: Swap) -> ignorable SwapOutcome {
  spec nights = (old self).nights()
  claim identical(self, Plan { ..old self, holds: @holds, publication: @publication })
  claim if old @publication is some(before) and swap.fits(nights.size) {
    @publication is some(after)
      and after == Publication { ..before, owners: after.owners }
      and swap.leads_to(after.owners, @holds, before.owners, old @holds, @roster, nights)
      and result.changed == 2 * swap.count_exchanges(before.owners, @roster, nights)
  } else {
    identical(self, old self) and result.changed == 0
  }

  // No night outside the two stretches changes, and everyone has as many nights as before.
  claim if old @publication is some(before) and @publication is some(after) {
    (every at, night in nights {
      if not (swap.first <= at < swap.first + swap.size
          or swap.other <= at < swap.other + swap.size) {
        after.owners[at] == before.owners[at]
          and @holds.get(night.date) == (old @holds).get(night.date)
      }
    })
      and every owner: Owner {
        after.owners.count_of(owner) == before.owners.count_of(owner)
      }
  }

  all = @nights()
  if swap.fits(all.size) and edit @publication is some(published) {
    return swap.apply(edit published.owners, edit @holds, @roster, all)
  }

  SwapOutcome {}
}

// Returns how many published nights the partner gave back.
pub fn Plan.mark_dates(edit self, id: PartnerId, nights: [Night], is_unusable: Bool) -> ignorable Int {
  claim succeeds and @has_only_given_back(old self, result)
  claim @roster.partners.size == old @roster.partners.size
  claim every i, before in old @roster.partners {
    after = @roster.partners[i]
    identical(after, Partner { ..before, unusable_dates: after.unusable_dates })
  }

  // Those dates are marked or cleared for that partner, and no other mark changes.
  claim every i, before in old @roster.partners {
    every date: Date {
      is_chosen = before.id == id and is_among(date, nights)
      @roster.partners[i].unusable_dates.has(date)
        == if is_chosen { is_unusable } else { before.unusable_dates.has(date) }
    }
  }

  position = @roster.position_of(id) else return 0
  var partner = copy @roster.partners[position]
  for done, night in nights {
    invariant every date: Date {
      was_marked = @roster.partners[position].unusable_dates.has(date)
      partner.unusable_dates.has(date)
        == if is_among(date, nights[..done]) { is_unusable } else { was_marked }
    }

    if is_unusable {
      partner.unusable_dates.add(night.date)
    } else {
      partner.unusable_dates.swap_remove(night.date)
    }
  }

  @update_partner(partner)
}

fn nights_at(site: Site, season: Season) -> List<Night> {
  season.dates().map(date => Night.at(site, date))
}

pub fn Plan.nights(self) -> List<Night> {
  // There's one for each date from the season's first to its last, in order.
  spec first = @season.first_date().day_number()
  claim result.size == @season.last_date().day_number() - first + 1
  claim every at, night in result {
    night.date.day_number() == first + at and night == Night.at(@site, night.date)
  }

  nights_at(@site, @season)
}

// The schedule has this plan's partners, holds and prices. Every night of the season has one slot,
// and so one owner. In a published season, that's the one that the plan has kept.
spec fn Plan.is_source_of(self, schedule: Schedule) -> Bool {
  identical(schedule.roster, @roster)
    and schedule.slots.size == @nights().size
    and every at, slot in schedule.slots {
      slot.night == @nights()[at]
        and slot.hold == @holds.get(slot.night.date)
        and is_cost_of(slot.cost, slot.night, @prices)
        and slot.is_fixed == @is_published()
        and if @publication is some(published) { slot.owner == published.owners[at] }
    }
}

// The season as it stands before the first pick. If it's published, there's nothing to pick.
pub fn Plan.schedule_before_picks(self) -> Schedule {
  fixed: List<Owner?> = if @publication is some(published) {
    published.owners.map(owner => some(owner))
  } else {
    []
  }

  Schedule(@roster, @nights(), @prices, @holds, fixed: fixed)
}

pub fn Plan.schedule_after(self, picks: Size) -> Schedule {
  claim @is_source_of(result)
  claim result.picks.size == picks or (result.picks.size < picks and result.is_over())

  var schedule = @schedule_before_picks()
  schedule.take_turns(picks)
  schedule
}

// The season once every pick has been made. Like any Schedule, it came from fair turns.
pub fn Plan.schedule(self) -> Schedule {
  claim @is_source_of(result)

  // In a draft, the telescope never stands idle on a night that someone could use, unless it was
  // told to, or all who could use it asked to pass, end the season ahead and don't need it.
  claim @is_published() or every slot in result.slots {
    if slot.owner == :nobody and slot.hold != some(:empty) and slot.night.hours >= 1.0 {
      every position, partner in @roster.partners {
        has_marked_unusable(partner, slot.night)
          or (partner.passes_when_ahead
            and result.accounts()[position].balance < 0
            and not has_marked_needed(partner, slot.night))
      }
    }
  }

  var schedule = @schedule_before_picks()
  schedule.finish()
  schedule
}

// The season's latest version, or 0 if it has never been published.
pub fn Plan.version(self) -> Int { @versions.get(@season) else 0 }

// This is none if there's nothing new to publish, or if a file has used the largest number.
pub fn Plan.next_version(self) -> Version? {
  spec is_unchanged = @publication is some(published) and published.count_changed() == 0
  claim (result is none) == (is_unchanged or @version() == Int.max_value())
  claim if result is some(next) { next == @version() + 1 }

  if @publication is some(published) and published.owners == published.sent { return none }
  try @version().checked_add(1)
}

// Makes the schedule as it stands the next version.
pub fn Plan.publish(edit self) {
  claim if (old self).next_version() is some(version) {
    identical(self, Plan { ..old self, publication: @publication, versions: @versions })
      and @version() == version
      and @publication is some(published)
      and published.owners == (old self).schedule().owners()
      and published.sent == published.owners
      and published.brought_in == @roster.partners.map(partner => partner.brought_forward)
  } else {
    identical(self, old self)
  }

  claim every other: Season {
    other == @season or @versions.get(other) == (old @versions).get(other)
  }

  version = @next_version() else return
  schedule = @schedule()
  published = Publication.of(schedule)
  prove every at, night in @nights() {
    may_own(published.owners[at], night, @holds.get(night.date), @roster)
  }

  @publication = published
  @versions[@season] = version
}

pub fn Plan.withdraw(edit self) {
  claim identical(self, Plan { ..old self, publication: none })

  @publication = none
}

// Files this season away, and begins the next as a draft, with its balances.
pub fn Plan.close_season(edit self) {
  spec accounts = (old self).schedule().accounts()
  claim if succeeds and (old @season).next() is some(next) {
    identical(self, Plan {
      ..old self,
      season: next,
      roster: @roster,
      past: @past,
      publication: none,
    })
      and is_carried_forward(old @roster.partners, @roster.partners, accounts)
      and @past.last() is some(closed)
      and @past == old @past + [closed]
      and closed.season == old @season
      and closed.prices == @prices
      and are_statements_of(closed.statements, (old self).schedule())
      and has_true_owners(closed.runs, (old self).schedule())
  } else {
    identical(self, old self)
  }

  claim if fails {
    any account in accounts { not is_within_limit(account.balance) }
  }

  // No season is charged twice.
  claim every later, closed in @past {
    every earlier in 0..later { @past[earlier].season != closed.season }
  }

  next = @season.next() else return
  schedule = @schedule()
  @roster.carry_forward(schedule.spent)
  @past.push(ClosedSeason {
    season: @season,
    prices: @prices,
    statements: statements(schedule),
    runs: runs_of(schedule),
  })

  @season = next
  @publication = none
}
