// All that the scheduler has entered. The open season's schedule is worked out from this.
import json { Json }
import time { Date }
import ./credits { Credits, Prices }
import ./draft { Draft }
import ./partner { Partner, PartnerId, has_marked_unusable, is_within_limit }
import ./roster { Roster }
import ./runs { Run, runs_of }
import ./season { Season }
import ./sky { Night, Site }
import ./slot { Hold }
import ./statement { Statement, statements }

pub type ClosedSeason {
  pub readonly season: Season,
  pub readonly prices: Prices,
  pub readonly statements: List<Statement>,
  pub readonly runs: List<Run>,
}
  // A saved season that breaks one of these isn't loaded.
  claim @statements.sum(statement => statement.balance) == 0
  claim every position, statement in @statements {
    statement.position == position
      and statement.balance == statement.brought_forward + statement.due - statement.spent
      and is_within_limit(statement.balance)
  }

pub ClosedSeason is Json

pub type Plan {
  pub season: Season,
  pub site: Site,
  pub readonly roster: Roster,
  pub prices: Prices = Prices {},
  pub readonly holds: Map<Date, Hold> = Map(),
  pub readonly past: List<ClosedSeason> = [],
}
  // A night is only reserved for a partner that's here, so a newcomer can't inherit one.
  // allow(slow-guard): A telescope has only a handful of partners.
  claim every _, hold in @holds {
    if hold is :reserved(id) { @roster.has(id) }
  }

pub Plan is Json

pub fn Plan.new(season: Season, site: Site, roster: Roster) -> Plan {
  Plan { season, site, roster }
}

pub fn Plan.add_partner(edit self, partner: Partner) { @roster.add(partner) }

pub fn Plan.update_partner(edit self, partner: Partner) { @roster.update(partner) }

pub fn Plan.record_debt(edit self, debtor: PartnerId, creditor: PartnerId, amount: Credits) {
  @roster.record_debt(debtor, creditor, amount)
}

pub fn Plan.remove_partner(edit self, id: PartnerId) {
  @roster.remove(id)
  @holds.retain((_, hold) => hold != :reserved(id))
}

// A hold of none gives the nights back to the draft.
pub fn Plan.hold(edit self, nights: [Night], hold: Hold?) {
  if hold is some(:reserved(id)) and not @roster.has(id) { return }
  for night in nights {
    if hold is some(kind) { @holds[night.date] = kind } else { _ = @holds.swap_remove(night.date) }
  }
}

pub fn Plan.mark_dates(edit self, id: PartnerId, nights: [Night], is_unusable: Bool) {
  position = @roster.position_of(id) else return
  var partner = copy @roster.partners[position]
  for night in nights {
    if is_unusable {
      partner.unusable_dates.add(night.date)
    } else {
      partner.unusable_dates.swap_remove(night.date)
    }
  }

  @roster.update(partner)
}

pub fn Plan.nights(self) -> List<Night> { @season.dates().map(date => Night.at(@site, date)) }

// The season as it stands before the first pick.
pub fn Plan.start_draft(self) -> Draft { Draft(@roster, @nights(), @prices, @holds) }

pub fn Plan.draft_after(self, picks: Size) -> Draft {
  var draft = @start_draft()
  draft.take_turns(picks)
  draft
}

// The season once every pick has been made.
pub fn Plan.schedule(self) -> Draft {
  claim identical(result.roster, @roster)

  // Every night of the season has one slot, and so one owner.
  claim result.slots.size == @nights().size
  claim every at, slot in result.slots {
    slot.night == @nights()[at] and slot.hold == @holds.get(slot.night.date)
  }

  // The telescope never stands idle on a night that someone could use, unless it was told to.
  claim every slot in result.slots {
    if slot.owner == :nobody and slot.hold != some(:empty) and slot.night.hours >= 1.0 {
      every partner in @roster.partners { has_marked_unusable(partner, slot.night) }
    }
  }

  var draft = @start_draft()
  draft.finish()
  draft
}

// Files this season away, and begins the next with its balances.
pub fn Plan.close_season(edit self) {
  spec accounts = (old self).schedule().accounts()
  claim if succeeds and (old @season).next() is some(next) {
    @season == next
      and every i, account in accounts { @roster.partners[i].brought_forward == account.balance }
  }

  claim if fails {
    identical(self, old self) and any account in accounts { not is_within_limit(account.balance) }
  }

  next = @season.next() else return
  schedule = @schedule()
  @roster.carry_forward(schedule.spent)
  @past.push(ClosedSeason {
    season: @season,
    prices: @prices,
    statements: statements(schedule),
    runs: runs_of(schedule),
  })

  @season = next
}
