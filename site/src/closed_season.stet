// What's kept of a season once its balances have been carried into the next.
import json { Json }
import ./credits { Prices }
import ./partner { is_within_limit }
import ./runs { Run, covers, runs_of }
import ./schedule { Schedule }
import ./season { Season }
import ./statement { Statement, statements }
import ./words

pub type ClosedSeason {
  pub readonly season: Season,
  pub readonly prices: Prices,
  pub readonly statements: List<Statement>,
  pub readonly runs: List<Run>,
}
  // A saved season that breaks one of these isn't loaded.
  claim covers(@runs, @season.first_date(), @season.last_date())
  // allow(slow-guard): A telescope has only a handful of partners.
  claim every run in @runs {
    run.nights == run.last.day_number() - run.first.day_number() + 1
      and (run.owner == words.maintenance
        or run.owner == words.nobody
        or any statement in @statements { statement.name == run.owner })
  }
  claim @statements.sum(statement => statement.brought_forward) == 0
  claim @statements.sum(statement => statement.balance) == 0
  claim every position, statement in @statements {
    statement.position == position
      and statement.balance == statement.brought_forward + statement.due - statement.spent
      and is_within_limit(statement.brought_forward)
      and is_within_limit(statement.balance)
  }

pub ClosedSeason is Json

pub fn ClosedSeason.of(season: Season, prices: Prices, schedule: Schedule) -> ClosedSeason {
  // The schedule has the season's nights in order, and its balances can be carried.
  spec first = season.first_date().day_number()
  proved require schedule.slots.size == season.last_date().day_number() - first + 1
  proved require every at, slot in schedule.slots { slot.night.date.day_number() == first + at }
  proved require every account in schedule.accounts() { is_within_limit(account.balance) }

  ClosedSeason { season, prices, statements: statements(schedule), runs: runs_of(schedule) }
}
