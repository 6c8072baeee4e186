// Closing a season.
part of plan

// Files this season away, and begins the next as a draft, with its balances.
pub fn Plan.close_season(edit self) {
  spec accounts = (old self).schedule().accounts()
  claim if succeeds and (old @season).next() is some(next) {
    identical(self, Plan {
      ..old self,
      season: next,
      roster: @roster,
      past: @past,
      publication: none,
    })
      and is_carried_forward(old @roster.partners, @roster.partners, accounts)
      and @past.last() is some(closed)
      and @past == old @past + [closed]
      and closed.season == old @season
      and closed.prices == @prices
      and are_statements_of(closed.statements, (old self).schedule())
      and has_true_owners(closed.runs, (old self).schedule())
  } else {
    identical(self, old self)
  }

  claim if fails {
    any account in accounts { not is_within_limit(account.balance) }
  }

  next = @season.next() else return
  schedule = @schedule()
  @roster.carry_forward(schedule.spent)
  @past.push(ClosedSeason.of(@season, @prices, schedule))
  @season = next
  @publication = none
}
