// Publishing a season, and withdrawing it.
part of plan

// The season's latest version, or 0 if it has never been published.
pub fn Plan.version(self) -> Int { @versions.get(@season) else 0 }

// This is none if there's nothing new to publish, or if a file has used the largest number.
pub fn Plan.next_version(self) -> Version? {
  spec is_unchanged = @publication is some(published) and published.count_changed() == 0
  claim (result is none) == (is_unchanged or @version() == Int.max_value())
  claim if result is some(next) { next == @version() + 1 }

  if @publication is some(published) and published.owners == published.sent { return none }
  try @version().checked_add(1)
}

// Makes the schedule as it stands the next version.
pub fn Plan.publish(edit self) {
  claim if (old self).next_version() is some(version) {
    identical(self, Plan { ..old self, publication: @publication, versions: @versions })
      and @version() == version
      and @publication is some(published)
      and published.owners == (old self).schedule().owners()
      and published.sent == published.owners
      and published.brought_in == @roster.partners.map(partner => partner.brought_forward)
  } else {
    identical(self, old self)
  }

  claim every other: Season {
    other == @season or @versions.get(other) == (old @versions).get(other)
  }

  version = @next_version() else return
  schedule = @schedule()
  published = Publication.of(schedule)
  prove every at, night in @nights() {
    may_own(published.owners[at], night, @holds.get(night.date), @roster)
  }

  @publication = published
  @versions[@season] = version
}

pub fn Plan.withdraw(edit self) {
  claim identical(self, Plan { ..old self, publication: none })

  @publication = none
}
