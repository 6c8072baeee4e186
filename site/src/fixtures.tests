// Small values for tests whose answers are worked out by hand.
import time { Date }
import ./partner { Balance, Partner, PartnerId, Share }
import ./roster { Roster }
import ./season { Season }
import ./sky { Darkness, Night, NightLength }

pub const spring = Season { year: 2027, half: :a }

pub fn march(day: Int) -> Date { Date.of(2027, 3, day) else panic("March has no such day") }

pub fn night(day: Int, darkness: Darkness, hours: NightLength = 10) -> Night {
  Night { date: march(day), hours, moon: darkness.typical_moon, is_waxing: true }
}

pub fn member(id: PartnerId, share: Share, brought_forward: Balance = 0) -> Partner {
  Partner { id, name: "Partner {id}", tag: "P{id}", share, brought_forward }
}

// The partners get the ids 1, 2, 3 and so on.
pub fn roster_of(partners: [Partner]) -> Roster {
  var roster = Roster()
  for partner in partners { roster.add(partner) }
  roster
}
