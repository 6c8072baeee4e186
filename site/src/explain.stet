// Says why a night went where it did.
import ./amendments
import ./passing
import ./schedule { Schedule }
import ./slot { Owner, Slot }
import ./words

pub fn outcome(schedule: Schedule, at: Size) -> Text {
  slot = schedule.slots[at]
  preface = lapsed_reservation(schedule, slot) else ""
  match slot.owner {
    :maintenance => "Set aside for maintenance."
    :nobody => preface + idle_reason(schedule, at)
    :partner(position) => {
      name = schedule.roster.partners[position].name
      turn = schedule.picks.find_where(pick => pick.at == at) else return "Reserved for {name}."
      "{preface}{name} took it with pick {turn + 1}, when it was {standing(schedule, turn)}."
    }
  }
}

// A published night isn't the result of a turn, so this says whose it was and is.
pub fn amended(schedule: Schedule, at: Size, sent: Owner, version: Int) -> Text {
  slot = schedule.slots[at]
  (was, now) = (words.owner(schedule, sent), words.owner(schedule, slot.owner))
  owners = "In version {version}: {was}. Now: {now}."
  if slot.owner != :nobody { return owners }
  reason = if amendments.is_open(slot, schedule) { "It's open." } else { idle_reason(schedule, at) }
  "{owners} {reason}"
}

pub fn standing(schedule: Schedule, turn: Size) -> Text {
  pick = schedule.picks[turn]
  if pick.balance > 0 { return "{pick.balance} credits behind its share" }
  if pick.balance == 0 { return "level with its share" }
  names = passing.passers_of_turn(schedule, turn).map(partner => partner.name)
  others = if names.is_empty() {
    "those behind"
  } else {
    "{words.listed(names)} passed and the others behind it"
  }

  "{pick.balance.abs()} credits ahead, since {others} had no usable nights left"
}

fn lapsed_reservation(schedule: Schedule, slot: Slot) -> Text? {
  some(:reserved(id)) = slot.hold else return none
  partner = schedule.roster.partners[try schedule.roster.position_of(id)]
  if partner.can_use(slot.night) { return none }
  "{partner.name} can't use it, so its reservation is passed over. "
}

fn idle_reason(schedule: Schedule, at: Size) -> Text {
  slot = schedule.slots[at]
  if slot.hold is some(:empty) { return "Kept empty by the scheduler." }
  if not slot.night.is_long_enough() { return "The sky is dark for less than an hour." }
  names = passing.passers(schedule, at).map(partner => partner.name)
  if names.size == 1 {
    return "{names[0]} passed, since it's ahead and doesn't need it."
  }

  if names.size > 1 {
    return "{words.listed(names)} passed, since they're ahead and don't need it."
  }

  if schedule.roster.can_any_use(slot.night) { "Not picked yet." } else { "No partner can use it." }
}
