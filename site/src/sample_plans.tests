// Whole plans that tests start from, and ways to read their figures.
import time { Month }
import ./amendments { amendments_of }
import ./credits { Credits }
import ./example { example_plan }
import ./fixtures { roster_of, spring }
import ./observatory { Observatory }
import ./partner { Partner, Wish, Wishes }
import ./plan { Plan }
import ./sky { Night }

// The ids of the example's partners.
pub const mer = 1
pub const exo = 3
pub const tas = 4
pub const val = 5

// The example, with bright time ruled out for some partners and the switch on for others.
pub fn example_with(no_bright: [Str], passing: [Str]) -> Plan {
  var plan = example_plan(spring)
  for original in copy plan.roster.partners {
    var partner = Partner { ..original, passes_when_ahead: passing.has(original.tag) }
    if no_bright.has(partner.tag) {
      for month in 1..=12 { partner.wishes.set(month, :bright, :unusable) }
    }

    plan.update_partner(partner)
  }

  plan
}

// The example, in which VAL is the only partner that can use a bright night.
pub fn bright_left_to_val(passes: Bool) -> Plan {
  example_with(["MER", "COR", "EXO"], if passes { ["VAL"] } else { [] })
}

// A partner that says the same of every night.
pub fn uniform(name: Str, wish: Wish, passes: Bool = false) -> Partner {
  wishes = Wishes { months: [[wish; 3]; 12] }
  Partner { id: 0, name, tag: name, share: 1, wishes, passes_when_ahead: passes }
}

pub fn plan_for(partners: [Partner]) -> Plan {
  Plan(spring, Observatory.cerro_pachon.site(), roster_of(partners))
}

pub fn published(take plan: Plan) -> Plan {
  plan.publish()
  plan
}

pub fn published_example() -> Plan { published(example_plan(spring)) }

pub fn nights_in(plan: Plan, month: Month, first: Int, last: Int) -> List<Night> {
  plan.nights().filter(night => night.date.month == month and first <= night.date.day <= last)
}

// The published example, after 8 and 9 March have been given to maintenance.
pub fn amended_example() -> Plan {
  var plan = published_example()
  plan.hold(nights_in(plan, 3, 8, 9), :maintenance)
  plan
}

pub fn balances(plan: Plan) -> List<Credits> {
  plan.schedule().accounts().map(account => account.balance)
}

// The rows of Changes, each as one line.
pub fn amendment_lines(plan: Plan) -> List<Text> {
  amendments_of(plan)
    .map(row => "{row.first} {row.last} {row.nights} {row.from} > {row.to} {row.cost}")
}

// Each night whose owner differs between the two plans, with its owner in `after`.
pub fn new_owners(before: Plan, after: Plan) -> List<Text> {
  earlier = before.schedule().owners()
  var found = List<Text>()
  for at, slot in after.schedule().slots {
    if slot.owner == earlier[at] { continue }
    whose: Text = match slot.owner {
      :partner(position) => after.roster.partners[position].tag
      :maintenance => "maintenance"
      :nobody => "nobody"
    }

    found.push("{slot.night.date.day}/{slot.night.date.month} {whose}")
  }

  found
}
