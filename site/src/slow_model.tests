// A slow, plain model of the rules for costs, balances and picking. Tests compare the real rules
// with it, so it must share no code with them.
import ./partner { Partner, Wish }
import ./plan { Plan }
import ./sky { Night }
import ./slot { Owner }

fn model_class(night: Night) -> Int {
  if night.moon <= 24 { 0 } else if night.moon >= 76 { 2 } else { 1 }
}

pub fn model_wish(partner: Partner, night: Night) -> Wish {
  if night.hours < 1 or partner.unusable_dates.has(night.date) { return :unusable }
  partner.wishes.months[night.date.month - 1][model_class(night)]
}

// This is in tenths of a credit.
pub fn model_cost(plan: Plan, night: Night) -> Int {
  prices = [plan.prices.dark, plan.prices.half_lit, plan.prices.bright]
  (night.hours.units * prices[model_class(night)].units + 5) / 10
}

// The balances, in tenths of a credit. The odd tenths go to the largest remainders.
pub fn model_balances(plan: Plan, nights: [Night], owners: [Owner]) -> List<Int> {
  partners = plan.roster.partners
  var balances = partners.map(partner => partner.brought_forward.units), total = 0
  for at, night in nights {
    :partner(position) = owners[at] else continue
    cost = model_cost(plan, night)
    balances[position] -= cost
    total += cost
  }

  whole = partners.sum(partner => partner.share)
  odd_tenths = total - partners.sum(partner => total * partner.share / whole)
  ranked =
    partners.sorted_by(partner => -(total * partner.share % whole)).map(partner => partner.id)
  for position, partner in partners {
    balances[position] += total * partner.share / whole
    if ranked[..odd_tenths].has(partner.id) { balances[position] += 1 }
  }

  balances
}

// Ranks every pair of a partner and a night of `among` that it could take, and returns the best.
pub fn model_pick(plan: Plan, nights: [Night], owners: [Owner], among: Set<Int>) -> (Size, Size)? {
  balances = model_balances(plan, nights, owners)
  var options = List<((Int, Int, Bool, Bool, Int, Int), (Size, Size))>()
  for at, night in nights {
    if not among.has(at) { continue }
    if owners[at] != :nobody or plan.holds.get(night.date) == some(:empty) { continue }
    for position, partner in plan.roster.partners {
      wish = model_wish(partner, night)
      if wish == :unusable { continue }
      if partner.passes_when_ahead and balances[position] < 0 and wish == :usable { continue }
      around = owners[max(at - 1, 0)..min(at + 2, owners.size)]
      is_run = partner.prefers_runs and around.has(:partner(position))
      rank =
        (balances[position], -position, wish == :needed, is_run, -night.moon, night.hours.units)
      options.push((rank, (position, at)))
    }
  }

  options.max_by(option => option.0)?.1
}

pub fn model_owners(plan: Plan, nights: [Night]) -> List<Owner> {
  var owners = List.filled(nights.size, Owner.nobody)
  for at, night in nights {
    hold = plan.holds.get(night.date) else continue
    if hold == :maintenance { owners[at] = :maintenance }
    for position, partner in plan.roster.partners {
      if hold == :reserved(partner.id) and model_wish(partner, night) != :unusable {
        owners[at] = :partner(position)
      }
    }
  }

  all = Set.of(List.filled_by(nights.size, at => Int(at)))
  while model_pick(plan, nights, owners, all) is some((position, at)) {
    owners[at] = :partner(position)
  }

  owners
}
