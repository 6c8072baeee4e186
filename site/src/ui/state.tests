// The page runs a different build of the rules from the one that's proved and that the other tests
// call. So this takes the same steps by the page's controls and on a Plan, and compares the two.
import json
import random
import test_tabs { BrowserTab, css, open_tab }
import ../amendments { amendments_of, balance_moves }
import ../credits { Credits }
import ../fixtures { member }
import ../generated { random_plan }
import ../naming
import ../partner { Partner }
import ../schedule { Schedule }
import ../sky { Night }
import ../spreadsheet
import ../statement { Statement, statements }
import ../swap { Swap }
import ../words
import ./controls { choose_from_menu, swap_with }
import ./pages {
  cell, change_rows, kept_plan, open_plan, pass_switch, small_plan, statement_rows, tags_of,
}

with test_tabs

type Step = reprice | hold | reserve | mark | owe | reshare | switch | join | leave

// Selects a run of nights. They're all early in the season, so that steps often overlap.
fn select_nights(tab: BrowserTab, model: Plan, first: Int) -> List<Night> {
  nights = model.nights()[first..first + 8]
  tab.click(css("#night-{nights[0].date}"))
  tab.type("Through", words.day(nights[7].date))
  nights
}

fn take_step(tab: BrowserTab, edit model: Plan, step: Step, seed: Int) {
  var rng = random.new(seed), shuffled = copy model.roster.partners
  rng.shuffle(edit shuffled)
  (partner, other) = (shuffled[0], shuffled[1])
  match step {
    :reprice => for darkness in Darkness.all {
      price = Credits.units(5 + rng.below(46))
      tab.type("{darkness.label} price", "{price}")
      model.set_price(darkness, price)
    }
    :hold => for label in ["Whoever picks", "Maintenance", "Nobody"] {
      nights = select_nights(tab, model, rng.below(20))
      tab.click(label)
      model.hold(nights, match label {
        "Maintenance" => some(:maintenance)
        "Nobody" => some(:empty)
        else => none
      })
    }
    :reserve => for holder in [partner, other] {
      nights = select_nights(tab, model, rng.below(20))
      tab.click("Reserve for {holder.name}")
      model.hold(nights.filter(night => holder.can_use(night)), :reserved(holder.id))
    }
    :mark => for _ in 0..=rng.below(2) {
      nights = select_nights(tab, model, seed % 20)
      marker =
        model.roster.partners.first_where(one => one.id == partner.id) else panic("it's here")
      tab.click("Unusable for {partner.name}")
      is_unusable = nights.any(night => not marker.unusable_dates.has(night.date))
      model.mark_dates(partner.id, nights, is_unusable)
    }
    :owe => {
      amount = Credits.units(1 + rng.below(3000))
      tab.click("Record a debt")
      tab.type("Owed by", partner.name)
      tab.type("Owed to", other.name)
      tab.type("Credits", "{amount}")
      tab.click("Record")
      model.record_debt(partner.id, other.id, amount)
    }
    :reshare => {
      share = 1 + rng.below(60)
      tab.click("Edit {partner.name}")
      tab.type("Shares", "{share}")
      tab.click("Save")
      model.update_partner(Partner { ..partner, share })
    }
    :switch => {
      for button in ["Edit {partner.name}", pass_switch, "Save"] { tab.click(button) }
      model.update_partner(Partner { ..partner, passes_when_ahead: not partner.passes_when_ahead })
    }
    :join => {
      color = naming.least_used_color(model.roster.partners)
      newcomer = Partner { ..member(10 + model.past.size, 1 + rng.below(60)), color }
      tab.click("Add partner")
      tab.type("Name", newcomer.name)
      tab.type("Tag", newcomer.tag)
      tab.type("Shares", "{newcomer.share}")
      tab.click("Save")
      model.add_partner(newcomer)
    }
    :leave => {
      for button in ["Edit {partner.name}", "Remove…", "Remove"] { tab.click(button) }
      model.remove_partner(partner.id)
    }
  }
}

fn row_of(row: Statement) -> Text {
  "{row.tag} {row.name} | {row.share}% | {row.dark} | {row.half_lit} | {row.bright} | {row.hours} | "
    + "{words.signed(row.brought_forward)} | {row.due} | {row.spent} | {words.signed(row.balance)}"
}

fn expect_statements(tab: BrowserTab, expected: [Statement]) {
  expect statement_rows(tab).map(row => row.replace(",", "")) == expected.map(row_of)
}

fn expect_shown(tab: BrowserTab, schedule: Schedule) {
  expect tab.texts(css(".night .tag")) == tags_of(schedule)
  expect_statements(tab, statements(schedule))
}

fn expect_same(tab: BrowserTab, model: Plan) {
  expect tab.stored(:unsent, "plan") == json.encode(model)
  expect_shown(tab, model.schedule())
}

test "the page agrees with the rules through three seasons, with every kind of change in each" {
  set_time_limit(300s)
  seed = each(1..=3)
  var model = random_plan(seed), rng = random.new(seed), steps: List<Step> = Step.all
  tab = open_plan(model)
  for _ in 0..3 {
    rng.shuffle(edit steps)
    for step in steps {
      take_step(tab, edit model, step, rng.below(1_000_000))
      expect_same(tab, model)
    }

    picks = rng.below(model.schedule().picks.size)
    tab.type("Picks made", "{picks}")
    expect_shown(tab, model.schedule_after(picks))
    tab.click("Skip to the end")
    choose_from_menu(tab, "Download the calendar as CSV")
    expect tab.downloads().last()?.text() == spreadsheet.calendar_csv(model.schedule())

    model.close_season()
    for button in ["Carry into {model.season.name()}", "Close the season"] { tab.click(button) }
    expect_same(tab, model)
  }

  tab.reload()
  expect_same(tab, model)
  tab.click("Past seasons")
  for closed in model.past {
    tab.click(closed.season.name())
    expect_statements(tab, closed.statements)
  }
}

fn expect_changes(tab: BrowserTab, model: Plan) {
  tab.click("Changes")
  expect change_rows(tab).map(row => row.replace(",", "")) == amendments_of(model).map(row => {
    "{words.day(row.first)} | {words.day(row.last)} | {row.nights} | {row.from} | {row.to} | {row.cost}"
  })

  expect tab.texts(css(".moves strong")) == balance_moves(model).map(words.signed)
  tab.click("Balances")
}

fn take_swap(tab: BrowserTab, edit model: Plan, first: Size, other: Size) {
  size = select_nights(tab, model, first).size
  swap_with(tab, words.day(model.nights()[other].date))
  outcome = model.swap(Swap { first, other, size })
  expect tab.is_visible("{outcome.changed} nights changed hands.")
}

test "the page agrees with the rules through a published season, with every kind of amendment" {
  set_time_limit(300s)
  seed = each(1..=2)
  var model = random_plan(seed), rng = random.new(seed)
  var steps: List<Step> = [:hold, :reserve, :mark, :owe, :switch]
  tab = open_plan(model)
  for button in ["Publish", "Publish again"] {
    tab.click(button)
    model.publish()
    rng.shuffle(edit steps)
    for step in steps {
      take_step(tab, edit model, step, rng.below(1_000_000))
      expect_same(tab, model)
      expect_changes(tab, model)
    }

    take_swap(tab, edit model, rng.below(10), 18 + rng.below(10))
    expect_same(tab, model)
    expect_changes(tab, model)
  }

  for button in ["Withdraw", "Withdraw the season"] { tab.click(button) }
  model.withdraw()
  expect_same(tab, model)
}

test "changes that a full browser couldn't keep stay on the page, and are saved with the next" {
  tab = open_plan(small_plan())
  for day in [7, 8, 14] {
    tab.set_storage_full(day != 14)
    for button in [cell(day), "Maintenance"] { tab.click(button) }
  }

  expect kept_plan(tab).holds.size == 3
}

test "the first change to the example is kept" {
  tab = open_tab("/")
  for button in [css("#night-2027-08-01"), "Nobody"] { tab.click(button) }
  tab.reload()
  expect tab.count(css(".night .nobody")) == 1
}
