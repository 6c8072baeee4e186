import test_tabs { css }
import ./controls { select, swap_with }
import ./pages { balances, open_plan, open_published, six_tags, small_plan }

with test_tabs

test "a debt is repaid in nights" {
  tab = open_plan(small_plan())
  tab.click("Record a debt")
  tab.type("Owed by", "Partner 2")
  tab.type("Owed to", "Partner 1")
  tab.type("Credits", "30.1")
  tab.click("Record")
  expect six_tags(tab) == "P1 P1 P1 P1 P1 P1"
  expect balances(tab) == "+10.0 −10.0"
}

test "a debt needs two partners and a positive amount" {
  tab = open_plan(small_plan())
  tab.click("Record a debt")
  for amount in ["", "0", "-4", "lots"] {
    tab.type("Credits", amount)
    tab.click("Record")
  }

  tab.type("Owed to", "Partner 1")
  expect tab.is_visible("Choose two different partners.") and tab.is_disabled("Record")
  tab.click("Cancel")
  expect tab.is_disabled("Undo")
}

test "the form doesn't suggest itself for a swap, which has already moved the balances" {
  tab = open_published()
  select(tab, "02-03", "Fri 5 Feb")
  swap_with(tab, "Mon 8 Mar")
  tab.click("Record a debt")
  expect tab.texts(css("dialog p")) == [
    "Use this for time that's owed from an earlier season. It changes what both partners bring in. "
      + "Swapping or giving nights on this page already moves the balances, and needs no debt.",
  ]
  tab.click("Cancel")
  expect balances(tab) == "+2.1 +3.6 −2.5 −2.9 −0.3"
}

// A swap or a gift is charged for as it's made, so a debt for it would charge twice.
test "wherever the page speaks of both debts and swapping or giving nights, it says no debt" {
  set_time_limit(120s)
  tab = open_published()
  select(tab, "02-03", "Fri 5 Feb")
  var advice = List<Text>()
  for place in tab.texts(css("summary, [role=tab]")) + ["Balances", "Record a debt"] {
    tab.click(place)
    advice.append(tab.texts(css("details[open], dialog, [role=tabpanel] p")).filter(text => {
      words = text.lower_ascii()
      words.contains("debt") and ["swap", "giving", "give "].any(word => words.contains(word))
    }))
  }

  expect not advice.is_empty()
  expect advice.filter(text => not text.contains("no debt")) == []
}
