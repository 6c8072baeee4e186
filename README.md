# Dark Nights and Partner Shares

A web page that divides a telescope's half year among its partners. Everyone wants the moonless nights, so you set what they cost, and whichever partner is furthest behind its share picks next. It has no server, and keeps its plan in your browser. It's written in Stet, whose pages are experimental.

    stet run --watch    # serves it at http://127.0.0.1:8080, with Node 22.15 or later
    stet test           # two of the tests need Chromium, and --scripts adds the one in test/
    stet prove

## Using it

It opens on an example with five invented partners.

- **Drag the prices,** and the calendar is shared out again. *What if* charts who gains and who loses, and *Watch them pick* replays the turns.
- **Press a partner** to set its share, and the months and darkness that it needs, can use or can't use.
- **Select a night** to see why it went where it did. You can give it to maintenance, to nobody or to a partner, or mark it unusable for one. The arrow keys move, and Shift or *Through* selects a run.
- **Carry the balances** into the next season when you're done. *Record a debt* enters time that was already owed.
- The top bar has the season and the site, Undo (Ctrl+Z), plan files, CSV and printing.

## The rules that it keeps

These are proved for every plan, for calls that return.

| Rule | In site/src |
|-|-|
| Each night from the season's first date to its last has one owner: a partner, maintenance or nobody. In a past season, each night is in just one run. | plan.stet, runs.stet |
| A partner never has a night that it marked unusable, by date or by month and darkness, even if it was reserved for it. Nor does it have one with under an hour of darkness. It has every other night that was reserved for it. | draft.stet |
| The balances add up to exactly zero: after every pick, after they're carried forward, after a debt is recorded or a partner joins or leaves, and in each past season. | draft.stet, roster.stet, plan.stet |
| The finished schedule, and each step of a replay, is just what the nights that you decided and then the picks made. At every one of those picks, no partner that could still pick was further behind, or as far behind and listed earlier. | draft.stet, turns.stet |
| Each pick takes that partner's best open night, in the order that's given below. | choice.stet, turns.stet |
| In the finished schedule, a night is left to nobody only if you kept it empty, it has under an hour of darkness, or every partner ruled it out. Maintenance has just the nights that were set aside for it. | plan.stet, draft.stet |
| A night costs its hours times the plan's price for its darkness, to the nearest tenth of a credit. | credits.stet, plan.stet |
| Each partner pays for its own nights and no others. Its balance is what it brought in, plus its share of all that was spent (to within a tenth), less what it spent. Its statement has those figures, and the next season begins with that balance. | draft.stet, statement.stet, plan.stet |
| Marking dates, setting a wish, deciding a night by hand, and adding or editing a partner record what they're given, and change nothing else in the plan. | plan.stet, partner.stet, changes.stet |
| A debt moves just its amount, and a leaver's balance is divided by shares (to within a tenth). Neither they nor a season's close change anything else about those who stay, such as their shares, marks and reservations. | plan.stet, changes.stet |
| Each partner has its own name and tag, and neither is blank. A night is only reserved for a partner that's in the plan. | roster.stet, plan.stet |

These are checked each time that a plan is read, from a file or from the browser, and one that breaks any is refused.

- The balances that were brought in add up to zero, the names and tags are as above, and each reservation has its partner.
- In each past season, the balances add up to zero, each follows from its row, and each night is in one run. Nothing checks that a past season was shared out fairly, or that one led to the next.

The proofs stop at these, which are only tested.

- A season's first and last dates, which season is next, the moon and the length of a night. The moon is checked against eclipses.
- Who gets an odd tenth of a credit. Whole seasons are compared with a slow model in plan.tests.
- That a replay's picks are the first of the finished schedule's.
- A statement's share and its counts of nights and hours, and a run's owner and totals.
- That nothing panics or runs forever, even with the largest balances, and that a saved plan reads back.
- All that the page draws, saves and exports, and that its controls ask for the change that you meant.

The proofs are about the source, and trust the compiler. One comparison is built wrongly for the browser, and slot.stet says how it's avoided. So ui/state.tests takes the page through three seasons of new prices, holds, marks, debts, arrivals and departures, and compares it with the rules after each change. A script in test/ also runs the rules' own tests as JavaScript.

## What was decided where the brief is silent

- Season A is February to July, and B is August to January.
- A night lasts while the sun is 18° below the horizon. It's dark if under 25% of the moon is lit at midnight, and bright if over 75% is. Moonrise and weather are ignored, so don't plan an exposure by it.
- Prices are by the hour, from 0.5 to 5 credits. Balances are carried in credits, and aren't revalued when prices change.
- Shares are relative. Nobody pays for maintenance or an empty night, so everyone loses it by their shares.
- A partner picks a night that it needs, then one beside its own if it prefers runs, then the darkest, the longest and the earliest. Of two partners that are equally far behind, the first listed picks.
- A partner that's ahead still takes, and pays for, nights that those behind can't use. It can mark them unusable to avoid that.
- Any change shares out the whole season again. Reserve the nights that you've already promised.
- Those who stay take over a leaver's balance, by their shares.
- A balance that's brought into a season is at most 1,000,000,000 credits either way. A debt, a departure or a season's close that would pass that is refused, and changes nothing.
- A damaged plan is refused whole, and isn't repaired.

## The code

The rules are in site/src, in files with no vars or views. The state and the views are in app.stet and ui/.

The page uses Stet's look, data_table, undo, dialog, toasts, tabs, menus, tooltips, shortcuts, uploads and icons. It leaves out data_table's grid for the calendar and the wishes, since their cells aren't fields of rows and a selection runs across months. It leaves out combobox, since plain selects suit nine observatories and a list of dates in order.
