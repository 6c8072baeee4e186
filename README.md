# Dark Nights and Partner Shares

A web page that divides a telescope's half year among its partners. Everyone wants the moonless nights, so you set what they cost, and whichever partner is furthest behind its share picks next. It has no server, and keeps its plan in your browser. It's written in Stet, whose pages are experimental.

    stet run --watch    # serves it at http://127.0.0.1:8080, with Node 22.15 or later
    stet test           # two of the tests need Chromium
    stet prove

## Using it

It opens on an example with five invented partners.

- **Drag the prices,** and the calendar is shared out again. *What if* charts who gains and who loses, and *Watch them pick* replays the turns.
- **Press a partner** to set its share, and the months and darkness that it needs, can use or can't use.
- **Select a night** to see why it went where it did. You can give it to maintenance, to nobody or to a partner, or mark it unusable for one. The arrow keys move, and Shift or *Through* selects a run.
- **Carry the balances** into the next season when you're done. *Record a debt* enters time that was already owed.
- The top bar has the season and the site, Undo (Ctrl+Z), plan files, CSV and printing.

## The rules that it keeps

These are proved for every plan, for calls that return.

| Rule | In site/src |
|-|-|
| Each night has one owner: a partner, maintenance or nobody. | plan.stet, slot.stet |
| A partner never has a night that it marked unusable, by date or by month and darkness, even if it was reserved for it. | draft.stet |
| The balances add up to exactly zero: after every pick, after they're carried forward, and after a debt is recorded or a partner joins or leaves. | draft.stet, roster.stet, statement.stet |
| At each turn, no partner that could still pick is further behind than the one that does. | draft.stet |
| A partner's best night is one that it needs, as long as any of those is open. | choice.stet |
| A night is left to nobody only if you kept it empty, it has under an hour of darkness, or every partner ruled it out. Maintenance has just the nights that were set aside for it. | plan.stet, draft.stet |
| Each partner pays for its own nights and no others. Its balance is what it brought in, plus its share of all that was spent (to within a tenth of a credit), less what it spent. The next season begins with that balance. | draft.stet, ledger.stet, plan.stet |

These are only tested.

- A season's dates, the moon, the length of a night, its darkness and its cost. The moon is checked against eclipses.
- That a partner gets its best night and its reservations, and how ties are broken. Whole seasons are compared with a slow model in plan.tests.
- The amounts that a debt or a departure moves.
- All that the page draws, saves and exports, and that its controls record what you meant.

The proofs are about the source, and trust the compiler. One comparison is built wrongly for the browser, and slot.stet says how it's avoided. So a test also compares the page's schedules with those of the rules themselves.

## What was decided where the brief is silent

- Season A is February to July, and B is August to January.
- A night lasts while the sun is 18° below the horizon. It's dark if under 25% of the moon is lit at midnight, and bright if over 75% is. Moonrise and weather are ignored, so don't plan an exposure by it.
- Prices are by the hour, from 0.5 to 5 credits. Balances are carried in credits, and aren't revalued when prices change.
- Shares are relative. Nobody pays for maintenance or an empty night, so everyone loses it by their shares.
- A partner picks a night that it needs, then one beside its own if it prefers runs, then the darkest, the longest and the earliest. Of two partners that are equally far behind, the first listed picks.
- A partner that's ahead still takes, and pays for, nights that those behind can't use. It can mark them unusable to avoid that.
- Any change shares out the whole season again. Reserve the nights that you've already promised.
- Those who stay take over a leaver's balance, by their shares.

## The code

The rules are in site/src, in files with no vars or views. The state and the views are in app.stet and ui/.

The page uses Stet's look, data_table, undo, dialog, toasts, tabs, menus, tooltips, shortcuts, uploads and icons. It leaves out data_table's grid for the calendar and the wishes, since their cells aren't fields of rows and a selection runs across months. It leaves out combobox, since plain selects suit nine observatories and a list of dates in order.
