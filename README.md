# Dark Nights and Partner Shares

A web page that divides a telescope's half year among its partners. Everyone wants the moonless nights, so you set what they cost, and whichever partner is furthest behind its share picks next. It has no server, and keeps its plan in your browser. It's written in Stet, whose pages are experimental.

    stet run --watch    # serves it at http://127.0.0.1:8080, with Node 22.15 or later
    stet test           # some of the tests need Chromium, and --scripts adds those in test/
    stet prove

## Using it

It opens on a draft, with five invented partners as an example.

- **Drag the prices,** and the calendar is shared out again. *What if* charts who gains and who loses, and *Watch them pick* replays the turns.
- **Press a partner** to set its share, and the months and darkness that it needs, can use or can't use. It can also pass on nights while it's ahead.
- **Select a night** to see why it went where it did. You can give it to maintenance, to nobody or to a partner, or mark it unusable for one. The arrow keys move, and Shift or *Through* selects a run.
- **Publish** the season once you send it out, and it holds still while you amend it. *Swap* then exchanges two stretches of nights in one step.
- **Carry the balances** into the next season when you're done. *Record a debt* enters time that was already owed.
- The top bar has the season and the site, Undo (Ctrl+Z), plan files, CSV and printing.

## Passing on nights

A partner's editor has a switch, *Passes on nights it doesn't need while it's ahead*. It's off for a new partner, in the example, and in plans that were saved before it existed.

- A partner is ahead when its balance just before a pick is below zero, counting what it brought in and its reserved nights. Exactly zero isn't ahead.
- While it's ahead, a partner with the switch on picks only nights that it needs. If none is open, the turn goes to the furthest behind of those who can pick. This is judged afresh at each pick.
- A night that's reserved for it is still its own, and it pays for it.
- The picking ends when nobody can pick. A night that's left, though some partner can use it and you didn't keep it empty, was *passed on*. It goes to nobody, and nobody pays for it.
- A finished draft says how many nights were passed on, and selecting one names who passed. Partway through a replay it's only "Not picked yet", since a partner may still come back for it.
- A pick's reason names any partner that passed that turn.

## Publishing a season

A season is a *draft* until you publish it. Any change shares a draft out again, but a published season holds still: Undo aside, a night changes hands only when you give or swap that very night, or its owner rules it out.

- **Publish** makes the finished schedule version 1, with the same owners and balances. It's unavailable during a replay. The calendar and the printout say "Draft", or the version and how many nights have changed since.
- While it's published, the prices, site, season, shares and who the partners are can't change, and the replay and *What if* are off. Names, tags, colors, wishes, marks, switches and debts can still change.
- **Giving nights** to a partner, to maintenance or to nobody changes just those. Any that the partner can't use are skipped.
- **A partner that rules out a night of its own** gives it back to nobody, and the page says how many. Clearing a mark moves nothing, even on a night that was reserved for that partner.
- **Whoever picks** takes the selected nights from their owners and shares out just those, once, by the usual turns, preferences and passing. Every other night counts towards balances and runs. Those that aren't picked go to nobody.
- Each partner pays for the nights that it has now, and is due its share of all that's now spent.
- In place of nights passed on, the page counts *open* nights: those that are nobody's, that some partner can use, and that you didn't keep empty.
- **Changes** lists the nights whose owner differs from the latest version, in date order, and how far each balance has moved, debts included. Consecutive nights with the same from and to share a row. The rows can be downloaded as CSV, and are printed. The calendar marks those nights, and selecting a night says whose it was and is.
- **Publish again** makes the schedule as it stands the next version, once some night has changed.
- **Withdraw** asks first, and makes the season a draft, shared out again from the nights that you decided, before or after publishing. Publishing it later takes the next number. Each season starts at 1.
- **Closing** a published season files its runs and carries its balances as they stand, republished or not. The next season is a draft.

Plans that were saved before there was publishing open as drafts.

## Swapping nights

In a published season, select some nights, choose the first night of another stretch of the same length under *Swap with*, and press *Swap*. A draft has neither.

- A stretch that overlaps the selection or runs past the season's end can't be chosen. If there's none to choose, *Swap* is unavailable.
- The stretches exchange owners night for night, maintenance and nobody included. Two nights that have the same owner stay just as they are.
- **A pair is skipped if it would give a partner a night that it can't use,** whether it ruled the night out or the night is too short. Both nights stay just as they are, the other pairs are swapped, and the page says so.
- A night that changes hands counts as one that you gave to its new owner, so a withdrawal keeps it. But one that goes to nobody is kept empty only if the night that it was swapped with was. Otherwise nothing is decided for it any more.
- No night outside the two stretches changes, and each partner has as many nights as before, as do maintenance and nobody.
- Each partner pays for the nights that it then has, and no debt is recorded.
- The page says how many nights changed hands, and one Undo takes back the whole swap.

## The rules that it keeps

These are proved for every plan, for calls that return.

| Rule | In site/src |
|-|-|
| Each night from the season's first date to its last has one owner: a partner, maintenance or nobody. In a past season, each night is in just one run, which names its owner. | plan.stet, runs.stet |
| A partner never has a night that it marked unusable, by date or by month and darkness, even if it was reserved for it. Nor does it have one with under an hour of darkness. In a draft, it has every other night that was reserved for it. | draft.stet |
| No season is closed twice, and a close leads to the very next half year. | plan.stet, season.stet |
| The balances add up to exactly zero: after every pick, after they're carried forward, after a debt is recorded or a partner joins or leaves, and in each past season. | draft.stet, roster.stet, plan.stet |
| A finished draft, and each step of a replay, is just what the nights that you decided and then the picks made. At every one of those picks, no partner that could still pick was further behind, or as far behind and listed earlier. The picking always ends. | draft.stet, turns.stet |
| Each pick takes that partner's best open night, in the order that's given below. | choice.stet, turns.stet |
| A partner with its switch on never picks a night that it doesn't need while it's ahead. Otherwise a partner can pick any open night that it can use, so a switch that's off holds nothing back. | choice.stet, draft.stet |
| In a finished draft, a night is left to nobody only if you kept it empty, it has under an hour of darkness, or every partner that didn't rule it out has its switch on, ends the season ahead and doesn't need it. Published or not, maintenance has just the nights that were set aside for it. | plan.stet, draft.stet |
| Once a draft's picking is over, the nights that count as passed on are just those left to nobody that you didn't keep empty and that some partner can use. Those who passed on one are just the partners that can use it. | passing.stet |
| A night costs its hours times the plan's price for its darkness, to the nearest tenth of a credit. | credits.stet, plan.stet |
| Each partner pays for its own nights and no others. Its balance is what it brought in, plus its share of all that was spent (to within a tenth), less what it spent. Its statement has those figures, with its own nights and hours, and the next season begins with that balance. | draft.stet, statement.stet, plan.stet |
| Marking dates, setting a wish or a price, deciding a night by hand, and adding or editing a partner record what they're given, and change nothing else in the plan, except as the rows on publishing say. | plan.stet, partner.stet, credits.stet, changes.stet |
| A debt moves just its amount, and a leaver's balance is divided by shares (to within a tenth). Neither they nor a season's close change anything else about those who stay, such as their shares, marks and reservations. | plan.stet, changes.stet |
| An arrival, an edit, a departure, a debt or a close fails only for a blank or repeated name or tag, for a balance's limit, or for what a published season forbids, and then leaves the plan as it was. The page has two more reasons, which are only tested: a lookalike name, and another tab's change. | plan.stet |
| Each partner has its own name and tag, and neither is blank. A night is only reserved for a partner that's in the plan. | roster.stet, plan.stet |
| Publishing keeps every night's owner, and takes that season's next version number. It's refused only if no night has changed since the latest version, or the numbers have run out. Withdrawing keeps all that you decided and the count of versions. A close files the schedule as it stands, and leads to a draft. | plan.stet |
| While a season is published, its prices, site, season, shares and who its partners are can't change. | plan.stet |
| A night of a published season changes hands only when you give or swap that very night, or its owner rules it out. A night that's given goes to whom you named, unless that partner can't use it, and then nothing about it changes. One that's ruled out goes to nobody. None of these alters the latest version. | plan.stet, publication.stet |
| *Whoever picks* shares out just the selected nights of a published season, by the turns above, until nobody can pick. | plan.stet, publication.stet |
| A swap changes no night outside its two stretches, and leaves each partner, maintenance and nobody with as many nights as before. It records no debt, and does nothing in a draft. | plan.stet |
| In a swap, each pair of nights exchanges owners and is decided as *Swapping nights* says, unless they have the same owner or a partner can't use the night that it would get. Then nothing about either changes. The count of nights that changed hands is right. | plan.stet, swap.stet |
| The stretches that you can swap with are just those that don't overlap the selection or run past the season's end. Turning them into dates on the page is only tested. | swap.stet |
| Changes lists exactly the nights whose owner differs from the latest version, once each and in date order, with their true from, to and count. The balances' moves add up to zero. | amendments.stet |
| The open nights that are counted are just those that are nobody's, that some partner can use and that you didn't keep empty. | amendments.stet |

These are checked each time that a plan is read, from a file or from the browser, and one that breaks any is refused.

- The balances that were brought in add up to zero, the names and tags are as above, each reservation has its partner, and the seasons are in order.
- In each past season, the balances in and out add up to zero, and each follows from its row. Each night is in one run, which has its true count of nights and belongs to one of that season's partners, to maintenance or to nobody.
- In a published season, each night has one owner. That's a partner that can use it, maintenance or nobody, and it agrees with any maintenance or empty night that you set. The latest version has a number, an owner for each night, and balances that add up to zero.
- A file has no field that the page doesn't know.

So what's proved of a past season holds if this page closed it. Nothing checks that one in a file was shared out fairly, that its runs match its statements, or that its balances led to the next season's. A plan doesn't keep the old wishes, debts and departures. Likewise, nothing checks how a file's published season came to have its owners.

The proofs stop at these, which are only tested.

- A season's first and last dates, the moon and the length of a night. The moon is checked against eclipses.
- Who gets an odd tenth of a credit. Whole seasons are compared with a slow model in plan.tests, and amended ones in publication.tests.
- That a replay's picks are the first of the finished schedule's.
- Who a pick's reason says passed that turn.
- A statement's share, and a run's dark nights, hours and credits.
- In Changes, a row's credits, that rows are joined where they can be, and how far each balance has moved. Also the count of nights that were given back.
- How many pairs a swap says it skipped, and for which partners, and that one Undo takes it back.
- That a typed name or tag doesn't just look blank, or like another's.
- That tabs don't erase each other's work. A browser has no lock, so one of two saves within a few milliseconds can still be lost.
- That nothing panics, and nothing else runs forever, even with the largest balances, and that a saved plan reads back.
- All that the page draws, saves and exports, and that its controls ask for the change that you meant.

The proofs are about the source, and trust the compiler. One comparison is built wrongly for the browser, and slot.stet says how it's avoided. So ui/state.tests takes the page through three seasons of new prices, holds, marks, debts, switches, arrivals and departures, and through a published one, and compares it with the rules after each change. The scripts in test/ also run the rules' own tests as JavaScript.

## What was decided where the brief is silent

- Season A is February to July, and B is August to January.
- A night lasts while the sun is 18° below the horizon. It's dark if under 25% of the moon is lit at midnight, and bright if over 75% is. Moonrise and weather are ignored, so don't plan an exposure by it.
- Prices are by the hour, from 0.5 to 5 credits.
- Shares are relative. Nobody pays for maintenance or an empty night, so everyone loses it by their shares.
- A partner picks a night that it needs, then one beside its own if it prefers runs, then the darkest, the longest and the earliest. Of two partners that are equally far behind, the first listed picks.
- A need is only a first choice, and never comes before another partner's turn.
- Any change shares out a draft again, apart from the nights that you decided.
- In a published season, a reservation outlasts the night's being given back. It does nothing until you withdraw, and then counts as it does in any draft.
- *Whoever picks* clears what you had decided for those nights, so a withdrawal shares them out again with the rest.
- *Swap with* starts at the earliest stretch that fits, and keeps your choice while it still fits the selection. It also offers stretches in which a pair would be skipped.
- Swapping back restores the owners, but the nights still count as ones that you gave. Only Undo restores what was decided before.
- A season keeps its count of versions if you withdraw it, choose another season and come back.
- A row of Changes gives what its nights cost, even if nobody pays for them, and uses the partners' present names. Paper has the rows whichever tab is shown.
- Only the latest version is kept. A debt alone doesn't allow *Publish again*, since no night has changed.
- Opening a file or starting again replaces a published season too, after asking.
- Balances stay in credits, and aren't revalued when prices change.
- A leaver's balance goes to the others, by their shares.
- A partner can't be named Maintenance or Nobody, or given a name or tag that differs from another's only invisibly. A saved plan that has one still opens.
- Tabs share one plan. If a tab has missed another's change, it catches up and asks you to try again.
- Cancel or Escape abandons a form, but a click beside it doesn't.
- A balance that's brought into a season is at most 1,000,000,000 credits either way. A debt, a departure or a season's close that would pass that is refused, and changes nothing.
- A damaged plan is refused whole, and isn't repaired. If it's the one that the browser kept, the ⋯ menu saves it as a file.

The owner has accepted these limits: a damaged plan is refused whole, a file's past seasons aren't checked for fairness or for following one another, two saves within milliseconds may lose one, and moonrise is ignored.

## The code

The rules are in site/src, in files with no vars or views. The state and the views are in app.stet and ui/.

The page uses Stet's look, data_table, undo, dialog, toasts, tabs, menus, tooltips, shortcuts, uploads and icons. It leaves out data_table's grid for the calendar and the wishes, since their cells aren't fields of rows and a selection runs across months. It leaves out combobox, since plain selects suit nine observatories and a list of dates in order.
