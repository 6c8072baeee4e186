# Dark Nights and Partner Shares

A web page that divides a telescope's half year among its partners. Everyone wants the moonless nights, so you set what they cost, and whichever partner is furthest behind its share picks next. It has no server, and keeps its plan in your browser. It's written in Stet, whose pages are experimental.

    stet run --watch    # serves it at http://127.0.0.1:8080, with Node 22.15 or later
    stet test           # some of the tests need Chromium, and --scripts adds those in test/
    stet prove

## Using it

It opens on a draft, with five invented partners as an example.

- **Drag the prices,** and the calendar is shared out again. *What if* charts who gains and who loses, and *Watch them pick* replays the turns.
- **Press a partner** to set its share, and the months and darkness that it needs, can use or can't use. It can also pass on nights while it's ahead.
- **Select a night** to see why it went where it did. You can give it to maintenance, to nobody or to a partner, or mark it unusable for one. The arrow keys move, and Shift or *Through* selects a run.
- **Publish** the season once you send it out, and it holds still while you amend it. *Swap* then exchanges two stretches of nights in one step.
- **Carry the balances** into the next season when you're done. *Record a debt* enters time that was already owed. Swapping or giving nights already moves the balances, and needs no debt.
- The top bar has the season and the site, Undo (Ctrl+Z), plan files, CSV and printing.

## Marking dates

A partner rules a night out by a *mark* on its date, or by its *wish* for that month and darkness. Changing a wish never changes a mark.

- *Unusable for* shows the marks alone. It's pressed if every selected date is marked, and partly pressed if some are.
- A press marks them all, or clears them if all were marked, whatever the wish says. A double click counts as one press.
- A sentence under the buttons says whose wishes rule out any of the selected nights, and how many.
- If you clear a mark that the wish still covers, the page says that the mark is gone and that the wish still rules the night out.

## Passing on nights

A partner's editor has a switch, *Passes on nights it doesn't need while it's ahead*. It's off for a new partner, in the example, and in plans that were saved before it existed.

- A partner is ahead when its balance just before a pick is below zero, counting what it brought in and its reserved nights. Exactly zero isn't ahead.
- While it's ahead, a partner with the switch on picks only nights that it needs. If none is open, the turn goes to the furthest behind of those who can pick. This is judged afresh at each pick.
- A night that's reserved for it is still its own, and it pays for it.
- The picking ends when nobody can pick. A night that's left, though some partner can use it and you didn't keep it empty, was *passed on*. It goes to nobody, and nobody pays for it.
- A finished draft says how many nights were passed on, and selecting one names who passed. Partway through a replay it's only "Not picked yet", since a partner may still come back for it.
- A pick's reason names any partner that passed that turn.

## Publishing a season

A season is a *draft* until you publish it. Any change shares a draft out again, but a published season holds still: Undo aside, a night changes hands only when you give or swap that very night, or its owner rules it out.

- **Publish** makes the finished schedule version 1, with the same owners and balances. It's unavailable during a replay. The calendar and the printout say "Draft", or the version and how many nights have changed since.
- While it's published, the prices, site, season, shares and who the partners are can't change, and the replay and *What if* are off. Names, tags, colors, wishes, marks, switches and debts can still change.
- **Giving nights** to a partner, to maintenance or to nobody changes just those. Any that the partner can't use are skipped.
- **A partner that rules out a night of its own** gives it back to nobody, and the page says how many. Clearing a mark moves nothing, even on a night that was reserved for that partner.
- **Whoever picks** takes the selected nights from their owners and shares out just those, once, by the usual turns, preferences and passing. Every other night counts towards balances and runs. Those that aren't picked go to nobody.
- Each partner pays for the nights that it has now, and is due its share of all that's now spent.
- In place of nights passed on, the page counts *open* nights: those that are nobody's, that some partner can use, and that you didn't keep empty.
- **Changes** lists the nights whose owner differs from the latest version, in date order, and how far each balance has moved, debts included. Consecutive nights with the same from and to share a row. The rows can be downloaded as CSV, and are printed. The calendar marks those nights, and selecting a night says whose it was and is.
- **Publish again** makes the schedule as it stands the next version, once some night has changed.
- **Withdraw** asks first, and makes the season a draft, shared out again from the nights that you decided, before or after publishing. Publishing it later takes the next number. Each season starts at 1.
- **Closing** a published season files its runs and carries its balances as they stand, republished or not. The next season is a draft.

Plans that were saved before there was publishing open as drafts.

## Swapping nights

In a published season, select some nights, choose the first night of another stretch of the same length under *Swap with*, and press *Swap*. A draft has neither.

- A stretch that overlaps the selection or runs past the season's end can't be chosen. If there's none to choose, *Swap* is unavailable.
- The stretches exchange owners night for night, maintenance and nobody included. Two nights that have the same owner stay just as they are.
- **A pair is skipped if it would give a partner a night that it can't use,** whether it ruled the night out or the night is too short. Both nights stay just as they are, the other pairs are swapped, and the page says so.
- A night that changes hands counts as one that you gave to its new owner, so a withdrawal keeps it. But one that goes to nobody is kept empty only if the night that it was swapped with was. Otherwise nothing is decided for it any more.
- No night outside the two stretches changes, and each partner has as many nights as before, as do maintenance and nobody.
- Each partner pays for the nights that it then has, and no debt is recorded.
- The page says how many nights changed hands, and one Undo takes back the whole swap.
- A double click on *Swap* counts as one press. A separate press afterward swaps back.

## Searching runs

A search that's just one date of the season shows only the run that has that night, be it a partner's, maintenance's or nobody's. Write it as "Wed 3 Feb", "3 Feb" or "2027-02-03", in capitals or not. Under *Past seasons*, it's a date of the season that's shown.

The *Whose* filter still applies. Any other search looks for each of its words anywhere in a row, as does a date with the wrong weekday.

## The rules that it keeps

The rules in these tables are proved for every plan. What the proofs leave out is listed after them.

Undo, Redo, opening a file and starting again are outside the rules about what can change, since they replace the whole plan. So they can reopen a closed season, alter a published one, or free a version number to be used again.

| Nights | In site/src |
|-|-|
| Each night of the season has one owner: a partner, maintenance or nobody. | plan.stet |
| A partner never has a night that it marked unusable, by date or by month and darkness, or one with under an hour of darkness. In a draft, it has every other night that was reserved for it. | draft.stet |
| Maintenance has just the nights that were set aside for it. | draft.stet |

| Picking | In site/src |
|-|-|
| A draft, finished or partway through a replay, comes only from the nights that you decided and then the picks. The picking always ends. | draft.stet, turns.stet |
| Each turn goes to the furthest behind of the partners that can still pick, and a tie to the first listed. | draft.stet, turns.stet |
| A partner takes the best night that's left for it: one that it needs, then one beside its own if it prefers runs, then the darkest, the longest and the earliest. | choice.stet, turns.stet |
| A partner with passing on never picks a night that it doesn't need while it's ahead. Otherwise it can pick any night that's left and that it can use. | choice.stet, draft.stet |
| A finished draft leaves a night to nobody only if you kept it empty, no partner can use it, or all who can use it passed. Each of those has passing on, ends the season ahead and doesn't need the night. | plan.stet, draft.stet |
| In a finished draft, the nights counted as passed on are just those that are nobody's, that some partner can use and that you didn't keep empty. Those named as passing on one are just the partners that can use it. | passing.stet |

| Balances | In site/src |
|-|-|
| A night costs its hours times the price for its darkness, to the nearest tenth of a credit. Each partner pays for its own nights and no others. | credits.stet, draft.stet, plan.stet |
| A partner's balance is what it brought in, plus its share of all that was spent (to within a tenth), less what it spent. Its row under *Balances* has those figures, and its own nights and hours. | draft.stet, statement.stet |
| The balances add up to exactly zero, after every pick and every change, and in each past season. | draft.stet, roster.stet, plan.stet |
| A debt moves just its amount from one partner to the other. | plan.stet, changes.stet |
| When a partner leaves, what it brought into the season is divided among the rest by their shares (to within a tenth). | plan.stet, changes.stet |
| Closing a season files it as it stands, with each night in one run that names its owner. The very next half year begins as a draft, with those balances. No season is closed twice. | plan.stet, runs.stet, season.stet |

| What you enter | In site/src |
|-|-|
| Marking dates, setting a wish or a price, deciding a night, and adding or editing a partner record what you entered, and leave the rest of what you entered alone. A draft is then shared out again. A published season follows the next table. | plan.stet, partner.stet, credits.stet, changes.stet |
| A debt, a departure or a close changes nothing about the remaining partners except their balances. Their shares, marks and reservations stay. | plan.stet, changes.stet |
| Each partner has its own name and tag, and neither is blank. A night is only reserved for a partner that's in the plan. | roster.stet, plan.stet |
| A change to the partners, a debt or a close is refused only for a blank or repeated name or tag, for a balance's limit, or because the season is published. The plan then stays as it was. | plan.stet |

| A published season | In site/src |
|-|-|
| Publishing keeps every night's owner, and takes the season's next version number. It's refused only if the season is published and no night has changed, or if the numbers have run out. | plan.stet |
| The prices, site, season, shares and who the partners are can't change. | plan.stet |
| A night changes hands only when you give it, swap it or leave it to *Whoever picks*, or when its owner rules it out. None of these alters the latest version. | plan.stet, publication.stet |
| A night that you give goes to whom you named. If that partner can't use it, nothing about it changes. A night that its owner rules out goes to nobody. | plan.stet, publication.stet |
| *Whoever picks* shares out just the selected nights, by the turns above, until nobody can pick. | plan.stet, publication.stet |
| *Changes* lists exactly the nights whose owner differs from the latest version, once each and in date order. Each row has the right from, to and count of nights. The balances' moves add up to zero. | amendments.stet |
| The nights counted as open are just those that are nobody's, that some partner can use and that you didn't keep empty. | amendments.stet |
| Withdrawing keeps all that you decided, and the count of versions. | plan.stet |

| Swaps | In site/src |
|-|-|
| The stretches that you can swap with are just those that don't overlap the selection or run past the season's end. | swap.stet |
| A swap changes no night outside its two stretches, and leaves each partner, maintenance and nobody with as many nights as before. It records no debt, and does nothing in a draft. | plan.stet |
| Each pair of nights exchanges owners, and counts as given in the way that *Swapping nights* says. But a pair stays just as it is if both have the same owner, or if a partner can't use the night that it would get. The count of nights that changed hands is right. | plan.stet, swap.stet |

### Checked when a plan is read

A plan from a file or from the browser is refused if it breaks any of these.

- The balances that were brought in add up to zero, the names and tags are as above, each reservation has its partner, and the seasons are in order.
- In each past season, the balances in and out add up to zero, and each follows from its row. Each night is in one run, which has its true count of nights and belongs to one of that season's partners, to maintenance or to nobody.
- In a published season, each night has one owner. That's a partner that can use it, maintenance or nobody, and it agrees with any maintenance or empty night that you set. The latest version has a number, an owner for each night, and balances that add up to zero.

A file is also refused if it has a field that the page doesn't know. The plan that the browser kept isn't: it opens without that field, and with no warning.

What's proved of a past or a published season holds if this page made it. A plan doesn't keep the old wishes, debts and departures, so nothing checks that a season in a file was shared out fairly. Nor does anything check that a past season's runs match its balances, or that those led to the next season's.

### Only tested

- A season's first and last dates, the moon and the length of a night. The moon is checked against eclipses.
- Who gets an odd tenth of a credit. Whole seasons are compared with a slow model in plan.tests, and amended ones in publication.tests.
- That a replay's picks are the first of the finished schedule's, and who a pick's reason says passed that turn.
- The percentage shown as a partner's share, and a run's dark nights, hours and credits.
- In *Changes*, a row's credits, that rows are joined where they can be, and how far each balance has moved. Also the count of nights that were given back.
- The dates that *Swap with* shows for its stretches, how many pairs a swap says it skipped and for which partners, and that one Undo takes it back.
- That *Unusable for* shows the marks, and that the editor leaves them alone when a wish changes.
- That a double click makes a change just once. Undo and Redo count every click.
- Which names and tags count as blank or the same. Invisible differences are caught as you type, but a lookalike letter from another alphabet isn't.
- The page's own reasons to refuse a change, such as a name that the calendar uses, a replay that's under way or another tab's change.
- That tabs don't erase each other's work. A browser has no lock, so one of two saves within a few milliseconds can still be lost.
- That searching for a date finds just the run that has it.
- That the menu gives the latest plan that couldn't be read.
- That nothing crashes or hangs, even with the largest balances, and that a saved plan reads back. The proved rules say nothing about a step that crashes.
- All that the page draws, saves and exports, and that its controls ask for the change that you meant.

The proofs are about the source, and trust the compiler. One comparison is built wrongly for the browser, and slot.stet says how it's avoided. So ui/state.tests takes the page through three seasons of new prices, holds, marks, debts, switches, arrivals and departures, and through a published one, and compares it with the rules after each change. The scripts in test/ also run the rules' own tests as JavaScript.

## What was decided where the brief is silent

- Season A is February to July, and B is August to January.
- A night lasts while the sun is 18° below the horizon. It's dark if under 25% of the moon is lit at midnight, and bright if over 75% is. Moonrise and weather are ignored, so don't plan an exposure by it.
- Prices are by the hour, from 0.5 to 5 credits.
- Shares are relative. Nobody pays for maintenance or an empty night, so everyone loses it by their shares.
- A partner picks a night that it needs, then one beside its own if it prefers runs, then the darkest, the longest and the earliest. Of two partners that are equally far behind, the first listed picks.
- A need is only a first choice, and never comes before another partner's turn.
- Any change shares out a draft again, apart from the nights that you decided.
- In a published season, a reservation outlasts the night's being given back. It does nothing until you withdraw, and then counts as it does in any draft.
- *Whoever picks* clears what you had decided for those nights, so a withdrawal shares them out again with the rest.
- *Swap with* starts at the earliest stretch that fits, and keeps your choice while it still fits the selection. It also offers stretches in which a pair would be skipped.
- Swapping back restores the owners, but the nights still count as ones that you gave. Only Undo restores what was decided before.
- A season keeps its count of versions if you withdraw it, choose another season and come back.
- A row of Changes gives what its nights cost, even if nobody pays for them, and uses the partners' present names. Paper has the rows whichever tab is shown.
- Only the latest version is kept. A debt alone doesn't allow *Publish again*, since no night has changed.
- Opening a file or starting again replaces a published season too, after asking.
- Balances stay in credits, and aren't revalued when prices change.
- What a leaver brought into the season goes to the others, by their shares.
- A partner can't be named Maintenance or Nobody, or given a name or tag that differs from another's only invisibly. A saved plan that has one still opens.
- Tabs share one plan. If a tab has missed another's change, it catches up, refuses yours and asks you to try again. A price's slider is the exception: its price joins the other tab's change with no warning, unless that tab has published the season.
- Cancel or Escape abandons a form, but a click beside it doesn't.
- A balance that's brought into a season is at most 1,000,000,000 credits either way. A debt, a departure or a season's close that would pass that is refused, and changes nothing.
- A damaged plan is refused whole, and isn't repaired. If it's the one that the browser kept, the ⋯ menu saves it as a file, exactly as it was kept.
- If several kept plans couldn't be read, the menu gives the latest. The earlier ones aren't offered again, so save each when the page warns of it. They stay in the browser's local storage, under keys that end in `plan.unread`, `plan.unread.2` and so on, and take up room there until you clear the site's data.

The owner has accepted these limits: a damaged plan is refused whole, a file's past seasons aren't checked for fairness or for following one another, two saves within milliseconds may lose one, and moonrise is ignored.

## The code

The rules are in site/src, in files with no vars or views. The state and the views are in app.stet and ui/.

The page uses Stet's look, data_table, undo, dialog, toasts, tabs, menus, tooltips, shortcuts, uploads and icons. It leaves out data_table's grid for the calendar and the wishes, since their cells aren't fields of rows and a selection runs across months. It leaves out combobox, since plain selects suit nine observatories and a list of dates in order.
