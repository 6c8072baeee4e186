# Dark Nights and Partner Shares

This web page is for the scheduler of a telescope that several partners own. It shares out a half year's nights among them.

Everyone wants the moonless nights, so you set what dark, half-lit and bright hours cost in credits. Whichever partner is furthest behind its share then picks next. What a partner is still owed, or owes, is its *balance*, which is carried into the next season.

The page has no server, and keeps its plan in your browser.

## Starting it

It's written in Stet, whose pages are experimental, and needs Node 22.15 or later. Run this, and open http://127.0.0.1:8080.

    stet run --watch

It opens on an example with five invented partners. Press a partner to set its share and the months and darkness that it needs, can use or can't use. Select a night to see why it went where it did, or to decide it yourself. The arrow keys move, and Shift or *Through* selects several nights. The top bar has the season and the site, Undo (Ctrl+Z), a button that opens a plan file, and a ⋯ menu that saves one, downloads CSV and prints.

## A season from start to finish

This example works on any date. It begins from a first visit, so use a private window if your browser already has a plan. A positive balance is owed to the partner.

1. **Choose the season.** Press the button in the top bar that names the season. Set the year to 2027 and the half to A, and save. Then choose *Start again from the example* in the ⋯ menu, and press *Replace*.
2. **Share it out.** A season is a *draft* until you publish it, and any change shares a draft out again. Drag the dark price from 2.0 to 3.0 to see that, and then press Undo. *What if* charts who gains and who loses by that price, and *Watch them pick* replays the turns.
3. **Publish it.** Press *Publish*. The schedule is now version 1, and holds still while you amend it.
4. **Amend it.** Select 8 March, choose Tue 9 Mar under *Through*, and press *Maintenance*. *Changes* has one row to tell the partners: 2 nights, worth 35.2 credits, have gone from Meridian University to Maintenance. Press *Publish again* to make that version 2.
5. **Carry the balances.** Under *Balances*, press *Carry into 2027B* and then *Close the season*. Each partner brings its balance from step 4 into a new draft, which nearly evens them out.

| Balances | MER | COR | EXO | TAS | VAL |
|-|-|-|-|-|-|
| After steps 1, 2 and 3 | −5.1 | +3.6 | −2.5 | +4.3 | −0.3 |
| In step 2, at a dark price of 3.0 | +2.6 | −2.4 | −3.8 | −0.7 | +4.3 |
| After step 4 | +18.9 | −5.6 | −9.6 | +0.1 | −3.8 |
| After step 5, in 2027B | +0.7 | −1.2 | +2.3 | +0.7 | −2.5 |

## What's proved, and what's only tested

These are proved for every plan:

- Each night belongs to one partner, to maintenance or to nobody.
- A partner never has a night that it has ruled out.
- Each turn goes to the furthest behind of the partners that can pick.
- The balances add up to exactly zero.
- A published night changes hands only when you give it, swap it or have it picked again, or when its owner rules it out.

The moon and the lengths of the nights are only tested. So is all that the page draws, saves and exports, and that its controls ask for the change that you meant. So is that nothing crashes or hangs, even with the largest balances, since a proof says nothing about a step that crashes. The rules below say which of them are proved, and in which files of site/src.

The proofs have three more limits.

- Undo, Redo, opening a file and starting again replace the whole plan, so the rules about what can change don't cover them. They can reopen a closed season, alter a published one, or free a version number to be used again.
- What's proved of a past or a published season holds if this page made it. A plan doesn't keep the old wishes, debts and departures, so nothing checks that a season in a file was shared out fairly. Nor does anything check that a past season's runs match its balances, or that those led to the next season's.
- The proofs are about the source, and trust the compiler. **One comparison is built wrongly for the browser,** and slot.stet says how it's avoided. So ui/state.tests takes the page through three seasons and a published one, and compares it with the rules after each change. The scripts in test/ also run the rules' own tests as JavaScript.

To check it all, run these. Some of the tests need Chromium.

    stet prove
    stet test --scripts

## The rules

### Seasons and nights

These are proved, in plan.stet, plan/, schedule.stet, sky.stet and credits.stet.

- Each night of the season has one owner: a partner, maintenance or nobody. Maintenance has just the nights that you set aside for it.
- A partner *can't use* a night that has under an hour of darkness, or that it has ruled out. It never has such a night.
- A night is dark if under 25% of the moon is lit at midnight, bright if over 75% is, and otherwise half-lit.
- A night costs its hours times the price for its darkness, to the nearest tenth of a credit. Prices are from 0.5 to 5 credits an hour.
- Marking dates, setting a wish or a price, deciding a night, and adding or editing a partner record what you entered, and leave the rest of what you entered alone. A draft is then shared out again, apart from the nights that you decided.

These are only tested.

- Season A is February to July, and B is August to January.
- A night lasts while the sun is 18° below the horizon. The moon is checked against eclipses. Moonrise and weather are ignored, so don't plan an exposure by this page.

### Partners

These are proved, in roster.stet and plan/partners.stet.

- Each partner has its own name and tag, and neither is blank.
- A change to the partners, a debt or a close is refused only for a blank or repeated name or tag, for a balance's limit, or because the season is published. The plan then stays as it was.

These are only tested.

- Names and tags that differ only invisibly count as the same when you type them, and one that looks blank counts as blank. You can't name a partner Maintenance or Nobody. A saved plan that has such a name still opens. A lookalike letter from another alphabet isn't caught.
- The page also refuses some changes for reasons of its own, such as those names, a replay that's under way or another tab's change.

### Marks and wishes

A partner rules a night out by a *mark* on its date, or by its *wish* for that month and darkness. What the page does with these is only tested.

- Changing a wish never changes a mark.
- *Unusable for* shows the marks alone. It's pressed if every selected date is marked, and partly pressed if some are. A press marks them all, or clears them if all were marked, whatever the wish says.
- A sentence under the buttons says whose wishes rule out any of the selected nights, and how many. If you clear a mark that the wish still covers, the page says that the mark is gone and that the wish still rules the night out.

### Picking and passing

These are proved, in schedule.stet, turns.stet, choice.stet, passing.stet and plan.stet.

- A draft, finished or partway through a replay, comes only from the nights that you decided and then the picks. The picking always ends, and does so when nobody can pick.
- Each turn goes to the furthest behind of the partners that can still pick, and a tie to the first listed. A need is only a first choice, and never comes before another partner's turn.
- A partner takes the best night that's left for it: one that it needs, then one beside its own if it prefers runs, then the darkest, the longest and the earliest.
- A partner's editor has a switch, *Passes on nights it doesn't need while it's ahead*. While a partner with that on is ahead, it picks only nights that it needs. Otherwise a partner can pick any night that's left and that it can use.
- A partner is *ahead* when its balance just before a pick is below zero, counting what it brought in and its reserved nights. Exactly zero isn't ahead, and it's judged afresh at each pick.
- A finished draft leaves a night to nobody only if you kept it empty, no partner can use it, or it was *passed on*. Every partner that can use such a night has the switch on, ends the season ahead and doesn't need it.
- The count of nights that were passed on is exact. Those who are said to have passed on one are just the partners that can use it.

These are only tested.

- The switch is off for a new partner, and in the example.
- A finished draft says how many nights were passed on, and selecting one names who passed.
- A replay's picks are the first of the finished schedule's. Partway through one, a night is only "Not picked yet", since a partner may still come back for it.
- A pick's reason names any partner that passed that turn.

### Giving nights

These are proved, in plan/holds.stet, plan.stet and schedule.stet.

- You can give nights to maintenance, to nobody, which keeps them empty, or to a partner, which *reserves* them. Any that the partner can't use are skipped, and nothing about them changes. The count of those is right.
- A night is only ever reserved for a partner that's in the plan.
- In a draft, a partner has every night that's reserved for it and that it can use, even if it passes on others.
- In a published season, a night that you give goes to whom you named, and no other night changes.
- *Whoever picks* clears what you had decided for the selected nights, so a draft shares them out with the rest. In a published season, it takes them from their owners and shares out just those, once, by the usual turns, preferences and passing. Every other night counts towards balances and runs, and those that aren't picked go to nobody.

### Balances

These are proved, in schedule.stet, statement.stet, roster.stet, runs.stet, season.stet, plan/partners.stet and plan/closing.stet.

- Each partner pays for the nights that it has now, and for no others. Nobody pays for maintenance or for a night that's nobody's, so everyone loses it by their shares. Shares are relative.
- A partner's balance is what it brought in, plus its share of all that's now spent (to within a tenth), less what it spent. Its row under *Balances* has those figures, and its own nights and hours.
- The balances add up to exactly zero, after every pick and every change, and in each past season. They stay in credits, and what was brought in isn't revalued when prices change.
- *Record a debt* enters time that was already owed, and moves just that amount from one partner to the other. Swapping or giving nights already moves the balances, and needs no debt.
- When a partner leaves, what it brought into the season is divided among the rest by their shares (to within a tenth).
- Closing a season files it as it stands, republished or not, with each night in one run that names its owner. The very next half year begins as a draft, with those balances. No season is closed twice.
- A debt, a departure or a close changes nothing about the remaining partners except their balances. Their shares, marks and reservations stay.
- A balance that's brought into a season is at most 1,000,000,000 credits either way. A debt, a departure or a close that would pass that is refused.

Who gets an odd tenth of a credit is only tested, by comparing whole seasons with slow_model.tests, and amended ones in publication.tests. The percentage shown as a partner's share is only tested too, as are a run's dark nights, hours and credits.

### Publishing

These are proved, in plan.stet, plan/, publication.stet and amendments.stet.

- *Publish* makes the finished schedule the season's next version, with the same owners and balances. Each season starts at 1, and only the latest version is kept.
- *Publish again* does the same for the schedule as it stands. It's refused only if no night has changed, so a debt alone doesn't allow it, or if the numbers have run out.
- While a season is published, its prices, site, season, shares and who the partners are can't change. Names, tags, colors, wishes, marks, switches and debts can.
- A night changes hands only when you give it, swap it or leave it to *Whoever picks*, or when its owner rules it out. None of these alters the latest version.
- A night that its owner rules out is *given back* to nobody, and the count of those is right. Clearing the mark moves nothing. A reservation of that night outlasts this, but does nothing until you withdraw, and then counts as it does in any draft.
- In place of nights passed on, the page counts *open* nights: those that are nobody's, that some partner can use, and that you didn't keep empty.
- *Changes* lists exactly the nights whose owner differs from the latest version, once each and in date order. Each row has the right from, to and count of nights, under the partners' present names. The balances' moves add up to zero.
- *Withdraw* makes the season a draft, shared out again from the nights that you decided, before or after publishing. Publishing it later takes the next number, even if you choose another season and come back.

These are only tested.

- *Publish* is unavailable during a replay, and *Withdraw* asks first. The replay and *What if* are off while the season is published.
- The page says how many nights a partner gave back.
- The calendar and the printout say "Draft", or the version and how many nights have changed since. The calendar marks those nights, and selecting a night says whose it was and is.
- In *Changes*, consecutive nights with the same from and to share a row. A row gives what its nights cost, even if nobody pays for them. The rows can be downloaded as CSV, and are printed whichever tab is shown.
- *Changes* also says how far each balance has moved, debts included.

### Swapping

In a published season, select some nights, choose the first night of another stretch of the same length under *Swap with*, and press *Swap*. A draft has neither.

These are proved, in swap.stet and plan/holds.stet.

- You can swap with just the stretches that don't overlap the selection or run past the season's end. That includes those in which a pair would be skipped.
- The stretches exchange owners night for night, maintenance and nobody included. Two nights that have the same owner stay just as they are.
- A pair is skipped if it would give a partner a night that it can't use. Both nights stay just as they are, and the other pairs are swapped.
- A night that changes hands counts as one that you gave to its new owner, so a withdrawal keeps it. But one that goes to nobody is kept empty only if the night that it was swapped with was. Otherwise nothing is decided for it any more.
- No night outside the two stretches changes, and no debt is recorded. A swap does nothing in a draft.
- Each partner has as many nights as before, as do maintenance and nobody. The count of nights that changed hands is right.

These are only tested.

- *Swap with* shows the date that each stretch begins. It starts at the earliest, and keeps your choice while that still fits the selection. If none fits, *Swap* is unavailable.
- The page says how many nights changed hands, and how many pairs it skipped and for which partners.
- A separate press afterward swaps back, which restores the owners, but the nights still count as ones that you gave. Only Undo restores what was decided before, and one Undo takes back the whole swap.

### Searching runs

These are only tested.

- A search that's just one date of the season shows only the run that has that night, be it a partner's, maintenance's or nobody's. Write it as "Wed 3 Feb", "3 Feb" or "2027-02-03", in capitals or not. Under *Past seasons*, it's a date of the season that's shown. The *Whose* filter still applies.
- Any other search looks for each of its words anywhere in a row, as does a date with the wrong weekday.

### Clicks, forms and tabs

These are only tested.

- A double click makes a change just once, even on *Swap* or *Unusable for*. Undo and Redo count every click.
- Cancel or Escape abandons a form, but a click beside it doesn't.
- Opening a file or starting again asks first, and then replaces the plan, even if its season is published.
- Tabs share one plan, and don't erase each other's work. But a browser has no lock, so one of two saves within a few milliseconds can still be lost.
- If a tab has missed another's change, it catches up, refuses yours and asks you to try again. A price's slider is the exception: its price joins the other tab's change with no warning, unless that tab has published the season. Either way, Undo can't go back past another tab's change.

### Saved plans

A plan from a file or from the browser is checked each time that it's read. If it breaks any of these, it's refused whole, and isn't repaired.

- The balances that were brought in add up to zero, each partner has its own name and tag, each reservation has its partner, and the seasons are in order.
- In each past season, the balances in and out add up to zero, and each follows from its row. Each night is in one run, which has its true count of nights and belongs to one of that season's partners, to maintenance or to nobody.
- In a published season, each night has one owner. That's a partner that can use it, maintenance or nobody, and it agrees with any maintenance or empty night that you set. The latest version has a number, an owner for each night, and balances that add up to zero.

These are only tested.

- A saved plan reads back. One that has no switches for passing opens with them off, and one that has no publication opens as a draft.
- A file is also refused if it has a field that the page doesn't know. The plan that the browser kept isn't: it opens without that field, and with no warning.
- If the browser's plan can't be read, the ⋯ menu saves it as a file, exactly as it was kept.
- If there have been several such plans, the menu gives only the latest, so save each when the page warns of it. The earlier ones stay in the browser's local storage, under keys that end in `plan.unread`, `plan.unread.2` and so on. They take up room there until you clear the site's data.

The owner has accepted four of the limits above: a damaged plan is refused whole, a file's past seasons aren't checked for fairness or for following one another, two saves within milliseconds may lose one, and moonrise is ignored.

## The code

The rules are in site/src, in files with no vars or views. Start with plan.stet, which has all that you've entered, and schedule.stet, which works out whose each night is. The state is in ui/state.stet, and the views are in app.stet and the rest of ui/.

Tests are in the .tests files beside them. These have no tests of their own, and hold what the others share.

| File | What it has |
|-|-|
| fixtures.tests, sample_plans.tests, generated.tests | Small values, whole plans, and plans that are generated |
| slow_model.tests | A plain model of costs, balances and picking, which shares no code with the rules |
| ui/pages.tests, ui/controls.tests | Ways to open the page and read it, and to work its controls |
| ui/button_changes.tests | Every change that a button can make |

The page uses Stet's look, data_table, undo, dialog, toasts, tabs, menus, tooltips, shortcuts, uploads and icons. It leaves out data_table's grid for the calendar and the wishes, since their cells aren't fields of rows and a selection runs across months. It leaves out combobox, since plain selects suit nine observatories and a list of dates in order.
