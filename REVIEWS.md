# Reviews

Nothing below is still open. The two bugs have been fixed, and so have the faults behind the first review's questions 1 and 2 and the second's 1 and 6. The owner settled the other questions as the program stands.

## 2027-01-08, after swapping was added (05aa894)

Two small bugs. I found none in who gets a night, or in the balances.

### What I tried

All of it was on the built page, in Chromium.

- About 2,700 random steps over 35 seasons, compared after each with a model that I wrote from README.md. They were swaps (about 960), gifts, marks, *Whoever picks*, publishing, withdrawing, Undo, Redo and reloads, and then a close. There were 1 to 6 partners, at latitudes from 80° S to 60° N. Owners, what was decided, balances, Changes and the counts always agreed. The model took each night's moon and hours from the page.
- Two tabs, a tab that had missed a change, full storage, a browser killed just after a swap, and replacing a plan and undoing that.
- Over a dozen damaged or hand-edited files, odd names in the tables and the CSV, odd amounts of debt, the keyboard, the printout and a phone. With 100 partners, a swap of half the season took a tenth of a second.

### Bugs

**1. If the browser's plan is unreadable a second time, the menu gives the wrong one.** This is rare: I damaged the plans by hand.

- Input: cut the last character off the plan that the browser keeps (`stet-account/:unsent/plan` in local storage), reload, and press *Publish*. Do all three again with a different plan. Then choose *Save the plan that couldn't be read*.
- Right answer: the second plan, or both. README.md and the page's warning both say that the menu saves it, and it has the newer work.
- What it did: it saved the first plan, with no warning, also after a reload. It gives the second only until the next change. After that the second is still in storage, but nothing on the page reaches it.

**2. Searching Runs for a date as it's shown finds nothing.**

- Input: the example in 2027A. Open *Runs*, and search for `Wed 3 Feb` or `Sat 27 Mar`.
- Right answer: Tasman Deep Survey's run, whose *First night* reads exactly that.
- What it did: it showed no rows. `Feb`, `27 Mar` and `2027-03` do find rows.

### For the owner to decide

Each starts from the example in 2027A, just published, unless it says otherwise.

1. **Should *Record a debt* still suggest itself for a swap?** It says "Use this for time that's owed from an earlier season, or from a swap", but *Swap* already moves the balances. Swapping 3 to 5 February with 8 March takes MER from −5.1 to +2.1. Recording those 7.2 credits as well takes it to +9.3, so TAS pays twice.
2. **Should a double click on *Swap* count once?** It swaps and swaps back, and says "6 nights changed hands" twice. Changes is empty, but the six nights now count as given. A withdrawal then moves 43 other nights, where it would have moved none.
3. **Should a swap be refused whole if a pair is skipped?** Swapping 3 to 5 February with 14 February leaves TAS with the 5th, 14th and 15th in place of one run. The warning names TAS but no date, and comes only afterward.
4. **Should Changes outlast a withdrawal?** After the withdrawal in 2, *Publish* makes version 2, and Changes says "No night has changed". Nothing lists the 43 nights that differ from the version that the partners have.
5. **Should Undo free a version number?** Swap, *Publish again*, Undo, swap other nights and *Publish again* gives two different schedules that are both "Version 2".
6. **Should a file's published season be checked further?** I gave 1 February to COR in both of a file's lists of owners. It opened as version 1 with no changes, and 15 credits moved from COR to MER. README.md names this gap, but it isn't among the limits that you accepted.
7. **Should the browser's plan be read as strictly as a file?** In a kept draft, I misspelled `unusable_dates`. It opened with no warning, and MER was given the night that it had marked. A file with a field that the page doesn't know is refused.
8. **Should lookalikes from another alphabet be refused?** In a draft, "Мeridian University" with a Cyrillic М is accepted beside Meridian University, and both tags read MER.

## 2027-01-08, a second look: the sky, drafts and closed seasons (406131e)

I found no new bug. The program hasn't changed since the review above, so its two bugs and eight questions stand.

### What I tried

All of it was on the built page, in Chromium. I didn't try another browser or a real phone.

- The dates, moon and hours of 17,488 nights, at the nine observatories and seven other places, in six seasons from 1900A to 2200B. I compared them with longer formulas and the sun's height minute by minute, but had no almanac. The moon was within 1 point, so under 1% of nights fell on the other side of 25% or 75%. The hours were within 0.1 at the observatories and 0.2 elsewhere, except at the poles themselves, where a night is only ever 0 or 24 hours.
- 853 random changes to drafts, compared after each with a model of my own. They were prices, gifts, marks, wishes, shares, switches, arrivals, departures, debts, sites, reloads and 75 closes. Owners, *Balances*, the first page of *Runs* and *Past seasons* always agreed. So did 3,412 reasons for a night, 441 points in a replay and 230 pairs of *What if* charts.
- Plans made by four earlier builds, back to the first, from the browser and from a file. Each opened with the same owners and balances.
- 100 closes in a row, 200 steps of Undo and Redo, and coming Back to the page after another tab's change.
- Odd numbers in the forms, four other locales and time zones, odd and long names, sorting and filtering, Ctrl+Z in a dialog, a held Enter, double clicks on nights and in dialogs, and small screens.

### For the owner to decide

Each starts from the example in 2027A.

1. **Should a date's mark be kept apart from the month's wish?** Mark 3 February unusable for TAS, and then rule out February's dark nights in its editor. Press *Unusable for* TAS on the 3rd again. The button stays pressed, and the page says only to edit the partner, but the date's mark is erased. Set February's dark nights back to needed, and TAS is given the 3rd. Nor can a date be marked by itself while the month's wish covers it.
2. **Should closing a season warn that it's final?** Publish, carry into 2027B and reload. Undo is gone, and 2027A can't be chosen or amended again, though it hasn't begun. Closing is the only way to plan 2027B with the balances, and the question says only that they "will be kept under Past seasons".
3. **Should *Past seasons* say which season it shows?** Close two seasons, choose 2027A and print. Its balances and runs, whose dates have no year, come under "February to July 2028" and "Draft". The only sign of 2027A is a button that's a shade different from 2027B's, on the screen too.
4. **Should paper have every run?** Set the dark price to 1.5, open *Runs* and print. The list stops at 15 July, with "1–25 of 30" under it, unless you first raise *Rows per page*. *Changes* prints every row.
5. **Should the calendar's CSV say "Draft" or its version?** Its contents are the same before and after *Publish*, so a partner that's sent two can't tell which holds. The printout does say.
6. **Should searching *Runs* for a date find the run that has that night?** `10 Jul` finds only 22 to 31 July, which has 10 nights, and not 24 June to 12 July. This is worth settling along with bug 2 above.
7. **Should the panel for the selected nights be smaller on a phone that's held sideways?** At 667 × 375 it takes 338 of the 375 pixels, and hides the tag of the night that was tapped.
