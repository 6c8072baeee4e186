# Reviews

## 2027-01-08, after swapping was added (05aa894)

Two small bugs. I found none in who gets a night, or in the balances.

### What I tried

All of it was on the built page, in Chromium.

- About 2,700 random steps over 35 seasons, compared after each with a model that I wrote from README.md. They were swaps (about 960), gifts, marks, *Whoever picks*, publishing, withdrawing, Undo, Redo and reloads, and then a close. There were 1 to 6 partners, at latitudes from 80° S to 60° N. Owners, what was decided, balances, Changes and the counts always agreed. The model took each night's moon and hours from the page.
- Two tabs, a tab that had missed a change, full storage, a browser killed just after a swap, and replacing a plan and undoing that.
- Over a dozen damaged or hand-edited files, odd names in the tables and the CSV, odd amounts of debt, the keyboard, the printout and a phone. With 100 partners, a swap of half the season took a tenth of a second.

### Bugs

**1. If the browser's plan is unreadable a second time, the menu gives the wrong one.** This is rare: I damaged the plans by hand.

- Input: cut the last character off the plan that the browser keeps (`stet-account/:unsent/plan` in local storage), reload, and press *Publish*. Do all three again with a different plan. Then choose *Save the plan that couldn't be read*.
- Right answer: the second plan, or both. README.md and the page's warning both say that the menu saves it, and it has the newer work.
- What it did: it saved the first plan, with no warning, also after a reload. It gives the second only until the next change. After that the second is still in storage, but nothing on the page reaches it.

**2. Searching Runs for a date as it's shown finds nothing.**

- Input: the example in 2027A. Open *Runs*, and search for `Wed 3 Feb` or `Sat 27 Mar`.
- Right answer: Tasman Deep Survey's run, whose *First night* reads exactly that.
- What it did: it showed no rows. `Feb`, `27 Mar` and `2027-03` do find rows.

### For the owner to decide

Each starts from the example in 2027A, just published, unless it says otherwise.

1. **Should *Record a debt* still suggest itself for a swap?** It says "Use this for time that's owed from an earlier season, or from a swap", but *Swap* already moves the balances. Swapping 3 to 5 February with 8 March takes MER from −5.1 to +2.1. Recording those 7.2 credits as well takes it to +9.3, so TAS pays twice.
2. **Should a double click on *Swap* count once?** It swaps and swaps back, and says "6 nights changed hands" twice. Changes is empty, but the six nights now count as given. A withdrawal then moves 43 other nights, where it would have moved none.
3. **Should a swap be refused whole if a pair is skipped?** Swapping 3 to 5 February with 14 February leaves TAS with the 5th, 14th and 15th in place of one run. The warning names TAS but no date, and comes only afterward.
4. **Should Changes outlast a withdrawal?** After the withdrawal in 2, *Publish* makes version 2, and Changes says "No night has changed". Nothing lists the 43 nights that differ from the version that the partners have.
5. **Should Undo free a version number?** Swap, *Publish again*, Undo, swap other nights and *Publish again* gives two different schedules that are both "Version 2".
6. **Should a file's published season be checked further?** I gave 1 February to COR in both of a file's lists of owners. It opened as version 1 with no changes, and 15 credits moved from COR to MER. README.md names this gap, but it isn't among the limits that you accepted.
7. **Should the browser's plan be read as strictly as a file?** In a kept draft, I misspelled `unusable_dates`. It opened with no warning, and MER was given the night that it had marked. A file with a field that the page doesn't know is refused.
8. **Should lookalikes from another alphabet be refused?** In a draft, "Мeridian University" with a Cyrillic М is accepted beside Meridian University, and both tags read MER.
