# Reviews

## 2027-01-08, at d529331
No wrong balance, lost entry, leak or panic was found. There are four bugs, all in the page.

### What was tried
All of it was on the built server, and the page was in Chromium.
- 7,200 random calls on 40 trips, three at a time, by holders, travelers, people who had gone and a stranger, with the server killed now and then. The spreadsheet's columns always matched a separate model to within the rounding of shares, and each statement matched its column.
- A call repeated across a restart, a second server on the same data, and a data file cut short.
- Amounts typed in 34 ways, names in several scripts, formulas in the spreadsheet, and odd trip names in its file name.
- On the page: double clicks, cancelled and repeated corrections, bad headcounts, a headcount or a newcomer during a closing, reopening, being removed with the trip open, nine-digit amounts, four locales and time zones, and windows from 360 to 1,920 pixels.
- A trip at its limits. Each screen opened in under two seconds, and the forms kept up with typing.

Password resets and mail weren't tried.

### Bugs, worst first
Each starts from this trip, with dollars at home and dirhams (MAD) abroad. Bo has put in MAD 11,500 for $1,150, and then Ann MAD 1,000 for $102.50. They've shared a dinner of MAD 425.50, which cost $42.55, and a taxi of MAD 80.

1. **Exchanges cuts off amounts and rates.** Open it in a window 1,100 pixels wide.
   - Each figure should be whole, since this is where the group compares its cash and its real rates.
   - Bo's row has "MAD 11,50…", "$1 = MAD 1…" and "MAD 10,99…", and Ann's rate is "$1 = MAD 9…". So his rate of 10 looks far below hers. Neither scrolling nor hovering shows the rest, and her Correct and Remove buttons are past the right edge.
   - Such figures are also cut at 820 and 1,024 pixels, but not at 768 or 1,280. At 1,100, the rates "$1 = THB 34.00" and "$1 = MX$17.00" are cut too, while yen and euros fit.
2. **Searching Purchases for a price as it's shown finds nothing.** Type `425.50`, `42.55` or `80.00` in the search box.
   - It should find the dinner or the taxi, as `6,000` finds a dinner of ¥6,000.
   - It lists no purchase, so a holder who is checking a paper receipt may enter it again. Instead, `42,550` finds the dinner and `8,000` finds the taxi, though neither cost that.
3. **"Your trips" breaks an amount between its digits.** Open it at 390 pixels.
   - The card should say "MAD 11,994.50" on one line, as the last ticket asked of a statement.
   - It says "MAD 11,994.5", with "0" on the next line. Such amounts break at 360 and 1,100 pixels too, and so does a balance such as "You owe MAD 1,182.68".
4. **Names and descriptions break in the middle.** Have Maximiliana and Christopher on the trip, and a purchase called "Riad in Marrakech".
   - Ordinary words should stay whole, as the last ticket asked of "How it adds up".
   - At 800 pixels, Purchases has room for three or four letters a line, as in "Ria / d in / Mar / rake / ch", and it still breaks words at 900. Exchanges has "Maximili / ana" at 1,100, and still breaks it at 1,280. At 360, Settle up breaks it beside "Mark paid".

### For the owner to decide
NOTES.md allows each of these, and each was seen. They start from the trip in the ticket's cases, where Bo is owed $28.00.
1. **The holder can cancel what someone is owed, by removing them first.** Ann removes Bo, and can then record any repayment in his name, such as $28.00 to him. His statement says that he's even and lists it, but he can't remove it. Should the holder stand in for someone whom they've removed?
2. **Freeing a name takes away that person's only record.** Di joins, has no exchange, and records an advance of $500.00 to Ann. Ann frees her name and removes the repayment. Di gets no statement and no history, so she has nothing to show for it. Should a repayment keep a name from being freed, as an exchange does?
3. **A repayment needs no word from whoever was paid.** Cy records that she paid Bo $1,000.00, and it counts at once, though her cash would have had to wait. Bo can remove it if he notices.
4. **A headcount can be raised after someone has gone.** Ann removes Cy and sets her to 9, so her share of the dinner goes from $14.00 to $34.36. Her statement gives the new number, but not that it changed, or who changed it.
5. **Odd cents go round slowly with large headcounts.** If two people each count as 9, the same one pays the odd cent on nine purchases in a row.

## 2027-01-08, a second look, at 1fd6d33
Again no wrong balance, lost entry, leak or panic was found. There are three more bugs, all small. The code hasn't changed, so those above still stand.

### What was tried
It was on the built server and in Chromium, and kept to what the first review left out.
- Mail, through a relay that refused, stalled or was down, and across a restart. Joining with a wrong code, or an address that's taken. Reset links that were used twice, or after a change of password.
- A session that ends under a half-filled form, Back after signing out, calls from another site's page, markup in names and descriptions, and plain HTTP on a local name.
- Saving offline, reloading mid-entry, two tabs correcting one purchase, both sides marking one repayment paid, and a form that's open while its cash is spent or the purse is handed on.
- Sorting, the history's pages, the currency picker, mistyped years, names that differ only by a mark, dark mode, and short screens.
- Closing a purse whose entries have emoji or control characters. Full trips in Chinese characters and in emoji, an account with 100 trips, and deleting a trip with 12,000 lines of history.

Backups and the Dockerfile weren't tried, since this copy of Stet lacks the tool that `stet deploy docker` needs. `stet release --verify` passed, but lacked the tool that verifies.

### Bugs, worst first
1. **Typing a currency's code can choose another currency.** In "Start a trip", type `RON` for the currency that you'll spend, and press Enter.
   - It should choose the Romanian leu, since the field says "Search by name or code".
   - It chooses "Danish krone (DKK)", and the leu is fourth in the list. Likewise `NAD` chooses the Canadian dollar. The field does show the wrong name, but if that's missed, the trip starts in it, and its currencies never change.
2. **The odd cent can fall on the same person every time, though everyone counts as 1.** Ann and Bo are on a trip, and she has put in ¥100,000 for $1,000.00. On each of six days, she enters a dinner of ¥1,001 for both, and then a coffee of ¥400 for herself.
   - Each should pay the odd cent about three times, since NOTES.md says that the odd cents go round the sharers.
   - Bo pays $5.01 and Ann $5.00 for all six dinners.
3. **A long receipt opens with its top out of sight.** On the trip in the ticket's cases, add five names, and enter a boat of ¥8,000 on the 4th for all eight. Open it from Purchases in a window of 390 by 664 pixels, or 1,366 by 650.
   - It should open at its top, with what was bought, its date, its price and whose cash paid for it.
   - It opens scrolled to its foot. So the holder sees Correct and Remove, but has to scroll up to see which purchase they're for.

### For the owner to decide
NOTES.md allows both, and both were seen. They start from the trip in the ticket's cases.
1. **What the wrong person did is put down to the right one.** Ann adds Di by name. Ed joins as Di, and records that Bo paid Di $500.00. Ann chooses "The wrong person took this name", which warns only that the name keeps its shares. The real Di then joins, and owes $500.00. The history says "Di recorded a repayment", and nothing names Ed. Should it mark the lines of a name's earlier owner, and should Ann be told of their repayments?
2. **Someone who has settled up and left can be put back in debt, and not only by the holder.** Cy records that she paid Bo her $14.00, and leaves. Bo removes that repayment. Her statement goes from "You're even" to "You owe $14.00", and under her repayments it says "None have been recorded". She can't read the history, or record it again. Should a repayment stay once one side has gone, or should a statement list those that were removed?
