# Notes

## Rules that always hold
### Who may see and do what
- A visitor sees nothing. Nor does a lab manager who hasn't been given a lab.
- A lab manager sees each month's costs, open or closed, and every lab's monthly totals, recovery rate and charge. The totals include what it brought in, carried on and used.
- A lab's logbook, with its single fills, their months, notes and marks, its allowance, what its meters show, and who read them when, is seen only by its own managers and by facility managers.
- Fills, marks and readings change only in open months. A lab manager changes only their own labs', and a facility manager any lab's.
- Only a facility manager sets up the books, labs, their limits, meters and people, enters costs and the conversion factor, and closes or reopens a month.
- Nobody gets in by an invitation whose last known sender has been disabled or demoted since sending it. Whoever accepts one has no lab but the one that their last invitation named, and those given to them since.

### The bill
- A lab is credited with what it returned, up to what it brought in plus what it took. Gas beyond that earns nothing, now or later. It carries on what wasn't credited, up to its allowance, and the rest is lost. It used what was credited plus what was lost.
- Every liter counts once. A month brings in exactly what the one before carried on. Through any month, what a lab has taken equals all that it was credited, plus all that it lost, plus what it carries on, and none of these is negative.
- New helium is charged by what each lab lost, or by what each used if nothing was lost. Recycling is charged by what each used. The charges add up to the month's costs, to the cent, and each is within a cent of its exact share.
- Nobody is charged less than nothing, and a lab that used nothing pays nothing. One that lost nothing pays nothing for new helium, as long as some other lab lost any.
- No entry escapes the bill: every meter and fill has a lab, and nothing is from before the books' first month.
- A lab's Taken on the overview, plus what's not yet counted, is all that it took in those months.

### Months
- A month can't close with a reading missing, or without its recycling cost and conversion factor. It closes with the bill that its entries give, which is the one that the facility manager was looking at.
- Nothing in a closed month changes: not its fills, marks, readings, costs or bill. A mark belongs to the month that it names, so a closed month's fill can still run out in an open one.
- Months close in order, and only the latest closed month can be reopened. The reason and the bill that was taken back stay on record unchanged, so the books' first month can't move past that month.
- A correction's differences add up to the change in the month's costs, to the cent.

### Labs, fills and meters
- No lab is given a name that another has.
- Nobody gives a fill more months than its lab's limit. A saved fill may keep the months that it has.
- A fill has one mark at most, in a month that it has begun by and would last beyond. It adds nothing to its lab's allowance in the marked month or after, and just what it did before in earlier months.
- An open month's warnings name its every mark to facility managers, and none to another lab.
- A meter never runs backward, and its readings skip no month.

## Other rules that a user would notice
### The books
- The books have a first month, at most ten years back, a currency and a time zone. Every month from the first to the present one is open until it's closed. A change of time zone can hide the newest month until it begins there.
- Liquid is in liters to one decimal place, gas in m³ to two, and money in hundredths, whatever the currency. The conversion factor is m³ of gas per liter of liquid, from 0.5 to 1.2. To catch slips, one fill or purchase is at most 100,000 L, and one cost at most 1,000,000,000.
- The sample institute loads only before the books are started, and can't be removed.

### Labs and people
- A lab may have several managers, and a person several labs. A lab that has meters or fills can't be deleted.
- Two labs whose saved names differ only by invisible characters can each be edited without renaming it.
- People choose their own names, which needn't differ, so a lab's managers are picked by email address. A new name shows beside all that they've ever entered.
- People come in by invitation only. Inviting someone again before they accept replaces their role and all their labs, even those given under Labs, and tells the sender of any labs taken away or change of role. A refused invitation changes nothing, and one that the mail relay refuses shows only in the server's log.
- Any facility manager can demote or disable another. That withdraws every unused invitation that they're on record as the last to send, for good, and says which. Promoting someone doesn't count as sending their invitation.

### Fills, marks and readings
- A fill counts in the month of its date, which can't be in the future. It lasts from 1 to 12 months, counting that one, and 1 unless it says otherwise. Each lab's limit is also from 1 to 12, and starts at 1. A month with no fills means that the lab took nothing.
- A lab's allowance is a sum over its fills so far that haven't run out: liters × months left after this one ÷ months that the fill lasts, each rounded down to 0.1 L. It covers any liquid that wasn't credited, whichever fill that came from.
- A month's logbook lists the lab's fills that would last beyond it and didn't run out before it, whether or not its readings are in. Each can be marked there, whatever the lab's limit, and keeps its liters and months. The fill's own line says when it ran out, even if its month is closed. Only the marked month says who marked it, and only there can the mark be undone, whoever made it, with no record kept. An edit that drops a mark drops it for good, as deleting the fill does.
- A lab may have any number of meters, and its gas is added up over them before it's converted. With none, all that it uses counts as lost. A meter that's replaced or reset is given a last month, and a new one is added.
- A reading is what the meter shows at the month's end, and the month's gas is the difference from the one before. Readings are entered in order, and only the latest can be taken back, by saving it blank.
- A reading that was saved over three days before its month's last day is early, unless that's the meter's last month. It still counts, but its logbook says so. Saving it unchanged counts as reading the meter again, since an idle meter shows the same figure.

### Open months and closing
- Nobody has to approve a lab's entries, and a lab can change them after seeing the others' figures, until the month closes. A change flows into the later months at once.
- A month may have any number of purchases, or none, and even a tiny loss carries them all if no other lab lost any. The recycling cost has to be entered, even if it's 0. A month in which no lab used any liquid closes only if it has no costs, so those have to be moved to another month.
- An open month shows no charges until it has every reading, its recycling cost and its factor, or while a lab on it waits. A lab waits while what it brings in is unknown, which ends after the first month whose allowance is 0. The month lists each such lab, and names its earliest missing reading in a month with an allowance, even if an earlier one must be entered first.
- Once nothing stops a month from closing, the page shows its warnings to facility managers. None stops it. They come in this order:
  1. The month isn't over. It can still be closed, as before a holiday shutdown.
  2. Something was lost, and either nothing was bought or over twice as much was.
  3. For each lab, that it used liquid with no meter in use, with the liters, and that it returned more than it brought in and took.
  4. For each lab whose logbook the reader may open, that a reading is early, and each fill that's marked as run out in that month, with its liters, its date and the last month that it was due to last.

### What the screens show
- A recovery rate is what was credited over what was used, so a lab that used nothing has none.
- A bill shows what was brought in, carried on and used only if some lab brings in or carries on anything, or waits. A statement shows those steps, and each fill's part of the allowance, only if its own lab brings anything in or has an allowance. Among those parts it names any fill that ran out that month.
- The download always ends with those three columns. It's for a spreadsheet, so an account code such as 004110 or 4110-12 gets a ' in front. One such as MAR12 gets none, and Excel may take it for a date.
- The overview's figures count only the months for which a lab's own are known, and "not yet counted" is left out when it's 0. There's no table until some lab has a recovery rate. That table and each history have a Used column whenever some row's used is known and differs from its taken.
- The overview reminds a lab of the earliest reading that it owes, and a facility manager of the earliest month that has ended and is still open.
- Each reopening shows every lab's total on the bill that it took back, to all who may see the month's bill, or says that the bill wasn't kept. Once the month closes again, it's compared with that very next bill, and a renamed lab has one line, with both names. If the currency changed in between, each bill is in its own.
