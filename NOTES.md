# Notes

## Open questions about the spec
None.

## Rules that always hold
### Who may see and do what
- A visitor sees nothing. Nor does a lab manager who hasn't been given a lab.
- A lab manager sees each month's costs, and every lab's monthly totals, recovery rate and charge. The totals include what it brought in, carried on and used. That goes for an open month too, so one who keeps watching can work out another lab's single fills, how long they last, and when it read its meter.
- A lab's logbook, with its single fills, their months, notes and marks, its allowance, what its meters show, and who read them when, is seen only by its own managers and by facility managers.
- A lab manager changes only their own labs' fills, marks and readings, and only in open months.
- A facility manager may enter fills, marks and readings for any lab, also only in open months.
- Only a facility manager sets up the books, labs, their limits, meters and people, enters costs and the conversion factor, and closes or reopens a month.
- Nobody gives a fill more months than its lab's limit. A saved fill may keep the months that it has.
- Nobody gets in by an invitation whose last known sender has been disabled or demoted since sending it.
- Someone who accepts an invitation has no lab but the one that their last invitation named, and those given to them since.

### The bill
- Every liter counts once. Through any month, what a lab has taken equals all that it was credited, plus all that it lost, plus what it carries on. None of these is negative, so it's never credited with more than it took.
- A month brings in exactly what the one before carried on, and neither figure changes while its month is closed.
- A lab is credited with what it returned, up to what it brought in plus what it took. Gas beyond that earns nothing, now or later.
- It carries on what wasn't credited, up to its allowance, and the rest is lost. It used what was credited plus what was lost.
- A fill that's marked as run out adds nothing to its lab's allowance in the marked month or after, and just what it did before in earlier months.
- New helium is charged by what each lab lost. If nothing was lost, it's charged by what each used.
- Recycling is charged by what each lab used.
- The charges add up to the month's costs, to the cent, and each is within a cent of its exact share.
- Nobody is charged less than nothing, and a lab that used nothing pays nothing.
- A lab that lost nothing pays nothing for new helium, as long as some other lab lost any.

### Months and meters
- A month can't close with a reading missing, or without its recycling cost and conversion factor.
- A month closes with the bill that its entries give, which is the one that the facility manager was looking at.
- Nothing in a closed month changes: not its fills, readings, costs or bill. A mark belongs to the month that it names, so a closed month's fill can still run out in an open one.
- Months close in order. Only the latest closed month can be reopened, and the reason stays on record. So the books' first month can't move past it.
- A bill that a reopening took back never changes, and is never dropped.
- A correction's differences add up to the change in the month's costs, to the cent.
- A lab's Taken on the overview, plus what's not yet counted, is all that it took in those months.
- An open month's warnings name its every mark to facility managers, and none to another lab.
- A fill has one mark at most, in a month that it has begun by and would last beyond.
- A meter never runs backward, and its readings skip no month.
- No entry escapes the bill: every meter and fill has a lab, and nothing is from before the books' first month.

## Other rules that a user would notice
- Liquid is in liters to one decimal place, and gas in m³ to two. The conversion factor is m³ of gas per liter of liquid, from 0.5 to 1.2. A lab's gas is added up over its meters, converted, and rounded to the nearest 0.1 L.
- A fill lasts from 1 to 12 months, counting the month of its date, and 1 unless it says otherwise. Each lab's limit is also from 1 to 12, and starts at 1.
- A fill that's over a lowered limit may still get more liters or a later date.
- A lab's allowance is a sum over its fills so far that haven't run out: liters × months left after this one ÷ months that the fill lasts, each rounded down to 0.1 L. It covers any liquid that wasn't credited, whichever fill that came from.
- A month's logbook lists the lab's fills, from that month or earlier, that would last beyond it, whether or not its readings are in. While the month is open, each can be marked as having run out in it, whatever the lab's limit. The fill keeps its liters and months.
- The marked month shows the fill as run out, with who marked it, and only there can the mark be undone. Later months don't list the fill. Earlier ones do, and marking it in one of those moves the mark. The fill's own line says when it ran out, even if its month is closed.
- A lab can undo a facility manager's mark, with no record kept.
- Editing a fill keeps its mark, unless the fill would then begin after that month, or not last beyond it. Then the mark goes for good, as it does when the fill is deleted.
- A lab is on a month's bill if it took liquid, had a meter in use, or brings anything in. So is one whose figures wait.
- A month that was closed before fills could last carries nothing on.
- Cents that are left by rounding go to the labs whose shares were rounded down the most, and in a tie to the one that's first by name.
- Even a tiny loss carries the whole month's purchases, if no other lab lost any. The facility manager is warned before closing a month in which over twice as much was bought as was lost. There's no warning about purchases in a month when nothing was lost.
- A month in which no lab used any liquid closes only if it has no costs, so the facility manager has to move them to another month.
- Nobody has to approve a lab's entries, and a lab can change them after seeing the others' figures, until the month closes.
- No lab is given a name that another has. Names that differ only in case, in spaces at the ends or by invisible characters are the same. Two that were already saved with names that differ only invisibly stay, and either can be edited without renaming it.
- People come in by invitation only. A lab may have several managers, and a person several labs.
- Inviting someone again before they accept replaces their role and all their labs, even those given under Labs. They then have just the lab that it names, or none. The sender is told which labs that took away, and of any change of role. A refused invitation changes nothing.
- Someone whom an earlier release invited twice keeps both labs until they're invited again or taken off one, since nothing says which was a mistake.
- An invitation that the mail relay refuses shows only in the server's log.
- Disabling or demoting a facility manager withdraws every unused invitation that they were the last to send, and says which. Enabling or promoting them again brings none back. An invitation from before senders were recorded stays, unless it's sent again.
- Promoting someone doesn't count as sending their invitation. So it stays, with the higher role, if the promoter is later disabled or demoted.
- People choose their own names, which needn't differ, so a lab's managers are picked by email address. A new name shows beside all that they've ever entered.
- The books have a first month, at most ten years back, a currency and a time zone. Every month from the first to the present one is open until it's closed.
- Every currency is charged in hundredths.
- A change of time zone can hide the newest month until it begins there.
- A lab may have any number of meters. With none, it owes no reading, and all that it uses counts as lost. A meter that's replaced or reset is given a last month, and a new one is added.
- The warnings before closing name each lab that used liquid and had no meter in use that month, with the liters that it used, and each that returned more than it brought in and took. The month can still close.
- They also name each fill that's marked as run out in that month, with its lab, liters and date, and the last month that it was due to last. The page shows a month's warnings to facility managers, once nothing stops it from closing.
- A lab that has meters or fills can't be deleted.
- A reading is what the meter shows at the month's end, and the month's gas is the difference from the one before. Readings are entered in order, and only the latest can be taken back, by saving it blank.
- A fill counts in the month of its date, which can't be in the future. A month with no fills means that the lab took nothing.
- A month may have any number of purchases, or none. Its recycling cost has to be entered, even if it's 0.
- To catch slips, one fill or purchase is at most 100,000 L, and one cost at most 1,000,000,000.
- A recovery rate is what was credited over what was used, so a lab that used nothing has none.
- An open month shows no charges until it has every reading, its recycling cost and its factor. Until it has a factor, its rates and what it carries on use the latest earlier one, or else 0.757.
- A change to an open month flows into the later ones at once. If a lab lacks a reading in a month when its allowance is above 0, what it carries on is unknown, and its later figures wait. A wait ends with the first month whose allowance is 0. A month that waits shows no charges, and names each such lab, with its earliest missing reading in a month with an allowance, even if an earlier one must be entered first.
- A bill shows what was brought in, carried on and used only if some lab brings in or carries on anything, or waits. A statement shows those steps, and each fill's part of the allowance, only if its own lab brings anything in or has an allowance. Among those parts it names any fill that ran out that month. The download always ends with the three columns.
- The overview's figures count only the months for which a lab's own are known. Beside its Taken is what it took in the overview's other months, as "not yet counted", unless that's 0. There's no table until some lab has a recovery rate.
- The overview's table and each history have a Used column whenever some row's used is known and differs from its taken.
- The present month can be closed before it's over, after a warning, as before a holiday shutdown.
- A reading that was saved over three days before its month's last day still counts, but the lab and the facility manager are warned. Other labs aren't told. A reading for a meter's last month is never early.
- Saving an unchanged reading counts as reading the meter again, since an idle meter shows the same figure.
- Each reopening shows every lab's total on the bill that it took back, to all who may see the month's bill. One from before bills were kept says that its bill wasn't kept.
- Once the month closes again, the reopening also shows each lab's total on that very next bill, and the difference, which is new less old. A lab that's on only one of the two counts as 0 on the other, and a renamed lab has one line, with both names. If the currency changed in between, each bill is in its own, and there's no difference.
- The download is for a spreadsheet, so an account code such as 004110 or 4110-12 gets a ' in front. One such as MAR12 gets none, and Excel may take it for a date.
- The overview reminds a lab of the earliest reading that it owes, and a facility manager of the earliest month that has ended and is still open.
- The sample institute loads only before the books are started, and can't be removed.
