# Notes

## Open questions about the spec
- **Does gas beyond what a lab took count later?** A magnet that's filled in March still boils off in April. The app applies the limit to each month by itself, and carries nothing over. So a lab that takes 200 L, and returns all of it over two months, pays as if it had lost 100 L. The owner has left this for a later ticket.
- **Should promoting someone who hasn't accepted count as sending their invitation?** It doesn't. If one facility manager invites a lab manager, and another makes that person a facility manager and is then disabled, the invitation stays, with the higher role.

## Rules that always hold
### Who may see and do what
- A visitor sees nothing. Nor does a lab manager who hasn't been given a lab.
- A lab manager sees each month's costs, and every lab's monthly totals, recovery rate and charge. That goes for an open month too, so one who keeps watching can work out another lab's single fills, and when it read its meter.
- A lab's logbook, with its single fills and notes, what its meters show, and who read them when, is seen only by its own managers and by facility managers.
- A lab manager changes only their own labs' fills and readings, and only in open months.
- A facility manager may enter fills and readings for any lab, also only in open months.
- Only a facility manager sets up the books, labs, meters and people, enters costs and the conversion factor, and closes or reopens a month.
- Nobody gets in by an invitation whose last known sender has been disabled or demoted since sending it.

### The bill
- A lab is never credited with more helium than it took.
- New helium is charged by what each lab lost. If nothing was lost, it's charged by what each took.
- Recycling is charged by what each lab took.
- The charges add up to the month's costs, to the cent, and each is within a cent of its exact share.
- Nobody is charged less than nothing, and a lab that took nothing pays nothing.
- A lab that returned everything pays nothing for new helium, as long as some other lab lost any.

### Months and meters
- A month can't close with a reading missing, or without its recycling cost and conversion factor.
- A month closes with the bill that its entries give, which is the one that the facility manager was looking at.
- Nothing in a closed month changes: not its fills, readings, costs or bill.
- Months close in order. Only the latest closed month can be reopened, and the reason stays on record. So the books' first month can't move past it.
- A bill that a reopening took back never changes, and is never dropped.
- A correction's differences add up to the change in the month's costs, to the cent.
- A meter never runs backward, and its readings skip no month.
- No entry escapes the bill: every meter and fill has a lab, and nothing is from before the books' first month.

## Other rules that a user would notice
- Liquid is in liters to one decimal place, and gas in m³ to two. The conversion factor is m³ of gas per liter of liquid, from 0.5 to 1.2. A lab's gas is added up over its meters, converted, and rounded to the nearest 0.1 L.
- Cents that are left by rounding go to the labs whose shares were rounded down the most, and in a tie to the one that's first by name.
- Even a tiny loss carries the whole month's purchases, if no other lab lost any. The facility manager is warned before closing a month in which over twice as much was bought as was lost.
- A month in which no lab took any liquid closes only if it has no costs, so the facility manager has to move them to another month.
- Nobody has to approve a lab's entries, and a lab can change them after seeing the others' figures, until the month closes.
- No two labs have the same name.
- People come in by invitation only. A lab may have several managers, and a person several labs.
- Disabling or demoting a facility manager withdraws every unused invitation that they were the last to send, and says which. Enabling or promoting them again brings none back. An invitation from before senders were recorded stays, unless it's sent again.
- People choose their own names, which needn't differ, so a lab's managers are picked by email address. A new name shows beside all that they've ever entered.
- The books have a first month, at most ten years back, a currency and a time zone. Every month from the first to the present one is open until it's closed.
- A lab may have any number of meters. With none, it owes no reading, and all that it takes counts as lost. A meter that's replaced or reset is given a last month, and a new one is added.
- The warnings before closing name each lab that took liquid and had no meter in use that month, with its liters. The month can still close.
- A lab that has meters or fills can't be deleted.
- A reading is what the meter shows at the month's end, and the month's gas is the difference from the one before. Readings are entered in order, and only the latest can be taken back, by saving it blank.
- A fill counts in the month of its date, which can't be in the future. A month with no fills means that the lab took nothing.
- A month may have any number of purchases, or none. Its recycling cost has to be entered, even if it's 0.
- To catch slips, one fill or purchase is at most 100,000 L, and one cost at most 1,000,000,000.
- A recovery rate is what was credited over what was taken, so a lab that took nothing has none.
- An open month shows no charges until it has every reading, its recycling cost and its factor. Until then its rates use the latest earlier factor, or else 0.757.
- The present month can be closed before it's over, after a warning, as before a holiday shutdown.
- A reading that was saved over three days before its month's last day still counts, but the lab and the facility manager are warned. Other labs aren't told. A reading for a meter's last month is never early.
- Each reopening shows every lab's total on the bill that it took back, to all who may see the month's bill. One from before bills were kept says that its bill wasn't kept.
- Once the month closes again, the reopening also shows each lab's total on that very next bill, and the difference, which is new less old. A lab that's on only one of the two counts as 0 on the other, and a renamed lab has one line, with both names. If the currency changed in between, each bill is in its own, and there's no difference.
- The download is for a spreadsheet, so an account code such as 004110 or 4110-12 gets a ' in front. One such as MAR12 gets none, and Excel may take it for a date.
- The overview reminds a lab of the earliest reading that it owes, and a facility manager of the earliest month that has ended and is still open.
- The sample institute loads only before the books are started, and can't be removed.
