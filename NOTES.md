# Notes

## Open questions about the spec
- **Should a tiny loss carry a whole month's purchases?** By the spec it does: if one lab loses 0.1 L and the others lose nothing, that lab pays for all the new helium. The app follows the spec, and warns the facility manager before closing a month in which over twice as much was bought as was lost.
- **Who pays in a month when no lab took any liquid?** There's neither loss nor use to share by. Such a month closes only if it has no costs, so the facility manager has to move them to another month.
- **Does gas beyond what a lab took count later?** A magnet that's filled in March still boils off in April. The app applies the limit to each month by itself, and carries nothing over. So a lab that takes 200 L, and returns all of it over two months, pays as if it had lost 100 L.
- **May labs see each other's charges?** Here they may, since nobody can check their share without the others'. They see an open month's totals too, so one that keeps watching can work out another's single fills, and when it read its meter. Hiding those until the month closes would stop that.
- **Should a month close without a word when a lab took liquid and has no meter?** It does, and all of that liquid counts as lost. That's right for a lab with no return line, but looks the same as a meter that nobody added. The checklist could warn of it.
- **Should a reopened month keep the bill that it had?** Only who reopened it, when and why are kept. If the labs were already billed, the difference has to be worked out from an earlier download.
- **Should someone check a lab's entries?** Nobody has to. A lab can raise its reading after seeing the others' figures, until it has lost nothing. It's named in a warning only if it returns more than it took.
- **May people choose any name?** They may, even a colleague's, and the new name then shows beside all that they've ever entered. Facility managers could set names instead.
- **Should a facility manager's invitations end when they're disabled?** They don't. One that's unused still works for its week, even if it makes a facility manager, unless it's withdrawn under People.
- **Is the download for a spreadsheet, or for an accounting system?** It's made for a spreadsheet, so an account code such as 004110 or 4110-12 gets a ' in front, which an import would keep. One such as MAR12 gets none, and Excel may take it for a date.

## Rules that always hold
### Who may see and do what
- A visitor sees nothing. Nor does a lab manager who hasn't been given a lab.
- A lab manager sees each month's costs, and every lab's monthly totals, recovery rate and charge.
- A lab's logbook, with its single fills and notes, what its meters show, and who read them when, is seen only by its own managers and by facility managers.
- A lab manager changes only their own labs' fills and readings, and only in open months.
- A facility manager may enter fills and readings for any lab, also only in open months.
- Only a facility manager sets up the books, labs, meters and people, enters costs and the conversion factor, and closes or reopens a month.

### The bill
- A lab is never credited with more helium than it took.
- New helium is charged by what each lab lost. If nothing was lost, it's charged by what each took.
- Recycling is charged by what each lab took.
- The charges add up to the month's costs, to the cent, and each is within a cent of its exact share.
- Nobody is charged less than nothing, and a lab that took nothing pays nothing.
- A lab that returned everything pays nothing for new helium, as long as some other lab lost any.

### Months and meters
- A month can't close with a reading missing, or without its recycling cost and conversion factor.
- A month closes with the bill that its entries give, which is the one that the facility manager was looking at.
- Nothing in a closed month changes: not its fills, readings, costs or bill.
- Months close in order. Only the latest closed month can be reopened, and the reason stays on record. So the books' first month can't move past it.
- A meter never runs backward, and its readings skip no month.
- No entry escapes the bill: every meter and fill has a lab, and nothing is from before the books' first month.

## Other rules that a user would notice
- Liquid is in liters to one decimal place, and gas in m³ to two. The conversion factor is m³ of gas per liter of liquid, from 0.5 to 1.2. A lab's gas is added up over its meters, converted, and rounded to the nearest 0.1 L.
- Cents that are left by rounding go to the labs whose shares were rounded down the most, and in a tie to the one that's first by name.
- No two labs have the same name.
- People come in by invitation only. A lab may have several managers, and a person several labs.
- People choose their own names, which needn't differ, so a lab's managers are picked by email address.
- The books have a first month, at most ten years back, a currency and a time zone. Every month from the first to the present one is open until it's closed.
- A lab may have any number of meters. With none, it owes no reading, and all that it takes counts as lost. A meter that's replaced or reset is given a last month, and a new one is added.
- A lab that has meters or fills can't be deleted.
- A reading is what the meter shows at the month's end, and the month's gas is the difference from the one before. Readings are entered in order, and only the latest can be taken back, by saving it blank.
- A fill counts in the month of its date, which can't be in the future. A month with no fills means that the lab took nothing.
- A month may have any number of purchases, or none. Its recycling cost has to be entered, even if it's 0.
- To catch slips, one fill or purchase is at most 100,000 L, and one cost at most 1,000,000,000.
- A recovery rate is what was credited over what was taken, so a lab that took nothing has none.
- An open month shows no charges until it has every reading, its recycling cost and its factor. Until then its rates use the latest earlier factor, or else 0.757.
- The present month can be closed before it's over, after a warning, as before a holiday shutdown.
- A reading that was saved over three days before its month's last day still counts, but the lab and the facility manager are warned. Other labs aren't told.
- The overview reminds a lab of the earliest reading that it owes, and a facility manager of the earliest month that has ended and is still open.
- The sample institute loads only before the books are started, and can't be removed.
