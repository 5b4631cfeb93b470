# Helium Credit

Helium Credit is a web app that shares an institute's liquid helium bill among its laboratories. New helium is charged by what each lab lost, so those that return their gas for reuse pay less. Recycling is charged by what each lab used.

Lab managers log the liquid that they take, and read their gas return meters. The facility manager enters the month's costs, closes the month, and downloads the charges. Each lab gets a statement that shows how its charge comes about, and a chart follows every lab's recovery rate. NOTES.md has the rules that must always hold, and the details that this file leaves out.

## Billing a month
This example bills December 2026 for two labs. Start the server from this folder:

    DATA=tmp/example ADMIN_EMAIL=admin@example.com ADMIN_PASSWORD=a-password stet run

It saves the example in tmp/example, which you can delete afterwards. The other two settings add the first facility manager, who may make any lab's entries.

1. Open http://127.0.0.1:8080, and sign in as `admin@example.com` with the password `a-password`.
2. Set **First month to bill** to December 2026 (`2026-12`), leave the currency as EUR, and press **Start the books**.
3. Press **Add a lab**, name it `NMR`, and press **Save lab**. Add `EPR` in the same way.
4. Open NMR's **Meters** tab, by choosing **Labs** and then its name. Press **Add a meter**, name it `Hall`, and give it a **First month** of December 2026 and a **Starting reading** of `0`. Press **Save meter**.
5. Open the **Logbook** tab, and choose December 2026 from the list of months. Set **Taken on** to December 1, 2026 and **Liters** to `300`, and press **Add fill**. Enter `210` under **At the end**, and press **Save**.
6. Repeat steps 4 and 5 for EPR, with `100` liters and a reading of `30`.
7. Choose **Bills**, and then **December 2026**. Enter the supplier `Boreal`, `100` liters and a cost of `4000`, and press **Add purchase**. Enter a **Recycling cost** of `800` and a **Conversion factor** of `0.75`, and press **Save figures**.
8. Press **Close month**, and then **Close and charge**.

The month's screen then shows these final charges, and **Download CSV** saves them as a spreadsheet.

| Lab | Taken | Credited | Lost | Recovery | New helium | Recycling | Total |
|-|-|-|-|-|-|-|-|
| EPR | 100.0 L | 40.0 L | 60.0 L | 40.0% | €3,000.00 | €200.00 | €3,200.00 |
| NMR | 300.0 L | 280.0 L | 20.0 L | 93.3% | €1,000.00 | €600.00 | €1,600.00 |
| All labs | 400.0 L | 320.0 L | 80.0 L | 80.0% | €4,000.00 | €800.00 | €4,800.00 |

At 0.75 m³ to the liter, NMR's 210 m³ of gas came from 280 L of liquid, so it lost 20 L. That's a quarter of all that was lost, so it pays a quarter of the new helium. It used three quarters of the liquid, so it pays three quarters of the recycling.

### Beyond the example
- To have labs make their own entries, invite their managers under **People**. `stet run` prints each invitation in place of mailing it.
- A fill can last several months, up to its lab's *limit*, which is its **Longest fill** under **Labs**. The lab then *carries on* liquid from one month and *brings it in* to the next, so gas that boils off later is credited too. Its *allowance* is the most that it may carry on, which is the part of its fills that's due to last beyond the month.
- If such a fill runs out early, as when a magnet quenches, the lab *marks* it in that month's logbook, and stops carrying it.
- To correct a closed month, reopen it. Its old bill is kept, and is shown beside the one that replaces it.
- To look around a year of made-up figures, start with another empty folder, and press **Load a sample institute** in step 2.

## What's proved
`stet prove` shows that these statements hold for every input. Each is subject to the limits that follow them, and the next section lists the jobs that are only tested.

### The main promises
1. **The costs are shared fairly, to the cent.** New helium is charged by loss, or by use if nothing was lost, and recycling by use. What a lab used is what it was credited plus what it lost. Each of those charges is within a cent of its exact share, and they add up to the costs exactly. No lab is paid, none pays without having used anything, and none that lost nothing pays for another's loss. Costs can always be shared, unless no lab used any liquid.
2. **A lab is never credited with more than it had.** It's credited with the liquid that its gas came from, to the nearest 0.1 L, up to what it brought in and took. It carries on the rest up to its allowance, and loses what's left.
3. **Every liter counts once,** in any run of months where a lab starts from nothing and always brings in what it last carried on. What it took equals what it was credited, plus what it lost, plus what it carries on, and none of those is negative. A month closes with each lab bringing in just what the bill before carried on, and the first month with nothing.
4. **A month closes with the bill that its entries give.** That has the month's saved purchases, recycling cost and factor, and one line for each lab that took liquid, had a meter in use or brings anything in. Each line has its own lab's name, account code, fills, gas and carried liquid, and the charge that those give. The figures are the ones that the facility manager's page says it was showing.
5. **A month can't close with a reading missing** for any meter that's in use. A lab with no meter owes none.
6. **A closed month doesn't change.** Its fills, readings, costs, currency and bill stay as they are until it's reopened, and its page is sent the figures that it closed with. No mark that names it is made, moved or removed. No edit of a meter changes which readings it needs, or the figures that they start from.
7. **Lab managers change only their own labs' fills, marks and readings.** Elsewhere in the books, they can only change their own name and use up their own invitation.
8. **A lab's logbook opens for just its own managers and the facility managers.** Otherwise only the server's own rules and three sums read its fills, marks and readings, as the compiler checks. The sums are a month's liquid, gas and allowance, and give nothing more. The check on who may see the bill lets in just facility managers and those who have a lab.

### The smaller promises
**Closing.** Months close in order and reopen in reverse. A month that's next in turn, with every reading and figure in and a lab to bear its costs, has no obstacle to closing. Leftover cents go to the shares that were rounded down the most, and in a tie to the lab that's first by name.

**Reopening.** Every reopening stays on record, with the very bill that it took back and that bill's currency, and no change drops its month from the books. When two bills are compared, each lab that's on either has one line, with its total on each, or 0 where it isn't on one. There are differences just when both are in the same currency, and each is new less old. For bills that a month could close with, they add up to the change in the month's costs, to the cent.

**Open months.** Each lab that's listed brings in what it carries on from the month before, whether that one is open or closed. A month with no factor uses the latest earlier one, or else 0.757. What a lab carries on is unknown just when it has an allowance, and either lacks that month's reading or brings in an unknown amount. On the overview, what's "not yet counted" is just what a lab took in months whose figures aren't known. With its Taken, that's all that it took in the months that the page was sent.

**Fills and marks.** No fill is given more months than its lab's limit, though one that's over a lowered limit may keep its months, even with more liters or a later date. A marked fill adds nothing to its lab's allowance in the marked month or after, and the mark changes no earlier allowance and no other lab's. "Ran out" saves a mark in the month that was sent, and only ever moves one to an earlier month. "Undo" removes just a mark in that month. Neither changes the fill, or any other of the books' rows. An edit keeps the mark in its month just when the fill has begun by then and still lasts beyond it, and otherwise the mark goes.

**The saved rows.** A meter never runs backward or skips a month, and has readings only for the months when it's in use. Every meter and fill has a lab, a fill counts in the month of its date, and no entry is from before the books begin. A fill has one mark at most, and every mark is in a month that its fill has begun by and would last beyond. No lab is given a name that another has, even with invisible characters in either.

**Entries and invitations.** The routes for fills and readings end in a function that saves the amount that it's given, under the right key. The step that gives an invitation's lab leaves that person with just that lab, or with none, and changes nobody else's labs.

### The limits on every proof
- The proofs begin at the request, with whoever the library says is signed in, and end at what a query returns. They take the library's word for how rows are stored, and they leave out accounts.
- They're about calls that return. They don't rule out a panic, which saves nothing.
- They cover every change that this release can make, including loading the sample, but not rows that another release saved. As a release starts, it tests those against "The saved rows" above, and won't start if one is broken. That test lets through names that differ only by invisible characters, and doesn't work out an old bill again.
- Fills and marks are the library's private rows. Meters and readings are kept private by src/dials.stet, which has to be read to see that it opens a row only for that row's lab. Neither hides how many rows there are, or stops code from testing an exact guess at one.
- The totals that every lab sees give some things away. One that knows where a lab's only meter started can work out what it shows, and one that keeps watching an open month sees each fill and reading change the totals. A lab that carries on its whole allowance, or whose figures wait, shows something of how long its fills last. A mark that changes a lab's totals or ends a wait can be guessed in the same way.

## What's only tested
- **That a valid request is accepted, and saves what was sent.** Drawn steps on the real server are compared with a plain model of the books. They have to agree on what's allowed, on every lab's totals and charges, on the lasting fills that each month lists and the marks that it warns of, and on each reopening's bills.
- **That the months a lab is shown add up from the first to the last,** as the third promise says. This is tried on sixteen months of drawn entries, with and without marks, which are also compared with the model.
- **That each route asks who is calling, and that no reply or refusal gives away a logbook,** or an allowance. A scene is played twice with different fills, months that they last, marks, dials, days of reading or email addresses, and outsiders have to be sent the same bytes.
- **Accounts and invitations.** That includes that a lab manager can't change anyone's role or disable them, that every invitation takes the proved step with the lab that it names, that accepting it changes no lab, and what its sender is told. That the sender is recorded, that a withdrawn link is refused, and which labs each person has are tried on drawn changes to people.
- **What's chosen for each screen.** That's the warnings and who is sent them, the reminders, the history, the reading that a month waits for, the allowance that a statement lists, and the fills that a logbook lists and who it says marked one. It's also the overview's months and labs, and the bill that a reopened one is compared with and the labs' names there.
- **Which labs' names count as the same.** Those are names that differ only in case, in spaces at the ends, or by invisible characters, which are Unicode's default ignorable ones and U+FFF9 to U+FFFC. Look-alike letters still differ, so "Alpha" with a Greek or Cyrillic A is another name. So is one with more spaces inside it, or another kind of space.
- **Which day and month it is.**
- **All of the page,** apart from the overview's two sums above. That includes the chart, the download and this file's example.
- **People acting at once,** lost replies, crashes and restarts.

The server also checks each change as it's made, and saves nothing if a rule is broken. That covers the proved rules about changes, and it works out a closing month's bill again, and compares what that brings in with the bill before. Two of the rules on saved rows aren't checked then: the one about labs, dates and the books' beginning, and the one about a mark's fill. One rule is checked on every change and isn't proved, which is that no unused invitation has a recorded sender who is disabled or demoted.

A search sends thousands of generated requests too. It seldom or never gets seven writes to save, which scenes cover: starting the books, changing their settings, loading the sample, giving a role, withdrawing an invitation, setting a password and undoing a mark. Nothing checks that a lab's entries are truthful.

## Working on the code
    stet test     # needs Node 22.15 or later, and takes a few minutes
    stet prove

Begin with src/billing.stet, which shares the costs, and src/tally.stet, which feeds it. src/carrying.stet finds what each lab brings into a month, src/run_outs.stet lists the fills that last and marks those that ran out, and src/corrections.stet compares a reopened month's bills. src/warnings.stet has the warnings before closing, and src/invitations.stet what an invitation does.

src/state.stet has what's saved, src/rules.stet how it may change, src/invariants.stet what's always true of it, and src/access.stet who may see it. src/lab_names.stet has the rule on labs' names. To check what's proved of a bill, read src/ledger.stet from the top. The page starts in site/src/app.stet, and share/ has what both sides use. AGENTS.md says how to make a change.

The page uses Stet's look, data tables, dialogs, toasts, tabs, menus, tooltips and MultiSelect. The chart and the gauge are drawn by hand, since Stet has no part for them. Fills are edited in a dialog and not in the data table's grid, since a fill's date and amount are saved together, often on a phone. A month's few purchases are a plain list. A bill that carries anything is two tables, since one would be too wide to print.

## Putting it online
Stet's web pages are still experimental, so try a release in your own browsers first.

For a hosting service, run `stet release --verify --target x86_64-linux-gnu` and then `stet deploy docker`, which adds a Dockerfile and out/backup. `stet help deploy` lists the other kinds of host. Ship everything in out/, and give it these settings.
- HOST=0.0.0.0 serves other machines, and PORT is 8080 by default. HOSTS lists the names that people call it by, separated by commas, such as notes.example.com or a router's nas.lan or nas.fritz.box. The server refuses any other, apart from an address or a local name such as localhost.
- STET_BEHIND_PROXY=https says that a proxy in front of it handles TLS. With no proxy, as on a local network, set it to `none`. Passwords and cookies then travel unencrypted.
- DATA is the folder that it saves in, which has to be on a disk that lasts. After the first start, set DATA_THERE=1, so that it won't start empty if that disk is missing. Back it up with `out/backup --from FOLDER --to NEW_FOLDER`, and never with cp.
- ADMIN_EMAIL and ADMIN_PASSWORD add a facility manager. Choose a password of your own, and an address that's yours, since its mail can reset the password. Starting with a new address adds another, which is the way back in if none can sign in.
- SMTP is the mail relay's HOST:PORT, and SMTP_LOGIN is user:password@HOST if it needs a login. MAIL_FROM is the sender's address, and SITE_URL is where a mail's links lead. Without mail, nobody can be invited.
