# Helium Credit

Laboratories share a helium bill according to what each lost, so those that return their gas for reuse pay less. Lab managers log the liquid that they take and read their gas meters, and each gets a statement that shows how their charge comes about. A fill can last several months, up to a limit that's set for each lab, so gas that boils off later is credited too. If one runs out early, as when a magnet quenches, the lab marks it in that month's logbook, and stops carrying it. The facility manager enters the month's costs, closes it, and downloads the charges. If a month is reopened, its old bill is kept, and shown beside the one that replaces it. A chart follows every lab's recovery rate. NOTES.md has the rules, and the questions that the spec leaves open.

    ADMIN_EMAIL=you@example.com ADMIN_PASSWORD=… stet run    # then open http://127.0.0.1:8080
    stet test                                                # needs Node 22.15 or later
    stet prove

Those two settings add the first facility manager. Sign in, and either start the books or load a sample institute. Then add labs and their meters, and invite their managers. A lab's limit is its Longest fill, under Labs. `stet run` prints each invitation in place of mailing it. Inviting someone again replaces their role and labs. Any facility manager can demote or disable another, which withdraws the unused invitations that they were the last to send.

Two labs can't be given names that differ only in case, in spaces at the ends, or by invisible characters such as a zero-width space. Those are Unicode's default ignorable characters, and U+FFF9 to U+FFFC. Look-alike letters still differ, so "Alpha" with a Greek or Cyrillic A is another name. So is one with more spaces inside it, or another kind of space.

## What's proved
A lab *carries on* liquid from one month, and *brings it in* to the next. Its *allowance* is the most that it may carry on, which is the part of its fills that's due to last beyond the month.

About the sharing of costs, for any labs' totals:
- A lab is credited with the liquid that its gas came from, to the nearest 0.1 L, and never with more than it brought in and took. It carries on the rest up to its allowance, and loses what's left.
- New helium is charged by loss, or by use if nothing was lost, and recycling by use. What a lab used is what it was credited plus what it lost. Each of those charges is within a cent of its exact share, and they add up to the costs exactly.
- Leftover cents go to the shares that were rounded down the most, and in a tie to the lab that's first by name.
- No lab is paid, none pays without having used anything, and none that lost nothing pays for another's loss.
- Costs can always be shared, unless no lab used any liquid.

About the bill that a month closes with:
- It has the month's saved purchases, recycling cost and factor, and one line for each lab that took liquid, had a meter in use or brings anything in.
- Each line has its own lab's name and account code, the sum of that lab's fills, the gas through that lab's meters, what it carries on by its own fills' allowance, and the charge that those give.
- Its figures are the ones that the facility manager's page says it was showing. While the month is closed, its page is sent those same figures.
- A month that's next in turn, with every reading and figure in and a lab to bear its costs, has no obstacle to closing.

About liquid that's carried from month to month:
- A month closes with each lab bringing in just what the bill before carried on, and the first month with nothing.
- In an open month, each lab that's listed brings in what it carries on from the month before, whether that one is open or closed. An open month with no factor uses the latest earlier one, or else 0.757.
- What a lab carries on is unknown just when it has an allowance, and either lacks that month's reading or brings in an unknown amount.
- Every liter counts once, in any run of months where a lab starts from nothing and always brings in what it last carried on. What it took equals what it was credited, plus what it lost, plus what it carries on. None of those is negative.

That the months a lab is shown add up in this way from the first to the last is tested on drawn books, with and without marks. Which reading a month says that it waits for, and the allowance that a statement lists, are only tested.

About a fill that's marked as run out:
- It adds nothing to its lab's allowance in the marked month or after. The allowance in earlier months, and every other lab's, is just what it would be without the mark.
- "Ran out" saves a mark in the month that was sent, and only ever moves one to an earlier month. "Undo" removes just a mark in that month. Neither changes the fill, or any other of the books' rows.
- An edit keeps the mark in its month just when the fill has begun by then and still lasts beyond it. Otherwise the mark goes.

Which fills a logbook lists, who it says marked one, and that a valid press is accepted, are only tested. So is that a month's warnings name its every mark to facility managers, and none to another lab.

About the overview:
- A lab's Taken, plus what's not yet counted, is all that it took in the months that the page was sent. What's not yet counted is just what it took in those whose figures aren't known.

Which months are sent, which labs are listed, and how the table shows the two figures, are only tested.

About an invitation:
- The step that gives its lab leaves that person with just that lab, or with none, and changes nobody else's labs.

That every invitation takes this step with the lab that it names, that accepting it changes no lab, and what the sender is told, are only tested.

About a correction, for any two bills that are compared:
- Each lab that's on either has one line, with its own total on each, or 0 where it isn't on one.
- There are differences just when both are in the same currency, and each is new less old.
- For bills that a month could close with, the differences add up to the change in the month's costs, to the cent.

Choosing the bill to compare with, and the labs' names on the lines, are only tested.

About every change that the server can make to the books, including loading the sample:
- A lab manager changes only their own labs' fills, marks and readings, and their own name. They can also use up their own invitation.
- No fill is given more months than its lab's limit. One that's over a lowered limit may keep its months, even with more liters or a later date.
- A closed month's fills, readings, costs, currency and bill don't change while it's closed, so nor does what it brought in and carried on. No mark that names it is made, moved or removed. No edit of a meter changes which readings it needs, or the figures that they start from.
- A month can't close with a reading missing for any meter that's in use. A lab with no meter owes none.
- Months close in order and reopen in reverse, and every reopening stays on record. No change drops a reopened month from the books.
- A reopening keeps the very bill that it takes back, with its currency, and that never changes and is never removed.
- A meter never runs backward or skips a month, and has readings only for the months when it's in use.
- Every meter and fill has a lab, a fill counts in the month of its date, and no entry is from before the books begin.
- Every mark has a fill, and is in a month that the fill has begun by and would last beyond. A fill has one at most.
- No lab is given a name that another has, even with invisible characters in either.

About who sees what:
- A lab's logbook opens for just its own managers and the facility managers.
- The check on who may see the bill lets in just facility managers and those who have a lab. That each route makes this check is only tested.
- Apart from those who can open its logbook, only the server's own rules and three sums read a lab's fills, marks and meter readings, as the compiler checks. The sums are a month's liquid, gas and allowance, and are proved to give nothing more. That other labs aren't sent the allowance is only tested.

### Where the proofs stop
- They begin at the request, with whoever the library says is signed in, and end at what a query returns. They take the library's word for how rows are stored. Which names count as the same is only tested.
- They leave out accounts. So it's only tested that a lab manager can't change anyone's role, or disable them.
- They're about calls that return, and don't rule out a panic, which saves nothing.
- They're about this release's changes. As a release starts, it tests the saved rows against the last four rules about changes above, from "A meter never runs backward" on, and won't start if one is broken. That test lets through names that differ only by invisible characters. It doesn't work out an old bill again.
- Fills and marks are the library's private rows. Meters and readings are kept private by src/dials.stet, which has to be read to see that it opens a row only for that row's lab. Neither hides how many rows there are, or stops code from testing an exact guess at one.
- Every lab sees the others' monthly gas, so one that knows where a lab's only meter started can work out what it shows. One that keeps watching an open month also sees each fill and reading change the totals. A lab that carries on its whole allowance, or whose figures wait, shows something of how long its fills last. In the same way, a mark that changes a lab's totals or ends a wait can be guessed from that.

## What's checked, and what's only tested
The rules about changes are also checked as each change is made, apart from the line about labs, dates and the books' beginning, and the line about a mark's fill. So is the bill that a month closes with, by working it out again, and what it brings in, against the bill before.

That no unused invitation has a recorded sender who is disabled or demoted is checked on every change, and isn't proved. That the sender is recorded, that a withdrawn link is refused, and which labs each person has, are tested on drawn changes to people.

The rest is only tested:
- That a valid request is accepted, and saves what was sent. Drawn steps on the real server are compared with a plain model of the books, for what's allowed, for every lab's totals and charges, for the lasting fills that each month lists and the marks that it warns of, and for each reopening's bills. Sixteen months of drawn entries are compared with it too. The routes for fills and readings end in a function that's proved to save the amount that it's given, under the right key.
- That each route asks who is calling, and that no reply or refusal gives away a logbook. A scene is played twice with different fills, months that they last, marks, dials, days of reading or email addresses, and outsiders have to be sent the same bytes.
- Which day and month it is, the warnings and reminders, the history, accounts, and all of the page, including the chart and the download.
- People acting at once, lost replies, crashes and restarts.

A search also sends thousands of generated requests. It seldom or never gets seven writes to save, which scenes cover: starting the books, changing their settings, loading the sample, giving a role, withdrawing an invitation, setting a password and undoing a mark. Nothing checks that a lab's entries are truthful.

## Reading the code
Begin with src/billing.stet, which shares the costs, and src/tally.stet, which feeds it. src/carrying.stet finds what each lab brings into a month, and src/run_outs.stet marks the fills that ran out. src/ledger.stet says what a bill has to be, for the proofs. src/state.stet has what's saved, src/rules.stet how it may change, src/invariants.stet what's always true of it, and src/access.stet who may see it. src/lab_names.stet says which names are the same. src/corrections.stet compares a reopened month's bills. The page starts in site/src/app.stet, and share/ has what both sides use.

The page uses Stet's look, data tables, dialogs, toasts, tabs, menus, tooltips and MultiSelect. The chart and the gauge are drawn by hand, since Stet has no part for them. Fills are edited in a dialog and not in the data table's grid, since a fill's date and amount are saved together, often on a phone. A month's few purchases are a plain list. A bill that carries anything is two tables, since one would be too wide to print.

## Putting it online
Stet's pages are experimental, and `stet doc KNOWN.pages` lists their known bugs.

For a hosting service, run `stet release --verify --target x86_64-linux-gnu` and then `stet deploy docker`, which adds a Dockerfile and out/backup. Ship everything in out/, and give it these settings. `stet doc DEPLOY BACKUPS` has the rest.
- HOST=0.0.0.0 serves other machines, and PORT is 8080 by default. HOSTS lists the names that people call it by, separated by commas, such as notes.example.com or a router's nas.lan or nas.fritz.box. The server refuses any other, apart from an address or a local name such as localhost.
- STET_BEHIND_PROXY=https says that a proxy in front of it handles TLS. With no proxy, as on a local network, set it to `none`. Passwords and cookies then travel unencrypted.
- DATA is the folder that it saves in, which has to be on a disk that lasts. After the first start, set DATA_THERE=1, so that it won't start empty if that disk is missing. Back it up with `out/backup --from FOLDER --to NEW_FOLDER`, and never with cp.
- ADMIN_EMAIL and ADMIN_PASSWORD add a facility manager. Use an address that's yours, since its mail can reset the password. Starting with a new address adds another, which is the way back in if none can sign in.
- SMTP is the mail relay's HOST:PORT, and SMTP_LOGIN is user:password@HOST if it needs a login. MAIL_FROM is the sender's address, and SITE_URL is where a mail's links lead. Without mail, nobody can be invited.
