# Helium Credit

Laboratories share a helium bill according to what each lost, so those that return their gas for reuse pay less. Lab managers log the liquid that they take and read their gas meters, and each gets a statement that shows how their charge comes about. The facility manager enters the month's costs, closes it, and downloads the charges. A chart follows every lab's recovery rate. NOTES.md has the rules, and the questions that the spec leaves open.

    ADMIN_EMAIL=you@example.com ADMIN_PASSWORD=… stet run    # then open http://127.0.0.1:8080
    stet test                                                # needs Node 22.15 or later
    stet prove

Those two settings add the first facility manager. Sign in, and either start the books or load a sample institute. Then add labs and their meters, and invite their managers. `stet run` prints each invitation in place of mailing it. Any facility manager can demote or disable another.

## What's proved
About the sharing of costs, for any labs' totals:
- A lab is credited with the liquid that its gas came from, to the nearest 0.1 L, and never with more than it took.
- New helium is charged by loss, or by use if nothing was lost, and recycling by use. Each of those charges is within a cent of its exact share, and they add up to the costs exactly.
- No lab is paid, none pays without having taken anything, and none that returned everything pays for another's loss.
- Costs can always be shared, unless no lab took any liquid.

About every change that the server can make:
- A lab manager changes only their own labs' fills and readings, and their own name.
- A closed month's fills, readings, costs, currency and bill don't change while it's closed.
- A month can't close with a reading missing.
- Months close in order and reopen in reverse, and every reopening stays on record.

A lab's logbook opens for just its own managers and the facility managers. The compiler checks that the only other way into its fills is the function that adds them up.

## What's checked, and what's only tested
These are checked on every change, and not proved: a meter never runs backward or skips a month, and a month closes with the bill that its entries give.

The rest is only tested. That includes adding up the entries into each lab's totals, telling which edits of a meter would upset a closed month, that what's allowed is in fact saved, that each query shows only what its caller may see, that the bill that closes is the one on the screen, and all of the page. The tests also cover people acting at once, lost replies, crashes and restarts. Nothing checks that a lab's entries are truthful.

## Reading the code
Begin with src/billing.stet, which shares the costs, and src/tally.stet, which feeds it. src/state.stet has what's saved, src/rules.stet how it may change, and src/access.stet who may see it. The page starts in site/src/app.stet, and share/ has what both sides use.

The page uses Stet's look, data tables, dialogs, toasts, tabs, menus, tooltips and MultiSelect. The chart and the gauge are drawn by hand, since Stet has no part for them. Fills are edited in a dialog and not in the data table's grid, since a fill's date and amount are saved together, often on a phone. A month's few purchases are a plain list.

## Putting it online
Stet's pages are experimental, and `stet doc KNOWN.pages` lists their known bugs.

For a hosting service, run `stet release --verify --target x86_64-linux-gnu` and then `stet deploy docker`, which adds a Dockerfile and out/backup. Ship everything in out/, and give it these settings. `stet doc DEPLOY BACKUPS` has the rest.
- HOST=0.0.0.0 serves other machines, and PORT is 8080 by default. HOSTS lists the names that people call it by, separated by commas, such as notes.example.com or a router's nas.lan or nas.fritz.box. The server refuses any other, apart from an address or a local name such as localhost.
- STET_BEHIND_PROXY=https says that a proxy in front of it handles TLS. With no proxy, as on a local network, set it to `none`. Passwords and cookies then travel unencrypted.
- DATA is the folder that it saves in, which has to be on a disk that lasts. After the first start, set DATA_THERE=1, so that it won't start empty if that disk is missing. Back it up with `out/backup --from FOLDER --to NEW_FOLDER`, and never with cp.
- ADMIN_EMAIL and ADMIN_PASSWORD add a facility manager. Use an address that's yours, since its mail can reset the password. If no facility manager can sign in, a new address adds another.
- SMTP is the mail relay's HOST:PORT, and SMTP_LOGIN is user:password@HOST if it needs a login. MAIL_FROM is the sender's address, and SITE_URL is where a mail's links lead. Without mail, nobody can be invited.
