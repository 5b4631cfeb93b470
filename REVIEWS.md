# Reviews

## 2027-01-09, after "Mark a fill as run out"
I found one small bug, in the page's wording. I found no wrong charge, lost data or way into another lab's logbook.

The cases below use the ticket's books. January to March are open, each with a factor of 0.75, purchases of 1,000 and a recycling cost of 200. Each month Beta takes 100 L and returns 80. Alpha's limit is 3.

### Bug
**The logbook tells a lab with no meter that all it takes is lost, though some is carried on.**
- **Input:** Alpha has no meter in January, and takes 100 L that last 3 months. Open its January logbook.
- **Right answer:** only what it *uses* counts as lost, which is 33.4 L. NOTES.md says so, and so does the warning before closing. The other 66.6 L can still be credited: with a new meter that passes 49.95 m³ in February, all of it is.
- **What it did:** "Gas returned" says "This lab has no meter this month, so all that it takes counts as lost." The statement beside it says 100.0 L taken, 66.6 L carried on and 33.4 L lost. The figures and the charge are right.

### For the owner to decide
The program does each of these by its rules, and each could hurt someone.
1. **A false mark can move most of a lab's bill to the others.** Alpha takes 300 L for 3 months and returns 95, 20 and 0 L, and nothing is bought in January. Over the quarter it pays 1,933.33, and Beta 666.67. If it marks the fill as run out in January, it pays 150.00, and Beta 2,450.00. No warning before closing names a mark. The only new one is February's, for 20 L of extra gas. Should the warnings name each mark?
2. **A lab can undo a facility manager's mark, and nothing records it.** With the ticket's case 1, that takes Alpha's February from 1,033.33 back to 900.00.
3. **"Marked by" can be faked,** since people choose their own names. Alpha's manager renamed herself, and her mark then read "Facility manager".
4. **The overview's Taken leaves out any month whose figures aren't known, and doesn't say so.** Alpha takes 50 L in January and 300 L in February, and only January is read. Under "All labs, since January 2027", it has taken 50.0 L.
5. **A wait can name a reading that can't be entered yet.** Alpha has read neither January nor February, and takes 300 L for 3 months in February. March "waits for Alpha's February 2027 reading", which needs January's first.

These are already settled in NOTES.md or README.md, and still happen:
- With 0.1 L lost and no other loss, Alpha pays 1,100.00 in place of 600.00. There's a warning.
- With its limit lowered to 1, Alpha's manager turned January's 300 L into 5,000 L in March, still for 3 months.
- Beta can see Alpha's mark on the open bill, as what Alpha carries on drops from 100 L to 0.
- A facility manager promoted someone else's invitee and was then disabled. The invitee still got in as a facility manager.
- The download leaves the account code MAR12 bare, so Excel may take it for a date.

### What I tried
- **The built server against a model of my own:** 8 runs of 900 random steps over 20 months, with fills, edits, marks, replaced meters, missing readings, the largest amounts, closing, reopening and `kill -9`. Every figure, charge, refusal and list of lasting fills agreed.
- **Size:** 300 labs, 121 open months and 6,300 twelve-month fills. The history took 0.6 s, and closing 119 months 3 s. The page listed all of 132 labs, and of 130 fills.
- **Callers:** a stranger, another lab's manager, another site, a repeat across a restart, eight marks at once, and bad amounts, dates and ids.
- **People:** two facility managers disabling each other at once, invitations that were expired, disabled or sent again, and ADMIN_EMAIL set to an address in use.
- **The page:** double presses, two people editing one figure, a mark during an edit or a closing, lost and late requests, a tab left open for days, German and English numbers, odd names in the download, a phone and the printout.

I didn't try an upgrade from an older release's data, or a real mail relay.

## 2027-01-09, a second look where the review above didn't go
I found no new bug. The one above still stands, and the Meters tab has the same wording: "With no meter, all that this lab takes counts as lost."

### For the owner to decide
I saw each of these. They may be as intended, but each could hurt someone.
1. **Inviting someone again doesn't correct their lab.** Invite Dee to Alpha by mistake, and then to Beta before she accepts. She gets both labs, and so can read and change Alpha's logbook. People lists both, but the form doesn't warn. The role is replaced, though: a facility manager who's invited again with the form's default becomes a lab manager.
2. **Pressing Save on an unchanged reading clears its early warning.** A lab reads its meter on March 1, and presses Save on March 29 with the same figure. Neither it nor the facility manager is warned any longer, though it's still credited with only the first day's gas. A facility manager's press also replaces the lab manager's name in "Entered by".
3. **There's no warning about purchases when nothing was lost.** Two labs take 300 L and 100 L and return it all, and 100 L are bought. NOTES.md promises a warning when "over twice as much was bought as was lost", and there's none. The purchases are then shared by use, so it may be NOTES.md that should change.
4. **An invitation that the mail relay refuses looks sent.** After a 550 for the address, the page says "The invitation is on its way", and People says "Invited". Only the server's log says that it gave up.
5. **Yen and won are charged in hundredths,** which can't be paid. Losses of 100 L and 200 L share ¥100,000 as ¥33,333.33 and ¥66,666.67.
6. **A tab that's been open since before lasting fills shows wrong losses after the upgrade,** with no notice. Alpha takes 300 L for 3 months and returns 80. The old page shows 220 L lost and 26.7% recovered, in place of 20 L and 80%. Its charges are right, it can't close that month, and a reload mends it. This is the old page's code, so I don't count it as a bug in this one.

### What I tried
- **Upgrades:** data from four earlier releases (67169a8, 4dbb50a, d97d3ee and 7fcc668), each after a clean stop and after `kill -9`. Bills, entries, reopenings, sessions and unused invitations all survived, and an old month could be reopened and billed with a lasting fill. Each old release refused the newer data, and left it intact.
- **Mail, through an SMTP relay of my own:** one that's down across a restart, stalls, refuses an address or drops its confirmation; odd addresses; an invitation withdrawn before it's sent; password resets; and 300 invitations in a row.
- **The page in Chromium:** eight tabs left open through 350 random steps, which matched fresh loads at all 25 checks; sorting the overview, bill, history, labs and people by each column; 11 locales, each in its own time zone; markup in a lab's name; and long names and large amounts at four widths.
- **Changes under an open dialog:** deleting, closing, reopening and choosing managers, and Back or a slow network in the middle. In a scene, I also had the month end during typing.
- **Access:** the data embedded in a screen's HTML, Back after signing out, a manager removed with the logbook open, and other sessions after a change of password.
- **Size and storage:** 40 labs over ten years, with 38,400 fills and 400 people. No query that I timed took over 0.6 s. A journal that was cut short was refused, and so was a second server on the same data.
- **The release build,** with HOSTS, STET_BEHIND_PROXY and DATA_THERE as README.md gives them.

I couldn't try `stet deploy docker`, out/backup or the verifying of a release, since this copy of the toolchain lacks those tools. I didn't try a relay with TLS or a login.
