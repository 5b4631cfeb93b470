# Reviews

## 2027-01-09, after "Mark a fill as run out"
I found one small bug, in the page's wording. I found no wrong charge, lost data or way into another lab's logbook.

The cases below use the ticket's books. January to March are open, each with a factor of 0.75, purchases of 1,000 and a recycling cost of 200. Each month Beta takes 100 L and returns 80. Alpha's limit is 3.

### Bug
**The logbook tells a lab with no meter that all it takes is lost, though some is carried on.**
- **Input:** Alpha has no meter in January, and takes 100 L that last 3 months. Open its January logbook.
- **Right answer:** only what it *uses* counts as lost, which is 33.4 L. NOTES.md says so, and so does the warning before closing. The other 66.6 L can still be credited: with a new meter that passes 49.95 m³ in February, all of it is.
- **What it did:** "Gas returned" says "This lab has no meter this month, so all that it takes counts as lost." The statement beside it says 100.0 L taken, 66.6 L carried on and 33.4 L lost. The figures and the charge are right.

### For the owner to decide
The program does each of these by its rules, and each could hurt someone.
1. **A false mark can move most of a lab's bill to the others.** Alpha takes 300 L for 3 months and returns 95, 20 and 0 L, and nothing is bought in January. Over the quarter it pays 1,933.33, and Beta 666.67. If it marks the fill as run out in January, it pays 150.00, and Beta 2,450.00. No warning before closing names a mark. The only new one is February's, for 20 L of extra gas. Should the warnings name each mark?
2. **A lab can undo a facility manager's mark, and nothing records it.** With the ticket's case 1, that takes Alpha's February from 1,033.33 back to 900.00.
3. **"Marked by" can be faked,** since people choose their own names. Alpha's manager renamed herself, and her mark then read "Facility manager".
4. **The overview's Taken leaves out any month whose figures aren't known, and doesn't say so.** Alpha takes 50 L in January and 300 L in February, and only January is read. Under "All labs, since January 2027", it has taken 50.0 L.
5. **A wait can name a reading that can't be entered yet.** Alpha has read neither January nor February, and takes 300 L for 3 months in February. March "waits for Alpha's February 2027 reading", which needs January's first.

These are already settled in NOTES.md or README.md, and still happen:
- With 0.1 L lost and no other loss, Alpha pays 1,100.00 in place of 600.00. There's a warning.
- With its limit lowered to 1, Alpha's manager turned January's 300 L into 5,000 L in March, still for 3 months.
- Beta can see Alpha's mark on the open bill, as what Alpha carries on drops from 100 L to 0.
- A facility manager promoted someone else's invitee and was then disabled. The invitee still got in as a facility manager.
- The download leaves the account code MAR12 bare, so Excel may take it for a date.

### What I tried
- **The built server against a model of my own:** 8 runs of 900 random steps over 20 months, with fills, edits, marks, replaced meters, missing readings, the largest amounts, closing, reopening and `kill -9`. Every figure, charge, refusal and list of lasting fills agreed.
- **Size:** 300 labs, 121 open months and 6,300 twelve-month fills. The history took 0.6 s, and closing 119 months 3 s. The page listed all of 132 labs, and of 130 fills.
- **Callers:** a stranger, another lab's manager, another site, a repeat across a restart, eight marks at once, and bad amounts, dates and ids.
- **People:** two facility managers disabling each other at once, invitations that were expired, disabled or sent again, and ADMIN_EMAIL set to an address in use.
- **The page:** double presses, two people editing one figure, a mark during an edit or a closing, lost and late requests, a tab left open for days, German and English numbers, odd names in the download, a phone and the printout.

I didn't try an upgrade from an older release's data, or a real mail relay.
