# Reviews

## 2027-01-09, at 65181bc
I found no wrong amount, lost data, panic or leak, and three small bugs on the page.

The examples use TICKET.md's archive, on 2027-03-10: Alder (weight 30) paid $60,000 for Giselle, Birch (10) joined on 2027-02-01 at $15,000, and Cedar (20) on 2027-02-10 at $20,000.

### Bugs, worst first
1. **On an upright tablet, an archivist's screens are wider than the window.** Sign in as the admin, and open any screen at 769 to about 865 px, which takes in the usual 810, 820 and 834. The top bar should fit, as it does at 768 and 870. Instead "Sign out" lies from 796 to 866 px, partly or wholly out of view, and the whole page scrolls sideways. At 820 px the avatar is also cut off at the top. A manager's top bar fits.
2. **Sorting a company's receipts by "Status" doesn't sort them by the status shown.** Record $1 from Birch, and $20,000 from Cedar. Set Birch's $5,000 refund against its place, and record $2 from Birch. On Birch's overview, press "Status" in Receipts, and press it again. The two "Received" rows should be together, and the order should reverse. Both times the rows are "Received", "Refund set off", "Received".
3. **The list for choosing a company isn't alphabetical.** Add "de Dutch", "École de danse" and "Zurich", and open "First company" in "Enter a score". They should be in that order, as they are on the Companies screen. They're listed as Zurich, de Dutch, École de danse, so a name that starts with a small or accented letter seems to be missing.

### For the owner to decide
README.md or NOTES.md allows each of these. I tried them, and each could hurt someone.
- **A check that bounces after its refund was sent can get that refund sent twice.** Birch pays $15,000, and Alder's refund is sent and marked. To void the receipt, the archivist has to undo that payout, though the money has really gone. "Held" then reads $0 while the archive is $15,000 short. Once Birch pays again, Payouts offers Alder the $15,000 again, beside "Nothing has been paid out yet." Should the app remember a payout that was undone?
- **A joining from before receipts were kept has its refunds offered for payout, whether or not its money came.** After an upgrade with Cedar's joining saved, Payouts offers its $20,000 of refunds, "Held" counts that money, and a receipt from Cedar is refused. Only README.md warns of it. Should an archivist be able to say that such a place still owes?
- **A setting off can be dated before its refund existed.** Cedar pays on 03-10, and Birch's refund from it is set off with the date 02-01, nine days before Cedar joined. Birch's mail and statement say that it paid on 02-01, and the statement's row for the refund has it paid out on 03-10. So one setting off can fall in two accounting periods. Should both rows have one date, and none before the refund was ready?
- **An archivist can't mark just the refund that they sent.** They send Alder the $15,000 that Payouts shows, and Cedar's money is recorded before they mark it. The only question is then "Have you sent $30,000.00 to Alder?" They have to say yes and undo the other refund, or else leave the sent one on offer.
- **An archivist can bind a company to a price that its manager never confirmed,** by declining its request and then recording it. Cedar asked at $24,000, Birch joined first, and Cedar was declined and recorded at $20,000. It owes that, and a joining can't be undone. The page's warning and tick are all that stand in the way.

### What I tried
- **The built server, with a real mail relay:** a visitor, a stranger and another company's manager on a sample of the exports; 16 acceptances at once, of which one joined; and eight callers joining, receiving, voiding, setting off, paying out and undoing through three kills. All 2,069 acknowledged receipts were there once, and the desk agreed with the statements and ledgers.
- **Odd input:** blank and look-alike names; control characters, emoji and international addresses in mail; formulas and long numbers in the statement; costs of $1 and $10,000,000 with weights of 1 and 1,000; and bad ids and page numbers in the address.
- **Size:** 150 companies with 500 scores and 6,000 places, and one score with 300 holders. No query took over 0.3 s, and marking 4,979 refunds took 0.1 s. I didn't draw the page at that size, or reach the limit of about 14,000 refunds.
- **An upgrade** from the last build without receipts, which then refuses the new data and leaves it whole.
- **The page:** double presses, a lost reply, and Back, a reload or a closed tab after a price or a balance had changed; a dialog reopened for another row; a demotion with a screen open; searches, sorts and 900 random steps; and widths from 320 to 1,024 px.
- **The proofs:** in a copy, `stet prove` still passed with five slips at once: a setting off took another refund's amount, a balance forgot that it had changed and changed back, a ledger had the wrong names, a preview had the wrong refunds, and a statement had the wrong amount owed.
