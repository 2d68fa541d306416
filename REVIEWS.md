# Reviews

## 2027-01-09, at 65181bc
I found no wrong amount, lost data, panic or leak, and three small bugs on the page.

The examples use TICKET.md's archive, on 2027-03-10: Alder (weight 30) paid $60,000 for Giselle, Birch (10) joined on 2027-02-01 at $15,000, and Cedar (20) on 2027-02-10 at $20,000.

### Bugs, worst first
1. **On an upright tablet, an archivist's screens are wider than the window.** Sign in as the admin, and open any screen at 769 to about 865 px, which takes in the usual 810, 820 and 834. The top bar should fit, as it does at 768 and 870. Instead "Sign out" lies from 796 to 866 px, partly or wholly out of view, and the whole page scrolls sideways. At 820 px the avatar is also cut off at the top. A manager's top bar fits.
2. **Sorting a company's receipts by "Status" doesn't sort them by the status shown.** Record $1 from Birch, and $20,000 from Cedar. Set Birch's $5,000 refund against its place, and record $2 from Birch. On Birch's overview, press "Status" in Receipts, and press it again. The two "Received" rows should be together, and the order should reverse. Both times the rows are "Received", "Refund set off", "Received".
3. **The list for choosing a company isn't alphabetical.** Add "de Dutch", "École de danse" and "Zurich", and open "First company" in "Enter a score". They should be in that order, as they are on the Companies screen. They're listed as Zurich, de Dutch, École de danse, so a name that starts with a small or accented letter seems to be missing.

### For the owner to decide
README.md or NOTES.md allows each of these. I tried them, and each could hurt someone.
- **A check that bounces after its refund was sent can get that refund sent twice.** Birch pays $15,000, and Alder's refund is sent and marked. To void the receipt, the archivist has to undo that payout, though the money has really gone. "Held" then reads $0 while the archive is $15,000 short. Once Birch pays again, Payouts offers Alder the $15,000 again, beside "Nothing has been paid out yet." Should the app remember a payout that was undone?
- **A joining from before receipts were kept has its refunds offered for payout, whether or not its money came.** After an upgrade with Cedar's joining saved, Payouts offers its $20,000 of refunds, "Held" counts that money, and a receipt from Cedar is refused. Only README.md warns of it. Should an archivist be able to say that such a place still owes?
- **A setting off can be dated before its refund existed.** Cedar pays on 03-10, and Birch's refund from it is set off with the date 02-01, nine days before Cedar joined. Birch's mail and statement say that it paid on 02-01, and the statement's row for the refund has it paid out on 03-10. So one setting off can fall in two accounting periods. Should both rows have one date, and none before the refund was ready?
- **An archivist can't mark just the refund that they sent.** They send Alder the $15,000 that Payouts shows, and Cedar's money is recorded before they mark it. The only question is then "Have you sent $30,000.00 to Alder?" They have to say yes and undo the other refund, or else leave the sent one on offer.
- **An archivist can bind a company to a price that its manager never confirmed,** by declining its request and then recording it. Cedar asked at $24,000, Birch joined first, and Cedar was declined and recorded at $20,000. It owes that, and a joining can't be undone. The page's warning and tick are all that stand in the way.

### What I tried
- **The built server, with a real mail relay:** a visitor, a stranger and another company's manager on a sample of the exports; 16 acceptances at once, of which one joined; and eight callers joining, receiving, voiding, setting off, paying out and undoing through three kills. All 2,069 acknowledged receipts were there once, and the desk agreed with the statements and ledgers.
- **Odd input:** blank and look-alike names; control characters, emoji and international addresses in mail; formulas and long numbers in the statement; costs of $1 and $10,000,000 with weights of 1 and 1,000; and bad ids and page numbers in the address.
- **Size:** 150 companies with 500 scores and 6,000 places, and one score with 300 holders. No query took over 0.3 s, and marking 4,979 refunds took 0.1 s. I didn't draw the page at that size, or reach the limit of about 14,000 refunds.
- **An upgrade** from the last build without receipts, which then refuses the new data and leaves it whole.
- **The page:** double presses, a lost reply, and Back, a reload or a closed tab after a price or a balance had changed; a dialog reopened for another row; a demotion with a screen open; searches, sorts and 900 random steps; and widths from 320 to 1,024 px.
- **The proofs:** in a copy, `stet prove` still passed with five slips at once: a setting off took another refund's amount, a balance forgot that it had changed and changed back, a ledger had the wrong names, a preview had the wrong refunds, and a statement had the wrong amount owed.

## 2027-01-09, at 01454ee
A second look at the same code, where the review above didn't go. I found no wrong amount, lost record or panic, and two bugs on the page. The examples use the same archive.

### Bugs, worst first
1. **A stranger can pose as someone else in the list for appointing a manager.** Create an account as eve@example.com, with the name "Bo Lind (bo@birch.org)" followed by 78 em spaces (U+2003). As an archivist, in a window 1,280 px wide, open Birch and press "Add a manager". The list should show the account's own address, since a new member is told to give the archivist that, and it's all that has been confirmed. Instead the entry reads "Bo Lind (bo@birch.org)", as Bo's own would, and the true address lies outside the window. The only signs are a very wide list, and a "…" once it's chosen. After "Appoint", Eve reads Birch's books and requests places in its name. The list of managers then does show her address.
2. **On a tablet, a manager's top bar overflows too, if the names are long.** Sign in as "Alexandra Kowalczyk", who manages "Ballett der Deutschen Oper am Rhein Düsseldorf Duisburg", at 820 px. The bar should fit. Instead "Sign out" is out of view, the avatar and the name are cut off, and the page scrolls sideways. It overflows from 770 to about 970 px, or to about 880 px for "Les Grands Ballets Canadiens de Montréal". The first review's bug 1 says that a manager's bar fits, which holds only for short names.

### For the owner to decide
I tried each of these. The notes allow them or don't say, and each could hurt someone.
- **A request outlives its manager, with no warning.** A manager asks for a place, and is then removed and disabled, as Eve would be. The desk still has it under "Ready to accept", and neither that nor the joining screen says that they've gone. One press binds the company for good. Should those screens say so, or another manager have to confirm it?
- **Two scores with one title are told apart only in the catalog and on their own pages.** Enter MacMillan's "Romeo and Juliet" and Cranko's, and let Birch join both. Receipts, the receipt form, the joining screen, the overview, the statement and the mail's text give just the title, and searching Receipts for "Cranko" finds nothing. So a check can go to the wrong one. Nor is an exact copy refused: with Giselle entered twice, Birch is offered it again at $15,000, and once that's accepted the copy can't be deleted. Should a repeated title be questioned, or its choreographer shown?
- **A latecomer that never pays can't be taken out, and still earns refunds.** Birch pays nothing, and Cedar pays in full. Payouts offers Birch $5,000, with a line saying that it owes. Alder's net cost reads $30,000, though it's $45,000 out of pocket for as long as Birch doesn't pay. Should there be a way to write a place off?
- **A disabled admin's invitations still work.** Ida invites Eve as an admin, and is then disabled. Eve opens her link, becomes an admin, and disables the one who disabled Ida. People lists the invitation, but not who sent it. Should disabling someone end their invitations?
- **One refusal for a full mailbox drops a notice for good.** The relay answers "552 5.2.2" once to "Please confirm your new price". It isn't tried again, and only the server's log says so, while the desk waits for the company to confirm. Should it be retried, or an archivist told?
- **A price gives away a newcomer's weight,** as the notes say. Before anyone joins, Cedar's manager is offered $24,000, and after Birch $20,000, from which Birch's 10 follows. That often names the holder, which rule 16 keeps secret.
- **A long company name pushes amounts out of view,** since it doesn't wrap and its table scrolls instead. With the Düsseldorf company first, the ledger at 820 px cuts off "Still owed", "Refunds" and "Net cost". The joining screen cuts off "Net cost after" even at 1,920 px.
- **Past the limit of about 14,000 ready refunds, none can be marked.** With 14,300, "Yes, it's sent" gets only "the request is too large", and the page can't mark fewer. That took 1,800 scores, so it's far off.

### What I tried
- **Accounts:** invitations that had expired, been repeated, been withdrawn or gone to a disabled account; an invitee who creates an account or asks for a reset; and two admins demoting each other at once, 150 times, which always left one.
- **Mail, on the built server:** a relay that deferred one address, hung on it or reported a sending limit, and a kill with 13 notices waiting. Other people's mail wasn't held up, and the 13 each came once.
- **The data folder:** cut short, with a byte changed, with a file missing, and opened by a second server. Each was refused with a reason. It works through a link.
- **The page at size, in Chromium:** with 500 scores and 5,500 paid places no screen took over 3.5 s, and a score with 300 holders took 2 s. Payouts took 12 s with 1,800 scores.
- **The page otherwise:** a colleague paying out, voiding or receiving under an open dialog or form; the last page of Receipts emptying; a full disk during a setting off; odd amounts, weights and years; five languages and two far time zones; dark mode and printing; and real companies' names from 320 to 1,920 px.
- **Not tried:** a backup and its restore. `stet release` passes, but this toolchain lacks the tools for `--verify` and for `stet deploy docker`, which makes out/backup.
