# Notes

## Open questions
None.

## Rules that must always hold
Money:
1. The refunds always add up to exactly the newcomer's payment. Each earlier company gains one, which names the newcomer and has its date.
2. An earlier company's net cost never rises.
3. The companies' net costs add up to what the score cost, and each is that company's fair part by weight, but for the odd cents.
4. No company pays twice for the same score.
5. A score's cost, and a price or refund that has been recorded, never change. Once a latecomer has joined, the score can't be deleted.
6. Only a refund that was really earned is marked as paid out, and only once.
7. A refund is never paid out or set off unless its latecomer has paid for that score in full, so the archive never sends more than it has received.
8. A place's receipts that aren't void never add up to more than its price. A receipt is never edited or deleted, and is voided once at most.
9. A refund is set off just while its receipt isn't void. That receipt is its own company's, and has the same amount. No new setting off is dated before its refund's latecomer had paid in full.

Joining:

10. Companies join one at a time, and in the order of their dates. A request that was made before another company joined is quoted again before it can be accepted. No request is accepted with a date before it was made.
11. A company that has an open request only joins at the price that its own manager agreed to.
12. Nobody agrees to or records a price other than the one on their screen.

People:

13. Only an archivist enters scores and companies, appoints managers, decides requests, records a joining, records or voids a receipt, or marks refunds as paid out or set off.
14. Only a company's own manager asks for a place in its name, or withdraws the request. Declining one adds a reason, and changes nothing else in it.
15. A company's requests, why they were declined, its payouts, its receipts and how much it still owes are seen only by its managers and the archivists, and not by the companies that share a score with it. An earlier company learns only whether its own refund is waiting or ready.
16. Who holds a score, and each one's price, is seen only by the archivists and the companies that hold it. A manager learns another company's name only by sharing a score with it.
17. Mail about a company's business goes only to its managers and the archivists, and only once they've accepted their invitation.
18. Nobody gets in by an invitation whose recorded sender has since been disabled or demoted.

Screens:

19. What a score's page says that a place owes is what Receipts and that company's screen say.
20. A refund that was marked as paid, and then undone, is never offered again without a warning.

## Other rules
### Scores and companies
- Every score is in US dollars, and costs from $1 to $10,000,000. It can be deleted and entered again while only its first company holds it, which removes its requests and tells their managers.
- A weight is a whole number from 1 to 1,000. A company's new weight applies only to the scores that it joins afterward.
- The newest company carries the odd cents, which are under one for each earlier company, until the next one joins.
- No company can take another's name, even with other capitals, spacing or invisible characters. A company is never deleted.

### Requests and joining
- A company has one request for a score at a time, and may withdraw it and ask again as often as it likes. The request doesn't expire, and stands even if the manager who made it is removed or disabled. An archivist may accept requests in any order, though the oldest is listed first.
- A request is also quoted again if its company's weight changes. The app works out each new price, and one of the company's managers has to confirm it. If the weight is put back before anyone else joins, the price that was agreed stands again.
- Declining a request takes a reason, which its managers see until they dismiss it or ask again.
- Before a joining, the archivist sees every amount, and what the company already owes in all, which doesn't stop it.
- An archivist can record a company that has no open request, even after declining one. The screen warns of that, and they have to tick that it has agreed to the price, which the tick names. It's cleared whenever that price changes.

### Dates
- A date is from 1900 to today. The page refuses one after the archivist's own today, and the server one that hasn't come anywhere in the world.
- A joining can't be dated before its company's open request, by the day that it was then 12 hours behind UTC. Confirming a new price doesn't move that day.
- A receipt or a setting off can't be dated before its own place's joining. For rule 9, a latecomer had paid in full on the latest date among its receipts for that score that aren't void, or on its joining's date if it has none.
- Where a date is too early for a request or a setting off, the refusal names the earliest that passes every limit.

### Receipts
- A latecomer owes its price from the day that it joins, and a score's first company owes nothing.
- A receipt is for one company's place in one score. It's from $0.01 to what's still owed, and may have a reference of up to 100 characters. It's refused if what's owed has changed since the screen showed it, even if it has changed back.
- Voiding a receipt takes a reason of up to 1,000 characters, which the company's managers see. It stays listed, and its amount is owed again. It's refused while any refund from that joining is paid out or set off.

### Payouts and setting off
- A refund is "Waiting" until its latecomer has paid for that score in full, and then "Ready". One of $0.00 isn't listed, and can't be marked.
- If one of the refunds that are being marked has stopped being ready, none is. Payouts can undo any of the latest 100, and a company's screen any of its own.
- A ready refund can be set, whole, against any of its company's places that owes at least as much. That makes a receipt like any other. Undoing the payout or voiding the receipt does both, or neither, and undoing gives the reason "The setting off was undone."
- Rule 20's warning is "Marked as paid on DATE, then undone", with the latest such marking's date in the archivist's time zone. The question before marking says how much of its total that applies to, and keeps that up to date. An undone setting off neither leaves a warning nor takes one away.

### People
- An archivist sees everything, and can invite or disable members. An admin can also give roles, and demote or disable another admin.
- A company may have several managers. A person manages one company at most, and stops if they're made an archivist. One who is disabled is marked "Disabled" on their company's screen and in the list of companies.
- In "Add a manager", each entry begins with the account's address, which is shown whole once it's chosen. A name isn't confirmed, and may be anyone's.
- An invitation is its last sender's, whom People names, even if someone else has since given the invitee a role or a company. Disabling the sender, or lowering their role, deletes it unless it has been accepted. Restoring them doesn't bring it back.

### What's private
- Any member reads each score's details, its cost, and how many companies share it. A manager also reads their own company's prices and books, but isn't told that a payout was undone.
- In a ledger's "Still owed", a manager reads their own company's amount, and $0.00 where they already know it: for the first company, and for a latecomer whose refund to them is no longer waiting. Every other row says "Private", and sorts last. They get "Still to come in" only while no row is private.

### Mail
- Managers are mailed when their company joins, earns a refund, is quoted again, has its agreed price back or is declined. They're mailed each receipt and voiding, with what the company owed for that score just after it. Archivists are mailed whenever a request becomes ready to accept.
- A mail about an open request is dropped if it's no longer true by the time that it can be sent. So is one to an invitee who hasn't accepted by then.

### Screens and the statement
- The desk's "Held" is what has been received, less what has been paid out, and a setting off counts as both.
- The desk's latest joinings go by date, and within a date the last recorded comes first. Those that were saved before that order was kept follow the others of their date, with the newest score first, and its last joining first.
- Receipts lists the places that aren't fully paid, by the date of joining and then in the order that they were recorded. A search finds each of its words in the company or the score.
- A ledger's "Still to come in" adds up all of its pages. For an archivist, an amount that's still owed opens that place's receipt form.
- "Refunds so far" counts every refund that has been earned, and says how much is still to be paid out. Payouts says if a company that it offers still owes money itself.
- The downloaded statement gives a setting off its receipt's date on both of its rows. A void receipt's amount has a column of its own, so that the others add up to what was received.
- From 320 to 1,920 px, the top bar fits and the page doesn't scroll sideways. The bar shortens long names, and on a tablet it leaves out an archivist's icons. In a table, a long name wraps before an amount goes out of view.
