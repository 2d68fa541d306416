# Notes

## Open questions
None.

## Rules that must always hold
Money:
1. The refunds always add up to exactly the newcomer's payment. Each earlier company gains one, which names the newcomer and has its date.
2. An earlier company's net cost never rises.
3. The companies' net costs add up to what the score cost, and each is that company's fair part by weight, but for the odd cents.
4. No company pays twice for the same score.
5. A score's cost, and a price or refund that has been recorded, never change. Once a latecomer has joined, the score can't be deleted.
6. Only a refund that was really earned is marked as paid out, and only once.
7. A refund is never paid out or set off unless its latecomer has paid for that score in full, so the archive never sends more than it has received.
8. A place's receipts that aren't void never add up to more than its price. A receipt is never edited or deleted, and is voided once at most.
9. A refund is set off just while its receipt isn't void. That receipt is its own company's, and has the same amount. No new setting off is dated before its refund's latecomer had paid in full.

Joining:

10. Companies join one at a time, and in the order of their dates. A request that was made before another company joined is quoted again before it can be accepted. No request is accepted with a date before it was made.
11. A company that has an open request only joins at the price that its own manager agreed to.
12. Nobody agrees to or records a price other than the one on their screen.

People:

13. Only an archivist enters scores and companies, appoints managers, decides requests, records a joining, records or voids a receipt, or marks refunds as paid out or set off.
14. Only a company's own manager asks for a place in its name, or withdraws the request. Declining one adds a reason, and changes nothing else in it.
15. A company's requests, why they were declined, its payouts, its receipts and how much it still owes are seen only by its managers and the archivists, and not by the companies that share a score with it. An earlier company learns only whether its own refund is waiting or ready.
16. Who holds a score, and each one's price, is seen only by the archivists and the companies that hold it. A manager learns another company's name only by sharing a score with it.
17. Mail about a company's business goes only to its managers and the archivists, and only once they've accepted their invitation.
18. Nobody gets in by an invitation whose recorded sender has since been disabled or demoted.

Screens:

19. What a score's page says that a place owes is what Receipts and that company's screen say.
20. A refund that was marked as paid, and then undone, is never offered again without a warning.

## Who sees and does what
| Person | Sees | Does |
|-|-|-|
| A visitor | The sign-in form | Creates an account |
| A member with no company | The catalog: each score's details, its cost, and how many companies share it | Waits for an archivist to appoint them |
| A company's manager | The catalog with their company's prices, its refunds, receipts and requests, what it owes, and the ledger of each score that it holds | Requests a place, confirms a new price, withdraws a request |
| An archivist | Everything | All that rule 13 lists, and invites or disables members |
| An admin | Everything | What an archivist does, and gives roles |

## Other rules
- Every score is in US dollars, and costs from $1 to $10,000,000.
- A weight is a whole number from 1 to 1,000. A company's new weight applies only to the scores that it joins afterward.
- Each earlier company's fair part is rounded down to the cent. The newest company carries what's left, which is under a cent for each earlier company, until the next one joins.
- A joining can't be undone. The archivist sees every amount before confirming, and can delete a score and enter it again while only its first company holds it.
- A latecomer owes its price from the day that it joins, and a score's first company owes nothing. Owing doesn't stop a company from asking or joining, and the joining screen says what it already owes in all.
- Prices, ledgers, net costs and "Refunds so far" don't depend on receipts.
- A receipt is for one company's place in one score. It's from $0.01 to what's still owed, is dated from the joining's day to today, judged as for a joining, and may have a reference of up to 100 characters.
- A receipt or a setting off is refused if what's owed for that place has changed since the screen showed it, even if it has changed back.
- Voiding a receipt takes a reason of up to 1,000 characters, which the company's managers see. It stays listed, and its amount is owed again. It's refused while any refund from that joining is paid out or set off.
- A refund that isn't paid out is "Waiting" until its latecomer has paid for that score in full, and then "Ready".
- A ready refund can be set, whole, against any of its company's places that owes at least as much. The archivist gives its receipt a date and a reference, as for any other. Undoing the payout or voiding the receipt does both, or neither. Undoing gives the reason "The setting off was undone."
- A latecomer had paid in full on the latest date among its receipts for that score that aren't void, or on its joining's date if that was saved before receipts were kept. A setting off that's dated too early is refused, and the refusal names the earliest date that passes every limit. One that was saved with an earlier date stays as it is.
- The downloaded statement gives a setting off's receipt's date as its refund's "Paid out".
- Receipts lists the places that aren't fully paid, and a search finds each of its words in the company or the score. They go by the date of joining and then in the order that they were recorded.
- A score's ledger has what each place still owes, and "Still to come in" adds that up over all its pages. For an archivist, an amount above $0.00 opens that place's receipt form.
- In that column a manager reads their own company's amount, and $0.00 where they already know it: for the score's first company, and for a latecomer whose refund to them is no longer waiting. Every other row says "Private", paid or not, and sorts last. They get "Still to come in" only while no row is private.
- Wherever an archivist is offered a refund whose marking was undone, to mark or to set off, it says "Marked as paid on DATE, then undone", with the latest such marking's date in their own time zone. The question before marking says how much of its total that applies to, and keeps that up to date while it's open. An undone setting off neither leaves a warning nor takes one away. Managers aren't told of any of this.
- From 320 to 1,920 px, the top bar fits and the page doesn't scroll sideways, whatever the names. The bar shortens them, and on a tablet it leaves out an archivist's icons. In a table, a long name wraps before an amount goes out of view.
- Payouts says if a company that it offers still owes money itself.
- The desk shows what's still to come in, what's held and what's ready to pay out. Held is what has been received, less what has been paid out, and a setting off counts as both.
- The downloaded statement has a void receipt's amount in a column of its own, so that the receipts add up to what was received.
- A manager sees their company's price, though it gives away the holders' total weight, and so each newcomer's, which often tells them who that is.
- No company can take another's name, even with other capitals, spacing or invisible characters. A company is never deleted.
- A company may have several managers. A person manages one company at most, and stops if they're made an archivist.
- In "Add a manager", each entry begins with the account's address, which is shown whole by itself once it's chosen. A name isn't confirmed, and may be anyone's.
- Disabling someone, or lowering their role, deletes every invitation of theirs that hasn't been accepted, a manager's too. Restoring them brings none back. An invitation is its last sender's, whom People names, even if someone else has since given the invitee a role or a company.
- A manager who has been disabled is marked "Disabled" on their company's screen and in the list of companies.
- An archivist can record a company that has no open request, as when it has agreed by letter, even after declining its request. The screen warns that there's no request, and they have to tick that it has agreed to the price, which the tick names. It's cleared whenever that price changes.
- A joining's date can be in the past, back to 1900, but not before the previous joining's. The page refuses one after the archivist's own today, as it does for a new score. The server refuses one that's later than today is anywhere in the world.
- A company with an open request can't join before the day that it asked, as that day was 12 hours behind UTC. Confirming a new price doesn't move it. The refusal names the earliest date allowed. A joining that was saved with an earlier date stays as it is.
- A company has one request for a score at a time. Requests don't expire, and the archivist may accept them in any order, though the oldest is listed first.
- A request is the company's, and can still be accepted after the manager who made it has been removed or disabled.
- There's no limit on withdrawing and asking again, which mails the archivists each time. They can disable a nuisance.
- The app works out a second quote by itself, but the request can't be accepted until one of the company's managers has confirmed it.
- A request is also quoted again if its company's weight changes. If the weight is put back before anyone else joins, the price that was agreed stands again, and both sides are mailed.
- Declining a request takes a reason, which its managers see until they dismiss it or ask again.
- Deleting a score removes its requests, and their managers are told.
- "Refunds so far" counts every refund that has been earned, and says how much of that is still to be paid out. A refund of $0.00 isn't listed, and can't be marked as paid out, since no screen could undo that.
- The desk's latest joinings go by date. Within a date the last recorded comes first. Those that were saved before that order was kept follow the others of their date, with the newest score first, and its last joining first.
- An archivist marks all of a company's ready refunds at once, which is refused beyond about 14,000 refunds. If one has stopped being ready, none is marked. Payouts can undo any of the latest 100, and a company's screen any of its own.
- Managers are mailed when their company joins, earns a refund, is quoted again or is declined. They're mailed each receipt and voiding, with what the company owed for that score just after it. Archivists are mailed when a request becomes ready to accept. A mail about an open request is dropped if it's no longer true by the time that it can be sent. So is one to an invitee who hasn't accepted by then.
