# Latecomers Repay the Score

Dance companies share the cost of writing down a ballet. The first company pays for the notation. Each later one pays its fair part by weight, and that payment is divided among the companies before it.

An archivist enters scores and companies, accepts requests, and records each latecomer's money as it comes. Once a latecomer has paid in full, they mark its refunds as paid out, or set one off against what its company owes. A score's page tells them what each latecomer still owes for it. A company's manager sees its refunds so far and what it owes itself, and requests a place at the current price. Both are mailed when something needs them. The app keeps the books, and moves no money. NOTES.md has the rules, and the choices that the brief left open.

**Joinings that were saved before the app kept receipts count as received in full, with no receipts.** They owe nothing and take no receipt, and their refunds are ready or stay paid out. So if one of them hasn't really paid, keep track of that by hand. Back up before upgrading, since an older release refuses the data once this one has recorded a joining, a payout, an undoing or an invitation.

**The desk's "Held" ignores money that was sent and then undone.** The app can't know whether an undone payout really went, so it counts that money as still held, and warns wherever it offers the refund again. Payouts that were undone before it kept those warnings have none.

## Starting it
    ADMIN_EMAIL=you@example.com ADMIN_PASSWORD=choose-a-password stet run --watch

Open http://127.0.0.1:8081 and sign in with those. The admin is an archivist too, and their desk says how to begin. Mail is printed in the terminal. The server also starts with no settings, but then has no archivist. `stet run --watch` and the tests need Node 22.15 or later.

    stet prove             # proves the claims
    stet test --scripts    # runs the tests, and opens the built page in Chromium
    stet accept            # records the saved types, after they change

Anyone can create an account, with a code that's mailed to them, and can then read the catalog. To allow only invitations, change share/joining.stet. Admins give roles, and can demote or disable each other.

Disabling or demoting someone deletes their open invitations. **Invitations that were saved before the app kept their senders stay,** whoever is disabled or demoted. People names no sender for those, so delete any that you don't trust, or send them again to make them yours.

## What's proved, and what's tested
Each proof is about calls that don't panic, and takes Stet's store and sign-in at their word. The proofs are about the server's books, and not about money that has really moved, or what the page draws. "Today" in them is the latest date that has come anywhere in the world.

**Proved of every change,** including any kind that's added later, and checked again before it's saved.

Joining:
- The refunds equal the newcomer's payment. Each earlier company gains exactly one, which names the newcomer and has its date, and the newcomer starts with none.
- An earlier company's net cost never rises.
- After a joining, no earlier company bears more than its exact part by weight, and the newcomer has its registered weight.
- A score begins with one company. The others join one at a time, and none joins twice.
- A ledger's dates are in order, and a joining is dated from 1900 to today.
- A score's cost and its recorded prices and refunds never change, and a score that has a latecomer is never deleted.
- Latecomers are numbered in the order that they're recorded, and keep their numbers. That the desk sorts by those is only tested.

Requests:
- Only a company's own manager opens, renews or withdraws its request. An open one is saved at the price of that moment, and says truly who asked and when.
- Only an archivist declines a request, which adds a reason and changes nothing else in it. They can't remove one, unless its company is the latest to join the score, or the score has gone.
- A company with an open request only joins in the place and at the price that were agreed. So once another has joined, it has to be quoted again. An archivist who declines the request can then record the company at the current price, as they can any that has no open request.
- A company with an open request never joins with a date before the day that it asked. That day is taken in the last time zone, 12 hours behind UTC.

Receipts and payouts:
- A latecomer is billed its price as it joins, with no receipts, and nobody else is billed. A bill's price never changes.
- A receipt is never edited or deleted, and is voided once at most. It's dated from its joining to today.
- A refund is only marked as paid out if its company holds the score and its latecomer joined afterward. It can't be marked again unless that's first undone.
- No refund is paid out or set off while its latecomer owes anything for that score. So once a refund has gone out, the receipts that paid for it can't be voided until that's undone. That the desk's "Held" never falls below zero is only tested.
- Setting a refund off marks it as paid out and gives its own company a receipt, and undoing either undoes both. The receipt is for the amount that was looked up for that refund. Looking up the right amount is only tested.
- No new setting off is dated before its latecomer joined, or before any of that latecomer's receipts for the score that isn't void. That the earliest such date is accepted, and is the one that a refusal names, is only tested.
- Undoing a payout that was marked as paid saves when it was marked. Nothing else adds or changes such a date, not even undoing a setting off, and none is removed.

People and records:
- Only an archivist changes companies, managers, scores, receipts or payouts.
- No place or manager is left without its company, or request without its score.

A new release also tests the rows that it starts with, for the refunds' payers and dates, the order of dates, a company that's in a ledger twice, payouts whose price hasn't come, and missing companies or scores.

**Proved of every ledger that any code can make:** the net costs add up to the score's cost, and none is below its fair part, rounded down to the cent. A saved ledger is tested for that as it's read. A price is the newcomer's exact part, plus under a cent for each earlier company, and dividing it never panics.

**Proved of requesting, confirming and recording a joining:**
- A request or a confirmation goes through just when it's from the company's manager, at the current price. A request needs there to be no open one, and a confirmation needs one.
- An archivist's preview gives the true price of any company that may join. The refunds in that preview are only tested.
- Recording a joining goes through just when the previewed price and request haven't changed, any open request is for that place and price, and the date is allowed.
- Each saves the price that the page sent. That the page sends the price that it drew, and that a manager is shown the current one, are only tested.

**Proved of recording a receipt:** it goes through just when the page sent the current balance, the amount is from a cent to what's owed, and the date is allowed. What's owed then falls by that amount. A setting off, too, only goes through if the page sent what's owed. Reading the typed amount is only tested, and so is refusing a balance that has changed and changed back.

**Proved of the refunds that an archivist is offered,** on Payouts and to set off: each is sent with the saved date of its last undone marking, if it has one. Drawing the warning, and adding it up in the question, are only tested.

**Proved of the ledger that a score's page is sent:**
- It has a line for each place, with the saved price, refunds and net cost, whatever has been received. The line's name, weight and date are only tested.
- An archivist and the company's own manager are sent what it still owes: its price, less its receipts that aren't void, or $0.00 if it was never billed.
- Another holder is sent $0.00 or no amount, and never $0.00 for a latecomer that still owes.

**Proved about who sees what:** someone who isn't an archivist learns only what src/visible.stet lists.
- They're never told another company's requests, payouts or receipts, how much it owes, who holds a score that they don't, or the name of a company that shares none with them.
- They may read the catalog, their own company's books, and the ledger of each score that it holds, with every holder's name, weight, price and refunds.
- They learn whether each of their own refunds is waiting, and so whether its latecomer has paid in full.
- Their own price gives away the holders' total weight, and so each newcomer's. A manager who knows a company's weight can often guess from that what it holds.

That proof covers the calls in src/privacy.stet: the header, the catalog, a score's page, the list of requests, a statement, and the answer to a request, a confirmation or a withdrawal. It says nothing of timing, mail or the account screens.

Two tests look for leaks in every route, including any that's added later. src/privacy.tests fails unless a route is for archivists alone, is called in src/privacy.stet, or is on a short list that has nothing to do with the archive. And src/access.tests plays scenes with and without a secret, such as why a request was declined, and fails if any reply to an outsider differs. Unless one of those scenes happens to show it, they miss:
- A call that's named in src/privacy.stet, but that no sound proof there covers.
- A route on the short list that has begun to read the archive. The list has creating an account, signing in and out, passwords, the page's files, the health check, and the signal that something has changed.
- A secret that src/visible.stet wrongly allows, or that a change copies into a row which others may read.

Neither test sees what leaks by mail or by timing.

**Proved about mail:** a notice about a company is sent only to the address of an archivist or one of its managers, who has accepted any invitation and isn't disabled. It's only tested that their account is looked up afresh, that the notice is filed under the right company, what it says, and that it's sent at all.

**Checked at run time:**
- The ranges of weights and amounts, the lengths of texts, and that no company takes another's name.
- After every change, that no open invitation's recorded sender is disabled, or has a lower role than when they sent it, and that its sender is only replaced by whoever sends it again. Recording the sender at all, and deleting the invitations of someone who was promoted and then demoted again, are only tested.
- That a place's refunds add up to its total, and that neither they nor its receipts which aren't void come to more than its price.
- That a newcomer has no payouts yet, and that a setting off has both its payout and its receipt as it's voided. Two of the proofs above rest on these checks, which panic if the saved rows disagree.

**Only tested:**
- The amounts on the desk, Receipts, Payouts, a company's screen, a manager's overview and the downloaded statement, and that they agree with a score's page. So is adding up "Still to come in".
- That the archivists' calls refuse everyone else, that people do see all that they may, and that the changes not named above go through.
- All that the page does. That includes refusing a date after the archivist's own today, and asking for a tick at the current price before it records a company that has no open request. src/widths.tests measures the screens in Chromium at 11 widths from 320 to 1,920 px, with names of 100 characters.

src/routes.tests compares the server and its mail with a plain model, over generated steps. src/cash.tests does that for receipts, payouts, setting off, their dates and warnings, and what each reader's ledger says is owed, and src/invitations.tests for invitations. src/older_data.tests opens a data folder that an earlier release saved. The tests also cover people acting at once, old screens, lost replies and crashes.

## Reading the code
- src/ledger.stet and share/shares.stet have the arithmetic.
- src/state.stet has the tables, and src/rows.stet their rows. The rules are in src/rules.stet, src/ledger_rules.stet, src/request_rules.stet and src/receipt_rules.stet.
- The tables are private to that module, so queries read through src/access.stet and mutations write through src/changes.stet. They don't use `Private` rows, which would leave a request's key readable, and the key is the secret.
- Four files only serve the proofs. src/terms.stet says what a fair request, joining or receipt is, src/visible.stet what a member may know, and src/privacy.stet and src/privacy_steps.stet prove that they learn no more.
- The other files in src/ export what the screens in site/src/ call.

The page uses Stet's look, data tables, dialogs, tabs, toasts, tooltips and icons. It leaves out the combobox, since a plain select suits a few dozen companies. Stet has no part for charts, so the bars are drawn by hand.

## Putting it online
Stet's pages are experimental, and `stet doc KNOWN.pages` lists their known bugs.

For a hosting service, run `stet release --verify --target x86_64-linux-gnu` and then `stet deploy docker`, which adds a Dockerfile and out/backup. Ship everything in out/, and give it these settings. `stet doc DEPLOY BACKUPS` has the rest.
- HOST=0.0.0.0 serves other machines, and PORT is 8080 by default. HOSTS lists the names that people call it by, separated by commas, such as notes.example.com or a router's nas.lan or nas.fritz.box. The server refuses any other, apart from an address or a local name such as localhost.
- STET_BEHIND_PROXY=https says that a proxy in front of it handles TLS. With no proxy, as on a local network, set it to `none`. Passwords and cookies then travel unencrypted.
- DATA is the folder that it saves in, which has to be on a disk that lasts. After the first start, set DATA_THERE=1, so that it won't start empty if that disk is missing. Back it up with `out/backup --from FOLDER --to NEW_FOLDER`, and never with cp.
- ADMIN_EMAIL and ADMIN_PASSWORD add an admin. Use an address that's yours, since its mail can reset the password. If no admin can sign in, a new address adds another.
- SMTP is the mail relay's HOST:PORT, and SMTP_LOGIN is user:password@HOST if it needs a login. MAIL_FROM is the sender's address, and SITE_URL is where a mail's links lead.
