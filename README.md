# Latecomers Repay the Score

Dance companies share the cost of writing down a ballet. The first company pays for the notation. Each later one pays its fair part by weight, and that payment is divided among the companies before it.

An archivist enters scores and companies, accepts requests, and records each latecomer's money as it comes. Once a latecomer has paid in full, they mark its refunds as paid out, or set one off against what its company owes. A score's page tells them what each latecomer still owes for it. A company's manager sees its refunds so far and what it owes itself, and requests a place at the current price. Both are mailed when something needs them. The app keeps the books, and moves no money. NOTES.md has the rules, and the choices that the brief left open.

**Joinings that were saved before the app kept receipts count as received in full, with no receipts.** They owe nothing and take no receipt, and their refunds are ready or stay paid out. So if one of them hasn't really paid, keep track of that by hand. Back up before upgrading, since an older release refuses the data once this one has recorded a joining or a payout.

## Starting it
    ADMIN_EMAIL=you@example.com ADMIN_PASSWORD=choose-a-password stet run --watch

Open http://127.0.0.1:8081 and sign in with those. The admin is an archivist too, and their desk says how to begin. Mail is printed in the terminal. The server also starts with no settings, but then has no archivist. `stet run --watch` and the tests need Node 22.15 or later.

    stet prove             # proves the claims
    stet test --scripts    # runs the tests, and opens the built page in Chromium
    stet accept            # records the saved types, after they change

Anyone can create an account, with a code that's mailed to them, and can then read the catalog. To allow only invitations, change share/joining.stet. Admins give roles, and can demote or disable each other.

## What's proved, and what's tested
Each proof is about calls that don't panic, and takes Stet's store and sign-in at their word.

**Proved for every mutation,** including any that's added later, and checked again before each change is saved:
- The refunds equal the newcomer's payment. Each earlier company gains exactly one, which names the newcomer and has its date, and the newcomer starts with none.
- An earlier company's net cost never rises.
- After a joining, no earlier company bears more than its exact part by weight, and the newcomer has its registered weight.
- A score begins with one company. The others join one at a time, and none joins twice.
- A ledger's dates are in order, and a joining is dated from 1900 to what's today somewhere in the world.
- A score's cost and its recorded prices and refunds never change, and a score that has a latecomer is never deleted.
- Only a company's own manager opens, renews or withdraws its request. An open one is saved at the price of that moment, and says truly who asked and when.
- Only an archivist declines a request, which adds a reason to an open one and changes nothing else in it. An archivist only removes one if its company is the score's newest, or the score has gone.
- A company with an open request only joins in the place and at the price that were agreed. So once another has joined, it has to be quoted again. This doesn't bind an archivist once the request has been withdrawn or declined, even by them.
- A company with an open request never joins with a date before the day that it asked, 12 hours behind UTC.
- Each latecomer is given the next number in the order of recording, and keeps it. That the desk sorts by it is only tested.
- Only an archivist changes companies, managers, scores, receipts or payouts.
- A payout is only marked for a company that holds the score and a payer that joined after it, and is never marked over another.
- No refund is paid out or set off while its latecomer owes anything for that score, so no receipt is voided from under one. That the archive's cash never falls below zero follows from this and the first rule, and is itself only tested.
- A latecomer is billed its price as it joins, with no receipts, and nobody else is billed. A bill's price never changes.
- A receipt is never edited or deleted, and is voided once at most. It's dated from its joining to what's today somewhere in the world.
- A setting off's payout and receipt begin and end together. The receipt is for the refund's own company and amount.
- No place or manager is left without its company, or request without its score.

A new release also tests the rows that it starts with, for the refunds' payers and dates, the order of dates, a company that's in a ledger twice, payouts whose price hasn't come, and missing companies or scores.

**Proved of every ledger that any code can make:** the net costs add up to the score's cost, and none is below its fair part, rounded down to the cent. A saved ledger is tested for that as it's read. A price is the newcomer's exact part, plus under a cent for each earlier company, and dividing it never panics.

**Proved of requesting, confirming and recording a joining:**
- A request or a confirmation goes through just when it's from the company's manager, at the current price. A request needs there to be no open one, and a confirmation needs one.
- An archivist's preview gives the true price of any company that may join. Recording it goes through just when what was previewed hasn't changed, any open request has agreed to that quote, and the date is allowed.
- Each saves the price that the page sent. That the page sends the price that it drew, and that a manager is shown the current one, are only tested.

**Proved of recording a receipt:** it goes through just when the balance that the page sent is the current one, the amount is from a cent to what's owed, and the date is allowed. What's owed then falls by that amount. A setting off, too, only goes through if the page sent what's owed. Reading the typed amount is only tested.

**Proved of the ledger that a score's page is sent:** it has a line for each place, whose price, refunds and net cost are the saved ones, whatever has been received. An archivist and the company's own manager are sent its price as billed, less its receipts that aren't void, or $0.00 if it has no bill. Another holder is sent $0.00 or no amount, and never $0.00 for a latecomer that still owes. That Receipts and the company's screen say the same, and adding up "Still to come in", are only tested.

**Proved about who sees what:** someone who isn't an archivist learns nothing from their header, the catalog, a score's page, their requests or a statement, beyond what src/visible.stet lists. Nor do they when a request, a confirmation or a withdrawal is refused. So they're never told another company's requests, payouts or receipts, how much it owes, who holds a score that they don't, or the name of a company that shares none with them. They do learn whether each of their own refunds is waiting, and so whether its latecomer has paid in full. And their own price gives away the holders' total weight, and so each newcomer's. A manager who knows a company's weight can often guess from that what it holds. This proof covers the exports that are in src/privacy.stet. It says nothing of timing, mail or the account screens.

**Tested of every route,** including any that's added later: src/privacy.tests fails unless it takes `Staff`, is called in src/privacy.stet, or is on a short list of routes that have nothing to do with the archive. And src/access.tests plays scenes with and without a secret, such as why a request was declined, and fails if any reply to an outsider differs. These can't see:
- Whether a call in src/privacy.stet is part of a sound proof. The test only finds the export's name there, outside a comment.
- That a listed route has begun to read the archive, unless a scene's outsider gets a secret from it. The list has joining, signing in and out, passwords, the page's files, the health check, and the signal that something has changed.
- A secret that src/visible.stet wrongly allows, or that a mutation copies into a row which others may read, unless a scene has that secret.
- A secret that no scene has, or that takes arguments which the scenes don't try, if its export gets past the first test.
- What leaks by mail or by timing.

**Proved about mail:** a notice is sent only to the address of an archivist, or of a manager of the company that it's filed under, who has accepted any invitation and isn't disabled. Looking up their account as it then stands, that it's filed under the right company, what it says, and that it's sent at all are only tested.

**Checked at run time:** the ranges of weights and amounts, the lengths of texts, that no company takes another's name, that a place's refunds add up to its total and aren't more than its price, and that its receipts which aren't void add up to no more than its price. Two of the proofs above also rest on a check that panics if saved rows disagree: that a newcomer has no payouts yet, and that a setting off has both its halves as it's voided.

**Only tested:** that the archivists' exports refuse everyone else, that people do see all that they may, that the other mutations go through, and every figure on the page. So are the page's refusing a date after the archivist's own today, and its asking for a tick at the current price before it records a company that has no open request. src/routes.tests compares the server and its mail with a plain model, over generated steps, and src/cash.tests does that for receipts, payouts, setting off and what each reader's ledger says is owed. The tests also cover people acting at once, old screens, lost replies and crashes.

## Reading the code
- src/ledger.stet and share/shares.stet have the arithmetic.
- src/state.stet has the tables, and src/rows.stet their rows. The rules are in src/rules.stet, src/ledger_rules.stet, src/request_rules.stet and src/receipt_rules.stet.
- The tables are private to that module, so queries read through src/access.stet and mutations write through src/changes.stet. They don't use `Private` rows, which would leave a request's key readable, and the key is the secret.
- Four files only serve the proofs. src/terms.stet says what a fair request, joining or receipt is, src/visible.stet what a member may know, and src/privacy.stet and src/privacy_steps.stet prove that they learn no more.
- The other files in src/ export what the screens in site/src/ call.

The page uses Stet's look, data tables, dialogs, tabs, toasts, tooltips and icons. It leaves out the combobox, since a plain select suits a few dozen companies. Stet has no part for charts, so the bars are drawn by hand.

## Putting it online
Stet's pages are experimental, and `stet doc KNOWN.pages` lists their known bugs.

For a hosting service, run `stet release --verify --target x86_64-linux-gnu` and then `stet deploy docker`, which adds a Dockerfile and out/backup. Ship everything in out/, and give it these settings. `stet doc DEPLOY BACKUPS` has the rest.
- HOST=0.0.0.0 serves other machines, and PORT is 8080 by default. HOSTS lists the names that people call it by, separated by commas, such as notes.example.com or a router's nas.lan or nas.fritz.box. The server refuses any other, apart from an address or a local name such as localhost.
- STET_BEHIND_PROXY=https says that a proxy in front of it handles TLS. With no proxy, as on a local network, set it to `none`. Passwords and cookies then travel unencrypted.
- DATA is the folder that it saves in, which has to be on a disk that lasts. After the first start, set DATA_THERE=1, so that it won't start empty if that disk is missing. Back it up with `out/backup --from FOLDER --to NEW_FOLDER`, and never with cp.
- ADMIN_EMAIL and ADMIN_PASSWORD add an admin. Use an address that's yours, since its mail can reset the password. If no admin can sign in, a new address adds another.
- SMTP is the mail relay's HOST:PORT, and SMTP_LOGIN is user:password@HOST if it needs a login. MAIL_FROM is the sender's address, and SITE_URL is where a mail's links lead.
