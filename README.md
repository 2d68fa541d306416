# Latecomers Repay the Score

This web app lets dance companies share the cost of writing down a ballet. The first company pays for the notation. Each latecomer then pays its fair part, by a weight for its size, and that price is refunded to the companies before it.

An archivist enters the scores and companies, accepts requests to join, and records the money as it comes and goes. A company's manager sees its refunds and what it owes, and requests a place at the current price. The app keeps the books, and moves no money. NOTES.md has its rules.

## Starting it
You need Stet, and Node 22.15 or later. Run this in the project's folder:

    ADMIN_EMAIL=you@example.com ADMIN_PASSWORD=choose-a-password stet run --watch

Open http://127.0.0.1:8081 and sign in with that address and password. You are the admin, and an archivist too. Mail is printed in the terminal.

## An example
Begin with an empty archive, and leave every date at today.

1. Under **Companies**, press **Add a company**, and add Alder with the weight 30. Add Birch with 10 and Cedar with 20 in the same way.
2. Under **Scores**, press **Enter a score**. Give it the title Giselle, the first company Alder and the cost 60,000, and press **Add score**.
3. Press **Record a latecomer**, choose Birch, and press **Work out its price**. Tick that it has agreed, and press **Record at $15,000.00**.
4. Do the same for Cedar, at $20,000.00. Giselle's ledger then has these amounts:

   | Company | Price | Still owed | Refunds | Net cost |
   |-|-|-|-|-|
   | Alder | $60,000.00 | $0.00 | $30,000.00 | $30,000.00 |
   | Birch | $15,000.00 | $15,000.00 | $5,000.00 | $10,000.00 |
   | Cedar | $20,000.00 | $20,000.00 | $0.00 | $20,000.00 |

5. Birch's check arrives. Under **Receipts**, open Birch and press **Record receipt**, for the whole $15,000.00.
6. **Payouts** now offers Alder its $15,000.00 from Birch. The refunds from Cedar wait until Cedar has paid in full. Once you have sent the money, press **Mark as paid** and then **Yes, it's sent**.

The **Desk** now has $20,000.00 still to come in, and nothing held or ready to pay out.

To let a company request its own places, open it and press **Add a manager**. Anyone can create an account and read the catalog, unless you allow only invitations in share/joining.stet.

## Limits
- A latecomer's joining can't be corrected, and one that never pays can't be written off.
- A company's ready refunds are marked all at once, and that is refused if there are more than about 14,000.
- The desk's "Held" ignores money that was sent and then undone. The app counts it as still held, and warns you wherever it offers that refund again.
- Two scores may share a title, and most screens then don't tell them apart. Two accounts' addresses may look alike, as when one has a Cyrillic "о".
- A notice that the mail relay refuses for good isn't tried again, and only the server's log says so.
- There are two known faults. Sorting receipts by "Status" mixes "Received" with "Refund set off". The list for choosing a company puts a name that begins with a small or accented letter after Z.

## What's proved, and what's only tested
The proofs are about the server's books, and not about what the page draws or money that has really moved. They cover calls that don't panic, and take Stet's store and sign-in at their word. These are the main ones.

**These are proved of every change,** including any kind that's added later:
- A joining's refunds add up to the newcomer's price, and no earlier company's net cost rises. The net costs add up to the score's cost, and each earlier company's is its part by weight, rounded down to the cent.
- Companies join one at a time, once each, and in the order of their dates. A recorded cost, price or refund never changes.
- Only a company's own manager can put in a request for it. While that's open, the company joins only in the place and at the price that were agreed, and not as of a day that was already over everywhere when it asked.
- Only an archivist changes companies, managers, scores, receipts or payouts.
- A latecomer is billed its price. A receipt is never edited or deleted, and is voided once at most.
- A refund is only paid out if it was earned, and not while its latecomer owes anything for that score. It isn't paid out again unless the payout is first undone, and undoing a marking saves when it was marked.
- Setting a refund off gives its own company a receipt, and undoing either undoes both. A new one isn't dated before any of its latecomer's receipts for that score that aren't void.

**These are proved of particular calls:**
- A request, a confirmation, a joining or a receipt goes through just when the page sent the current price or balance, and the other conditions in its claim are met.
- A score's page is sent each place's saved price, refunds and net cost. An archivist and the place's own manager are sent what it still owes.
- Each refund that an archivist is offered comes with the date of its last undone marking, if it has one.
- The archive's queries and refusals tell a member who isn't an archivist only what src/visible.stet lists. That leaves out other companies' requests, receipts and payouts, how much they owe, and who holds a score that the member's company doesn't. A company does learn whether its own refunds' latecomers have paid in full, and its price gives away the holders' total weight, from which it can often guess who they are. This proof covers the calls in src/privacy.stet, and says nothing of timing, mail or the account screens.
- A notice goes only to an archivist, or to a manager of the company that it's filed under.

**These are checked as the server runs, and aren't proved:** the ranges of weights and amounts, that a place's receipts stay within its price, that no company takes another's name, and that no invitation outlasts its sender's role or account. The proofs about payouts also rest on two such checks, that a newcomer has no payouts yet and that a setting off still has both halves as it's voided.

**These are only tested:**
- The amounts on the desk, on Receipts and Payouts, in a company's books and in its statement, and the refunds that are shown before a joining.
- Reading a typed amount, looking up the amount of a refund that's set off, and the words of each refusal.
- That the archivists' own calls refuse everyone else, and that people see all that they may.
- Whether a notice is sent at all, what it says, which company it's filed under, and that its reader's account is looked up afresh.
- All that the page does, including that it sends the price that it showed, and that it fits windows from 320 to 1,920 px.

The tests compare the server with plain models over generated steps, and look for leaks in its routes. They also cover people acting at once, old screens, lost replies, crashes, older data and the example above.

## Putting it online
Stet's web pages are experimental. For a hosting service, run `stet release --verify --target x86_64-linux-gnu` and then `stet deploy docker`, which adds a Dockerfile and out/backup. Ship everything in out/, and give it these settings:
- HOST=0.0.0.0 serves other machines, and PORT is 8080 by default. HOSTS lists the names that people call the server by, separated by commas. It refuses any other, apart from an address or a local name such as localhost.
- STET_BEHIND_PROXY=https says that a proxy in front of it handles TLS. With no proxy, set it to `none`. Passwords and cookies then travel unencrypted.
- DATA is the folder that it saves in, on a disk that lasts. After the first start, set DATA_THERE=1, so that it won't start empty if that disk is missing. Back it up with `out/backup --from FOLDER --to NEW_FOLDER`, and never with cp.
- ADMIN_EMAIL and ADMIN_PASSWORD add an admin. Use an address that's yours, since its mail can reset the password. If no admin can sign in, a new address adds another.
- SMTP is the mail relay's HOST:PORT, and SMTP_LOGIN is user:password@HOST if it needs a login. MAIL_FROM is the sender's address, and SITE_URL is where a mail's links lead.

## Upgrading
Back up first, since an older release refuses data that has a kind of record that it doesn't know. A new release opens older data as it is, which means the following:
- A joining from before the app kept receipts counts as received in full, and takes no receipt. If it hasn't really been paid, keep track of that by hand.
- A payout that was undone before the app remembered those has no warning.
- An invitation from before the app kept senders stays, whoever is disabled or demoted. People names no sender for it, so delete it or send it again.
- A saved joining or setting off keeps its date, even if that would now be refused.

## Reading the code
    stet prove             # proves the claims
    stet test --scripts    # runs the tests, and opens the built page in Chromium
    stet accept            # records the saved types, after they change

- share/money.stet explains the words for money. The arithmetic is in src/ledger.stet and share/shares.stet.
- src/state.stet has the tables, and src/rows.stet has their keys and rows. Queries read them through src/access.stet, and mutations write them through src/changes.stet, which has each action's limits.
- src/rules.stet lists the rules that every change has to pass, and each subject's are in a file of their own.
- src/terms.stet, src/visible.stet, src/privacy.stet and src/privacy_steps.stet only serve the proofs.
- Most other files in src/ export what the screens in site/src/ call.

The page uses Stet's look, data tables, dialogs, tabs, toasts, tooltips and icons. It leaves out the combobox, since a plain select suits a few dozen companies. Stet has no part for charts, so the bars are drawn by hand.
