// What the server saves. The tables are private to this module, so other code reads them only
// through access.stet, and writes them only through changes.stet. Every change then has to pass
// the rules in rules.stet. `Private` rows wouldn't do, since a request's key is itself a secret.
part access
part changes
part company_rules
part ledger_rules
part payout_rules
part people_rules
part receipt_rules
part request_rules
part rules
part terms
part visible

import calls
import time
import server/backend { Staff, User }
import server/members
import server/saved_state
import server/store
import ../share/money { Amount, Cents, Cost, dollars }
import ../share/shares { Weight }
import ./dates
import ./ledger { Ledger, Place, Quote, Refund }
import ./roles { Role }
import ./rows {
  Bill, Company, CompanyIndexes, ManagerIndexes, Note, payers_place, Payout, PayoutIndexes,
  PlaceKey, Progress, Receipt, ReceiptKey, receipts_place, RefundKey, Request, RequestIndexes,
  Score, ScoreDetails, Sender, SenderIndexes, ShortText, Voiding,
}

pub type UserName = rows.Name

pub type State {
  // By user id. Show these to others, and not email addresses.
  pub names: store.Table<Text, UserName> = store.Table(),

  // Each open invitation's sender, by the invitee's user id. An invitation has none if it was saved
  // before this table was added.
  senders: store.Table<Text, Sender, store.InMemory, SenderIndexes> = store.Table(),
  companies: store.Table<Text, Company, store.InMemory, CompanyIndexes> = store.Table(),  // by id

  // Each manager's company, by their user id.
  managers: store.Table<Text, Text, store.InMemory, ManagerIndexes> = store.Table(),
  scores: store.Table<Text, Score> = store.Table(),  // by id
  requests: store.Table<PlaceKey, Request, store.InMemory, RequestIndexes> = store.Table(),
  payouts: store.Table<RefundKey, Payout, store.InMemory, PayoutIndexes> = store.Table(),

  // When a refund was last marked as paid, of the markings that have been undone. The money may
  // have gone all the same, so these are kept for good.
  undone_markings: store.Table<RefundKey, Moment> = store.Table(),

  // The order in which latecomers were recorded, from 1. A joining has no number if it was saved
  // before this table was added.
  joining_numbers: store.Table<PlaceKey, Int> = store.Table(),

  // A place that has no bill owes nothing. It's a score's first, or else it was saved before this
  // table was added, and counts as received in full.
  bills: store.Table<PlaceKey, Bill> = store.Table(),
}

pub State is store.Tables

pub const database = saved_state.Database<State>.new()

// Users sign in with an email address that they've shown is theirs. Their session is in a cookie.
pub const store_options: saved_state.Options = saved_state.Options {
  members: members.Options {
    token_transport: :cookie,
    names: :confirmed_emails,
    top_role: Role.admin.rank(),  // so that an admin who leaves can be removed by another
  },
}

fn State.score(self, id: Str) -> Score {
  @scores.get(id) else fail calls.not_found("That score isn't in the catalog.")
}

// The company's price for the next place. It's none if the company already holds the score.
fn State.current_quote(self, company_id: Str, score_id: Str) -> Quote? {
  claim (result is not none) == @may_join((company_id, score_id))
  claim if result is some(quote) { @offers((company_id, score_id), quote) }

  (weight, ledger) = ((try @companies.get(company_id)).weight, (try @scores.get(score_id)).ledger)
  if ledger.has(company_id) { none } else { ledger.quote_for(weight) }
}

fn State.find_place(self, key: PlaceKey) -> Place? {
  (company_id, score_id) = key
  try @scores.read(score_id, score => copy score.ledger.place_of(company_id))
}

fn State.is_paid_in_full(self, key: PlaceKey) -> Bool {
  claim result == (@still_owed(key) == 0)

  bill = @bills.get(key) else return true
  bill.owed() == 0
}

// The latest date among a place's receipts that aren't void, or its joining's if it has none.
fn State.last_paid_on(self, key: PlaceKey) -> time.Date {
  claim has_nothing_after(self, key, result)

  var latest = @find_place(key)?.joined else panic("a refund's latecomer has a place")
  bill = @bills.get(key) else return latest
  for receipt in bill.receipts {
    if receipt.voiding is none { latest = max(latest, receipt.date) }
  }

  latest
}

fn State.find_receipt(self, key: ReceiptKey) -> Receipt? {
  (_, _, position) = key
  copy (try @bills.get(receipts_place(key))).receipts.get(position)
}

fn State.refund_amount(self, key: RefundKey) -> Amount? {
  (company_id, score_id, payer_id) = key
  place = try @find_place((company_id, score_id))
  place.refunds.first_where(refund => refund.payer_id == payer_id)?.amount
}

fn State.has_refund(self, company_id: Str, score_id: Str, payer_id: Str) -> Bool {
  // A company has earned a refund from just those that joined after it. The rules and the code both
  // call this, so only these claims would notice a mistake in it.
  claim if result { @scores.row(score_id) is not none }
  claim if @scores.row(score_id) is some(saved) and has_refund_from_each_latecomer(saved.ledger) {
    result == any i, earner in saved.ledger.places {
      earner.company_id == company_id
        and any j, payer in saved.ledger.places { j > i and payer.company_id == payer_id }
    }
  }

  score = @scores.get(score_id) else return false
  score.ledger.places.any(place => {
    place.company_id == company_id and place.refunds.any(refund => refund.payer_id == payer_id)
  })
}
