// How an archivist records a latecomer, after seeing what that would do to every company.
import calls { Seen }
import fields
import time
import server/backend { Staff, Tx }
import ../share/money { Cents }
import ./ledger { Ledger, Quote }
import ./notices
import ./requests
import ./requests { Offer, ShownRequest }
import ./rows { PlaceKey }
import ./state { State, Viewer }

// All that the archivist's decision depends on. `request` is none for a company that has no open
// request, as when it has agreed by letter.
pub data Joining { offer: Offer, request: ShownRequest? }

// What one earlier company would get back.
pub data Repayment {
  key company_id: Text,
  name: Text,
  weight: Int,
  net_before: Cents,
  refund: Cents,
  net_after: Cents,
}

pub Repayment is fields.Fields

// `joining` is none if the company already holds the score.
pub data Preview {
  title: Text,
  company: Text,
  already_owed: Cents,
  joining: Joining?,
  repayments: List<Repayment> = [],
}

fn current_joining(db: State, viewer: Viewer, key: PlaceKey) -> Joining? {
  (company_id, score_id) = key
  offer = try requests.find_offer(db, viewer, company_id, score_id)
  request = requests.find(db, viewer, company_id, score_id)
  Joining { offer, request: if request?.stage is some(:declined(_)) { none } else { request } }
}

export query preview(archivist: Staff, db: State, company_id: Text, score_id: Text) -> Preview {
  // A company that may join is shown at its true price, in the form that `record` expects back.
  claim if db.may_join((company_id, score_id)) {
    succeeds
      and result.joining is some(joining)
      and joining == current_joining(db, Viewer(archivist), (company_id, score_id))
      and joining.offer.key() == (company_id, score_id)
      and db.offers((company_id, score_id), joining.offer.quote)
  }

  viewer = Viewer(archivist)
  var shown = Preview {
    title: db.listing(viewer, score_id).details.title,
    company: db.company(viewer, company_id).name,
    already_owed: db.owed_in_all(archivist, company_id),
    joining: current_joining(db, viewer, (company_id, score_id)),
  }

  if shown.joining?.offer.quote is some(quote) and db.ledger(viewer, score_id) is some(ledger) {
    shown.repayments = repayments(db, archivist, ledger, quote)
  }

  shown
}

fn repayments(db: State, archivist: Staff, ledger: Ledger, quote: Quote) -> List<Repayment> {
  var lines = List<Repayment>()
  for i, refund in ledger.refunds_from(quote.weight) {
    place = ledger.places[i]
    lines.push(Repayment {
      company_id: place.company_id,
      name: db.company_name(archivist, place.company_id),
      weight: place.weight,
      net_before: place.net_cost(),
      refund,
      net_after: place.net_cost() - refund,
    })
  }

  lines
}

export mutation record(
  archivist: Staff,
  edit db: State,
  edit tx: Tx,
  seen: Seen<Joining>,
  date: time.Date,
) {
  spec key = seen.value.offer.key()
  spec quote = seen.value.offer.quote
  claim succeeds
    == old (current_joining(db, Viewer(archivist), key) == seen.value
      and db.has_no_other_agreement(key, quote)
      and db.may_join_on(key, date, tx.now))

  // The company pays the price that was on the screen, and its request is over.
  claim if succeeds {
    db.has_just_joined(key, quote, date) and db.saved_request(key) is none
  }

  offer = seen.value.offer
  if current_joining(db, Viewer(archivist), offer.key()) is some(joining) {
    seen.check_unchanged(joining, message: "This has changed since you saw it, so check it again.")
  }

  db.add_place(tx, offer.key(), date)
  notices.of_joining(db, edit tx, archivist, offer.score_id)
}
