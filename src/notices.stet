// Who is told about each change, and in what words. Months can pass between two joinings, so nobody
// would see one without a mail. Each is queued in the change that it's about.
import server/backend { Staff, Tx, User }
import ../share/money { dollars }
import ./notice_mail { Message }
import ./requests
import ./requests { Offer, RequestId, ShownRequest }
import ./roles { Role }
import ./rows { Bill, PlaceKey, Progress, ReceiptKey, receipts_place }
import ./state { State, Viewer }

// Tells the archivists that a request can be accepted.
pub fn of_request(db: State, edit tx: Tx, manager: User, offer: Offer) {
  request = requests.find(db, db.viewer(manager), offer.company_id, offer.score_id) else return
  of_ready_request(edit tx, request)
}

fn of_ready_request(edit tx: Tx, request: ShownRequest) {
  price = dollars(request.agreed.price)
  message = Message {
    company_id: request.id.company_id,
    score_id: request.id.score_id,
    subject: "A request is ready to accept",
    text: "{request.company} has requested a place in {request.title} at {price}.",
    only_while: progress(request),
  }

  archivists = tx.members.list().items.filter(member => member.role >= Role.archivist.rank())
  for archivist in archivists { notice_mail.queue(edit tx, archivist.id, message) }
}

pub fn of_refusal(db: State, edit tx: Tx, archivist: Staff, id: RequestId, reason: Str) {
  title = db.listing(Viewer(archivist), id.score_id).details.title
  tell_managers(db, edit tx, archivist, Message {
    company_id: id.company_id,
    score_id: id.score_id,
    subject: "Your request was declined",
    text: "Your request for a place in {title} was declined.\n\n{reason}",
  })
}

// Call this while the score and its requests are still there.
pub fn of_deletion(db: State, edit tx: Tx, archivist: Staff, score_id: Str) {
  viewer = Viewer(archivist)
  for company_id in requester_ids(db, viewer, score_id) {
    request = requests.find(db, viewer, company_id, score_id) else continue
    if request.stage is :declined(_) { continue }
    of_refusal(db, edit tx, archivist, request.id, "The score has been taken out of the catalog.")
  }
}

// Tells the newcomer its price, the earlier companies their refunds, and the rest their new quotes.
pub fn of_joining(db: State, edit tx: Tx, archivist: Staff, score_id: Str) {
  viewer = Viewer(archivist)
  title = db.listing(viewer, score_id).details.title
  ledger = db.ledger(viewer, score_id) else return
  for place in ledger.places {
    (subject, text): (Text, Text) = match place.refunds.last() {
      none => ("Your company has joined", "You have joined {title} at {dollars(place.price)}.")
      some(refund) if refund.amount == 0 => continue
      some(refund) => {
        payer = db.company_name(archivist, refund.payer_id)
        (
          "You have a refund",
          "{payer} has joined {title}, and you get back {dollars(refund.amount)}.",
        )
      }
    }

    message = Message { company_id: place.company_id, score_id, subject, text }
    tell_managers(db, edit tx, archivist, message)
  }

  for company_id in requester_ids(db, viewer, score_id) {
    of_new_quote(db, edit tx, archivist, company_id, score_id)
  }
}

// The companies that have a request for the score, whether or not it's open.
fn requester_ids(db: State, viewer: Viewer, score_id: Str) -> List<Text> {
  keys = db.request_keys(viewer).filter(((_, wanted_id)) => wanted_id == score_id)
  keys.map(((company_id, _)) => company_id)
}

pub fn of_new_weight(db: State, edit tx: Tx, archivist: Staff, company_id: Str) {
  for (requester_id, score_id) in db.request_keys(Viewer(archivist)) {
    if requester_id == company_id { of_new_quote(db, edit tx, archivist, company_id, score_id) }
  }
}

fn of_new_quote(db: State, edit tx: Tx, archivist: Staff, company_id: Str, score_id: Str) {
  request = requests.find(db, Viewer(archivist), company_id, score_id) else return
  (title, price) = (request.title, dollars(request.offer.quote.price))
  (subject, text): (Text, Text) = match request.stage {
    :declined(_) => return
    :requoted => (
      "Please confirm your new price",
      "Your price for {title} is now {price}. Your request waits until you confirm it.",
    )

    // The company's weight has been put back.
    :ready => (
      "Your price is as you agreed",
      "Your price for {title} is back at {price}, so your request can be accepted as it stands.",
    )
  }

  message = Message { company_id, score_id, subject, text, only_while: progress(request) }
  tell_managers(db, edit tx, archivist, message)
  if request.stage is :ready { of_ready_request(edit tx, request) }
}

// Tells a company of its newest receipt for this score.
pub fn of_receipt(db: State, edit tx: Tx, archivist: Staff, key: PlaceKey) {
  bill = db.bill(Viewer(archivist), key) else panic("it has a receipt")
  tell_of_receipt(db, edit tx, archivist, key, bill, bill.receipts.size - 1)
}

pub fn of_voiding(db: State, edit tx: Tx, archivist: Staff, key: ReceiptKey) {
  (_, _, position) = key
  place = receipts_place(key)
  bill = db.bill(Viewer(archivist), place) else panic("it has a receipt")
  tell_of_receipt(db, edit tx, archivist, place, bill, position)
}

// This mail is sent however late it is, so it says what was owed just after its news.
fn tell_of_receipt(
  db: State,
  edit tx: Tx,
  archivist: Staff,
  key: PlaceKey,
  bill: Bill,
  position: Int,
) {
  (company_id, score_id) = key
  receipt = bill.receipts[position]
  title = db.listing(Viewer(archivist), score_id).details.title
  payment = "{dollars(receipt.amount)} for {title} on {receipt.date}"
  balance = "After that, you owe {dollars(bill.owed())} for it."
  (subject, text): (Text, Text) = match receipt.voiding {
    none if receipt.set_off is not none =>
      ("A refund has been set off", "A refund of yours was set off, and paid {payment}. {balance}")
    none => ("Your payment has been received", "We received {payment}. {balance}")
    some(voiding) => (
      "A receipt has been voided",
      "The receipt of {payment} is void. {balance}\n\n{voiding.reason}",
    )
  }

  message = Message { company_id, score_id, subject, text }
  tell_managers(db, edit tx, archivist, message)
}

fn progress(request: ShownRequest) -> Progress {
  Progress { price: request.offer.quote.price, is_ready: request.stage is :ready }
}

fn tell_managers(db: State, edit tx: Tx, archivist: Staff, message: Message) {
  for id in db.manager_ids(archivist, message.company_id) {
    notice_mail.queue(edit tx, id, message)
  }
}
