// A company's books: the scores that it holds, its receipts, and each refund that it has earned.
import fields
import time
import server/backend { User }
import ../share/money { Cents }
import ../share/refund_status { RefundStatus }
import ./ledger { Place }
import ./rows { Bill, ReceiptKey, RefundKey }
import ./state { State, Viewer }

pub data Holding {
  key score_id: Text,
  title: Text,
  joined: time.Date,
  price: Cents,
  refunded: Cents,
  net_cost: Cents,
  owed: Cents,
}

pub Holding is fields.Fields

// A company gets one refund for a score from each company that joins after it.
pub data RefundId { company_id: Text, score_id: Text, payer_id: Text }

pub RefundId is fields.Fields

pub fn RefundId.key(self) -> RefundKey { (@company_id, @score_id, @payer_id) }

pub data RefundLine {
  key id: RefundId,
  date: time.Date,
  company: Text,
  title: Text,
  payer: Text,
  amount: Cents,
  status: RefundStatus,
}

pub RefundLine is fields.Fields

// `position` counts a place's receipts from 0, in the order that they were recorded.
pub data ReceiptId { company_id: Text, score_id: Text, position: Size }

pub ReceiptId is fields.Fields

pub fn ReceiptId.key(self) -> ReceiptKey { (@company_id, @score_id, @position) }

pub data ReceiptLine {
  key id: ReceiptId,
  date: time.Date,
  title: Text,
  reference: Text,
  amount: Cents,
  is_set_off: Bool,
  void_reason: Text?,
}

pub ReceiptLine is fields.Fields

// The newest refund comes first, and so does the newest receipt.
pub data Statement {
  company_id: Text,
  company: Text,
  holdings: List<Holding> = [],
  refunds: List<RefundLine> = [],
  receipts: List<ReceiptLine> = [],
}

pub fn Statement.new(db: State, viewer: Viewer, company_id: Str) -> Statement {
  company = db.company(viewer, company_id).name
  var statement = without_payouts(company_id, company, held_scores(db, viewer, company_id))
  statement.refunds = statement.refunds.map(refund => refund.with_payout(db, viewer))
  statement
}

pub fn Statement.owed(self) -> Cents { @holdings.sum(holding => holding.owed) }

pub fn Statement.total_of(self, status: RefundStatus) -> Cents {
  @refunds.sum(refund => if refund.status == status { refund.amount } else { 0 })
}

fn RefundLine.with_payout(self, db: State, viewer: Viewer) -> RefundLine {
  payout = db.payout(viewer, @id.key()) else return self
  status: RefundStatus = match payout.receipt {
    none => :paid_out(payout.marked_at)
    some(key) => {
      receipt = db.receipt(viewer, key) else panic("a setting off has its receipt")
      :set_off(payout.marked_at, receipt.date)
    }
  }

  RefundLine { ..self, status }
}

// All that a statement needs to know about one score.
pub data HeldScore {
  id: Text,
  title: Text,
  place: Place,
  holder_names: List<(Text, Text)>,
  bill: Bill?,
  awaited_payers: List<Text>,
}

pub fn HeldScore.new(db: State, viewer: Viewer, company_id: Str, id: Str) -> HeldScore {
  HeldScore {
    id,
    title: db.listing(viewer, id).details.title,
    place: db.place(viewer, company_id, id) else panic("the company holds it"),
    holder_names: db.holder_names(viewer, id),
    bill: db.bill(viewer, (company_id, id)),
    awaited_payers: db.awaited_payers(viewer, company_id, id),
  }
}

pub fn held_scores(db: State, viewer: Viewer, company_id: Str) -> List<HeldScore> {
  claim succeeds

  db.held_score_ids(viewer, company_id).map(id => HeldScore(db, viewer, company_id, id))
}

fn without_payouts(company_id: Str, company: Str, held: [HeldScore]) -> Statement {
  var statement = Statement { company_id, company }
  for score in held {
    HeldScore { id: score_id, title, place, holder_names, bill, awaited_payers } = score
    statement.holdings.push(Holding {
      score_id,
      title,
      joined: place.joined,
      price: place.price,
      refunded: place.refunded,
      net_cost: place.net_cost(),
      owed: bill?.owed() else 0,
    })

    statement.receipts.append(receipt_lines(company_id, score_id, title, bill))

    // A small company's payment can be too little to give everyone a cent.
    (names, awaited) = (Map.of(holder_names, pair => pair), Set.of(awaited_payers))
    for refund in place.refunds.filter(it => it.amount > 0) {
      statement.refunds.push(RefundLine {
        id: RefundId { company_id, score_id, payer_id: refund.payer_id },
        date: refund.date,
        company,
        title,
        payer: names[refund.payer_id],
        amount: refund.amount,
        status: if awaited.has(refund.payer_id) { :waiting } else { :ready },
      })
    }
  }

  statement.refunds.sort_by(refund => refund.date)
  statement.refunds.reverse()
  statement.receipts.sort_by(receipt => receipt.date)
  statement.receipts.reverse()
  statement
}

fn receipt_lines(company_id: Str, score_id: Str, title: Str, saved: Bill?) -> List<ReceiptLine> {
  bill = saved else return []
  var lines = List<ReceiptLine>()
  for position, receipt in bill.receipts {
    lines.push(ReceiptLine {
      id: ReceiptId { company_id, score_id, position },
      date: receipt.date,
      title,
      reference: receipt.reference,
      amount: receipt.amount,
      is_set_off: receipt.set_off is not none,
      void_reason: receipt.voiding?.reason,
    })
  }

  lines
}

export query of_company(user: User, db: State, company_id: Text) -> Statement {
  Statement(db, db.viewer(user), company_id)
}

// Gives none to someone who manages no company.
export query own(user: User, db: State) -> Statement? {
  viewer = db.viewer(user)
  Statement(db, viewer, try viewer.company_id)
}
