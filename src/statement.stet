// A company's books: the scores that it holds, and each refund that it has earned.
import fields
import time
import server/backend { User }
import ../share/money { Cents }
import ./rows { RefundKey }
import ./state { State, Viewer }

pub data Holding {
  key score_id: Text,
  title: Text,
  joined: time.Date,
  paid: Cents,
  refunded: Cents,
  net_cost: Cents,
}

pub Holding is fields.Fields

// A company gets one refund for a score from each company that joins after it.
pub data RefundId { company_id: Text, score_id: Text, payer_id: Text }

pub RefundId is fields.Fields

pub fn RefundId.key(self) -> RefundKey { (@company_id, @score_id, @payer_id) }

// `paid_out` is none while the refund is still owed to the company.
pub data RefundLine {
  key id: RefundId,
  date: time.Date,
  company: Text,
  title: Text,
  payer: Text,
  amount: Cents,
  paid_out: Moment?,
}

pub RefundLine is fields.Fields

// The newest refund comes first.
pub data Statement {
  company_id: Text,
  company: Text,
  holdings: List<Holding> = [],
  refunds: List<RefundLine> = [],
}

pub fn Statement.new(db: State, viewer: Viewer, company_id: Str) -> Statement {
  var statement = Statement { company_id, company: db.company(viewer, company_id).name }
  for score_id, place in db.places_of(viewer, company_id) {
    title = db.listing(viewer, score_id).details.title
    statement.holdings.push(Holding {
      score_id,
      title,
      joined: place.joined,
      paid: place.paid,
      refunded: place.refunded,
      net_cost: place.net_cost(),
    })

    names = db.holder_names(viewer, score_id)

    // A small company's payment can be too little to give everyone a cent.
    for refund in place.refunds.filter(it => it.amount > 0) {
      id = RefundId { company_id, score_id, payer_id: refund.payer_id }
      statement.refunds.push(RefundLine {
        id,
        date: refund.date,
        company: statement.company,
        title,
        payer: names[refund.payer_id],
        amount: refund.amount,
        paid_out: db.payout(viewer, id.key())?.marked_at,
      })
    }
  }

  statement.refunds.sort_by(refund => refund.date)
  statement.refunds.reverse()
  statement
}

export query of_company(user: User, db: State, company_id: Text) -> Statement {
  Statement(db, db.viewer(user), company_id)
}

// Gives none to someone who manages no company.
export query own(user: User, db: State) -> Statement? {
  viewer = db.viewer(user)
  Statement(db, viewer, try viewer.company_id)
}
