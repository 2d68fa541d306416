// A company's books as a spreadsheet, for its accountant.
import browser
import csv
import locale
import time
import ../../share/money { Cents }
import ../../share/refund_status { RefundStatus }
import ../../src/statement { Statement }
import ./receipt_status

// A place, a refund or a receipt, which each fill some of the columns.
data Line {
  date: time.Date,
  title: Text,
  latecomer: Text = "",
  price: Cents? = none,
  refund: Cents? = none,
  payout_date: time.Date? = none,
  status: Text = "",
  reference: Text = "",
  received: Cents? = none,
  owed: Cents? = none,
  voided: Cents? = none,
}

const headings: List<Text> = [
  "Date", "Score", "Latecomer", "Price (USD)", "Refund (USD)", "Paid out", "Status", "Reference",
  "Received (USD)", "Still owed (USD)", "Void (USD)",
]

fn Line.cells(self) -> List<Text> {
  [
    "{@date}",
    @title,
    @latecomer,
    plain(@price),
    plain(@refund),
    @payout_date.map(day => "{day}") else "",
    @status,
    @reference,
    plain(@received),
    plain(@owed),
    plain(@voided),
  ]
}

// Both rows of a setting off have its receipt's date, so they fall in one accounting period.
fn payout_date(status: RefundStatus) -> time.Date? {
  match status {
    :waiting | :ready => none
    :paid_out(marked_at) => locale.local_date(marked_at)
    :set_off(_, date) => date
  }
}

fn lines(books: Statement) -> List<Line> {
  places = books.holdings.map(it => {
    Line { date: it.joined, title: it.title, price: it.price, owed: it.owed }
  })

  refunds = books.refunds.reversed().map(it => Line {
    date: it.date,
    title: it.title,
    latecomer: it.payer,
    refund: it.amount,
    payout_date: payout_date(it.status),
    status: it.status.label(),
  })

  receipts = books.receipts.reversed().map(it => Line {
    date: it.date,
    title: it.title,
    status: receipt_status.label(it),
    reference: it.reference,
    received: if it.void_reason is none { it.amount } else { none },
    voided: if it.void_reason is none { none } else { it.amount },
  })

  (places + refunds + receipts).sorted_by(line => line.date)
}

pub fn download(books: Statement) {
  var sheet = csv.Writer.for_people(',', [
    :general, :words, :words, :general, :general, :general, :words, :words,
  ])
  sheet.write_row(headings)
  for line in lines(books) { sheet.write_row(line.cells()) }

  // Excel needs the byte-order mark to read accents.
  Files.download(File(["\u{feff}{sheet.take_text()}"], "{books.company} statement.csv"))
}

fn plain(cents: Cents?) -> Text {
  amount = cents else return ""
  "{amount / 100}.{(amount % 100).zero_pad(2)}"
}
