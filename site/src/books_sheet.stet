// A company's books as a spreadsheet, for its accountant.
import browser
import csv
import locale
import ../../share/money { Cents }
import ../../src/statement { Statement }

pub fn download(books: Statement) {
  var rows = List<List<Text>>()
  for holding in books.holdings {
    rows.push(["{holding.joined}", holding.title, "", plain(holding.paid), "", ""])
  }

  for refund in reverse books.refunds {
    paid_out = if refund.paid_out is some(moment) { locale.local_date(moment) } else { none }
    status: Text = paid_out.map(day => "{day}") else refund.status.label
    rows.push(["{refund.date}", refund.title, refund.payer, "", plain(refund.amount), status])
  }

  rows.sort_by(row => row[0])
  var sheet = csv.Writer.for_people(',', [:general, :words, :words])
  sheet.write_row(["Date", "Score", "Latecomer", "Paid (USD)", "Refund (USD)", "Paid out"])
  for row in rows { sheet.write_row(row) }

  // Excel needs the byte-order mark to read accents.
  Files.download(File(["\u{feff}{sheet.take_text()}"], "{books.company} statement.csv"))
}

fn plain(amount: Cents) -> Text { "{amount / 100}.{(amount % 100).zero_pad(2)}" }
