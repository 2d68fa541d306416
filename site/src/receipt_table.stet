// What has come from a company.
import locale
import extra/data_table
import ../../share/money { dollars }
import ../../src/statement { ReceiptLine }

const columns = [
  data_table.column("title", "Score"),
  data_table.column("date", "Date"),
  data_table.column("reference", "Reference"),
  data_table.column("amount", "Amount"),
]

fn row_id(receipt: ReceiptLine) -> Text { "{receipt.id.score_id} {receipt.id.position}" }

pub view ReceiptTable(receipts: List<ReceiptLine>) {
  live table = data_table.table(receipts, row_id, columns)

  <section class="receipts">
    <h2>"Receipts"</h2>
    <data_table.Table table={@table} label="Receipts" empty="No receipts have been recorded.">
      view cell(receipt, field) {
        match field {
          "date" => "{locale.date(receipt.date)}"
          "reference" => <span class="prose">{receipt.reference}</span>
          "amount" => <strong>{dollars(receipt.amount)}</strong>
          else => "{@table.cell_text(receipt, field)}"
        }
      }
    </data_table.Table>
    if @table.page_count > 1 { <data_table.Footer table={@table}/> }
  </section>
}
