// What has come from a company. An archivist can void a receipt here.
import locale
import extra/data_table
import widgets/dialog
import ../../share/money { dollars }
import ../../src/receipts
import ../../src/statement { ReceiptLine }
import ./receipt_status

const columns = [
  data_table.column("title", "Score", cell_class: "wrap"),
  data_table.column("date", "Date"),
  data_table.column("reference", "Reference", cell_class: "wrap"),
  data_table.column("void_reason", "Status", cell_class: "wrap"),
  data_table.column("amount", "Amount"),
]

const archivists_columns = columns[..] + [data_table.actions_column("Actions", width: 96)]

fn row_id(receipt: ReceiptLine) -> Text { "{receipt.id.score_id} {receipt.id.position}" }

fn describe(receipt: ReceiptLine) -> Text {
  "{dollars(receipt.amount)} for {receipt.title} on {locale.date(receipt.date)}"
}

pub view ReceiptTable(lines: List<ReceiptLine>, is_archivist: Bool) {
  live table =
    data_table.table(lines, row_id, if is_archivist { archivists_columns } else { columns })
  var voiding: ReceiptLine? = none

  <section class="receipts">
    <h2>"Receipts"</h2>
    <data_table.Table table={@table} label="Receipts" empty="No receipts have been recorded.">
      view cell(receipt, field) {
        match field {
          "date" => "{locale.date(receipt.date)}"
          "reference" => <span class="prose">{receipt.reference}</span>
          "void_reason" => <ReceiptStatus receipt={receipt}/>
          "amount" if receipt.void_reason is none => <strong>{dollars(receipt.amount)}</strong>
          "amount" => <del class="muted">{dollars(receipt.amount)}</del>
          "actions" => {
            if receipt.void_reason is none {
              <button
                class="ghost small"
                aria-label="Void {describe(receipt)}"
                on.click={@voiding = receipt}
              >
                "Void…"
              </button>
            }
          }
          else => "{@table.cell_text(receipt, field)}"
        }
      }
    </data_table.Table>
    if @table.page_count > 1 { <data_table.Footer table={@table}/> }
  </section>
  if @voiding is some(receipt) {
    <VoidDialog receipt={receipt} on.close={@voiding = none}/>
  }
}

view ReceiptStatus(receipt: ReceiptLine) {
  <span class={if receipt.void_reason is none { "status success" } else { "status danger prose" }}>
    {receipt_status.label(receipt)}
  </span>
}

view VoidDialog(receipt: ReceiptLine, on.close) {
  <dialog.Dialog aria-label="Void this receipt" on.close={on.close()}>
    <form
      on.submit={
        await Server.receipts.void(receipt.id, form)
        await on.close()
      }
    >
      <h2>"Void the receipt of {describe(receipt)}?"</h2>
      <label>"Reason" <textarea name="reason" required></textarea></label>
      <p class="muted">
        "Its amount will be owed again"
        if receipt.is_set_off { ", and so will the refund that was set off" }
        ". The company's managers will read the reason."
      </p>
      <footer>
        <button type="button" on.click={on.close()}>"Cancel"</button>
        <button class="danger">"Void receipt"</button>
      </footer>
    </form>
  </dialog.Dialog>
}
