// The refunds that a company has earned. An archivist can undo a payout here.
import locale
import extra/data_table
import ../../share/money { dollars }
import ../../src/statement { RefundLine }
import ./refund_row { row_id, UndoButton }

const columns = [
  data_table.column("title", "Score", cell_class: "wrap"),
  data_table.column("payer", "Latecomer", cell_class: "wrap"),
  data_table.column("date", "Joined"),
  data_table.column("status", "Status"),
  data_table.column("amount", "Refund"),
]

const archivists_columns = columns[..] + [data_table.actions_column("Undo", width: 96)]

pub view RefundTable(refunds: List<RefundLine>, is_archivist: Bool) {
  live table =
    data_table.table(refunds, row_id, if is_archivist { archivists_columns } else { columns })

  <data_table.Table
    table={@table}
    label="Refunds"
    empty="No refunds yet. One comes whenever another company joins a score that this one holds."
  >
    view cell(refund, field) {
      match field {
        "date" => "{locale.date(refund.date)}"
        "status" => <PayoutStatus refund={refund}/>
        "amount" => <strong class="success">{dollars(refund.amount)}</strong>
        "actions" => <UndoButton refund={refund} label="from {refund.payer} for {refund.title}"/>
        else => "{@table.cell_text(refund, field)}"
      }
    }
  </data_table.Table>
  if @table.page_count > 1 { <data_table.Footer table={@table}/> }
}

view PayoutStatus(refund: RefundLine) {
  <span
    class="status"
    class.warning={refund.status is :ready}
    class.success={refund.status.marked_at() is not none}
  >
    {refund.status.label()}
    if refund.status is :paid_out(marked_at) { " {locale.moment_date(marked_at)}" }
  </span>
}
