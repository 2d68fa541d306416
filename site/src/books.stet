// A company's books, which its managers and the archivists both see.
import icons { Icon }
import locale
import extra/data_table
import widgets/dialog
import ../../share/money { dollars }
import ../../src/payouts
import ../../src/statement { RefundLine, Statement }
import ./books_sheet
import ./receipt_table { ReceiptTable }

pub view Totals(books: Statement) {
  live to_pay_out = books.refunds.filter(it => it.status.marked_at() is none).sum(it => it.amount)
  live owed = books.holdings.sum(it => it.owed)

  <dl class="stats">
    <div>
      <dt>"Refunds so far"</dt>
      <dd>{dollars(books.holdings.sum(it => it.refunded))}</dd>
      if @to_pay_out > 0 {
        <dd class="warning">"{dollars(@to_pay_out)} still to be paid out"</dd>
      }
    </div>
    <div>
      <dt>"Price of {books.holdings.size.with_noun("score", "scores")}"</dt>
      <dd>{dollars(books.holdings.sum(it => it.price))}</dd>
      if @owed > 0 {
        <dd class="warning">"{dollars(@owed)} still owed"</dd>
      }
    </div>
    <div><dt>"Net cost"</dt><dd>{dollars(books.holdings.sum(it => it.net_cost))}</dd></div>
  </dl>
}

pub view Books(books: Statement, is_archivist: Bool = false) {
  <section class="holdings">
    <header>
      <h2>"Scores held"</h2>
      if not books.holdings.is_empty() {
        <button class="ghost" on.click={books_sheet.download(books)}>
          <Icon name={icons.download}/>
          "Download statement"
        </button>
      }
    </header>
    <HoldingTable books={books} is_archivist={is_archivist}/>
  </section>
  <section class="refunds">
    <h2>"Refunds"</h2>
    <RefundTable refunds={books.refunds} is_archivist={is_archivist}/>
  </section>
  <ReceiptTable lines={books.receipts} is_archivist={is_archivist}/>
}

const holding_columns = [
  data_table.column("title", "Score", cell_class: "wrap"),
  data_table.column("joined", "Joined"),
  data_table.column("price", "Price"),
  data_table.column("owed", "Still owed"),
  data_table.column("refunded", "Refunds"),
  data_table.column("net_cost", "Net cost"),
]

view HoldingTable(books: Statement, is_archivist: Bool) {
  live table =
    data_table.table(books.holdings, it => it.score_id, holding_columns, default_sort: "title")

  <data_table.Table table={@table} label="Scores held" empty="This company holds no score yet.">
    view cell(holding, field) {
      match field {
        "title" => <a class="row-link" href="/scores/{holding.score_id}">{holding.title}</a>
        "joined" => "{locale.date(holding.joined)}"
        "price" => "{dollars(holding.price)}"
        "owed" if is_archivist and holding.owed > 0 => {
          <a
            href="/receipts/{books.company_id}/{holding.score_id}"
            aria-label="Record a receipt for {holding.title}, {dollars(holding.owed)} owed"
          >
            {dollars(holding.owed)}
          </a>
        }
        "owed" => <span class.warning={holding.owed > 0}>{dollars(holding.owed)}</span>
        "refunded" => <span class.success={holding.refunded > 0}>{dollars(holding.refunded)}</span>
        else => <strong>{dollars(holding.net_cost)}</strong>
      }
    }
  </data_table.Table>
  if @table.page_count > 1 { <data_table.Footer table={@table}/> }
}

const refund_columns = [
  data_table.column("title", "Score", cell_class: "wrap"),
  data_table.column("payer", "Latecomer", cell_class: "wrap"),
  data_table.column("date", "Joined"),
  data_table.column("status", "Status"),
  data_table.column("amount", "Refund"),
]

const archivists_refund_columns =
  refund_columns[..] + [data_table.actions_column("Undo", width: 96)]

pub fn row_id(refund: RefundLine) -> Text {
  "{refund.id.company_id} {refund.id.score_id} {refund.id.payer_id}"
}

view RefundTable(refunds: List<RefundLine>, is_archivist: Bool) {
  live columns = if is_archivist { archivists_refund_columns } else { refund_columns }
  live table = data_table.table(refunds, row_id, @columns)

  <data_table.Table
    table={@table}
    label="Refunds"
    empty="No refunds yet. One comes whenever another company joins a score that this one holds."
  >
    view cell(refund, field) {
      match field {
        "date" => "{locale.date(refund.date)}"
        "status" => <PayoutStatus refund={refund}/>
        "amount" => <strong class="success">{dollars(refund.amount)}</strong>
        "actions" => <UndoButton refund={refund} label="from {refund.payer} for {refund.title}"/>
        else => "{@table.cell_text(refund, field)}"
      }
    }
  </data_table.Table>
  if @table.page_count > 1 { <data_table.Footer table={@table}/> }
}

view PayoutStatus(refund: RefundLine) {
  <span
    class="status"
    class.warning={refund.status is :ready}
    class.success={refund.status.marked_at() is not none}
  >
    {refund.status.label()}
    if refund.status is :paid_out(marked_at) { " {locale.moment_date(marked_at)}" }
  </span>
}

// `label` tells this refund from the others in its table.
pub view UndoButton(refund: RefundLine, label: Str) {
  if refund.status.marked_at() is some(marked_at) {
    <button
      class="ghost small"
      aria-label="Undo {dollars(refund.amount)} {label}"
      on.click={await ask_to_undo(refund, marked_at)}
    >
      "Undo"
    </button>
  }
}

fn ask_to_undo(take refund: RefundLine, marked_at: Moment) {
  question = "Is {refund.company} still owed this {dollars(refund.amount)}?"
  detail = if refund.status is :set_off(_, _) {
    "It was set off, so its receipt will be voided."
  } else {
    ""
  }

  if await dialog.confirm(question, detail: detail, accept: "Mark as owed") {
    await Server.payouts.mark_owed(refund.id, marked_at)
  }
}
