// Where an archivist sees each company's ready refunds, and marks them once they have been sent.
import fields
import locale
import extra/data_table
import widgets/dialog
import ../../share/money { dollars }
import ../../src/payouts { Payee }
import ../../src/statement { RefundLine }
import ./layout { Shell }
import ./offered_refund { OfferedRow }
import ./refund_row { row_id, UndoButton }

view PayoutsScreen() at "/payouts" in Shell {
  live payouts = await Server.payouts.list()

  // This is a copy, so that just the refunds that the question adds up are marked.
  var marking: Payee? = none

  <title>"Payouts"</title>
  <header>
    <hgroup>
      <h1>"Payouts"</h1>
      <p>"A refund is listed once its latecomer has paid in full. Send it, and mark it here."</p>
    </hgroup>
  </header>
  if @payouts.payees.is_empty() { <p class="empty">"No refund is ready to pay out."</p> }
  <div class="payees">
    for payee in @payouts.payees { <PayeeCard payee={payee} on.mark={@marking = payee}/> }
  </div>
  <section class="recent">
    <h2>"Paid out recently"</h2>
    <RecentTable refunds={@payouts.recent}/>
  </section>
  if @marking is some(payee) {
    current = @payouts.payees.first_where(it => it.company_id == payee.company_id) else payee
    <MarkDialog payee={payee} current={current} on.close={@marking = none}/>
  }
}

view PayeeCard(payee: Payee, on.mark) {
  <article class="card">
    <h2><a href="/companies/{payee.company_id}">{payee.company}</a></h2>
    <ul class="list">
      for refund in payee.refunds {
        <OfferedRow refund={refund}>
          <span class="number">{dollars(refund.amount)}</span>
        </OfferedRow>
      }
    </ul>
    if payee.owed > 0 {
      <p class="warning"><small>"It still owes {dollars(payee.owed)} itself."</small></p>
    }
    <footer>
      <span class="amount">{dollars(payee.refunds.sum(it => it.amount))}</span>
      <button aria-label="Mark {payee.company} as paid" on.click={on.mark()}>"Mark as paid"</button>
    </footer>
  </article>
}

// `current` has the latest warnings, since a colleague may mark and undo while this is open.
view MarkDialog(payee: Payee, current: Payee, on.close) {
  live total = dollars(payee.refunds.sum(it => it.amount))
  live warned = Set.of(current.refunds.filter(it => it.marked_before is not none).map(it => it.id))
  live marked_before = payee.refunds.filter(it => @warned.has(it.id)).sum(it => it.amount)

  <dialog.Dialog aria-label="Mark as paid" on.close={on.close()}>
    <form
      on.submit={
        await Server.payouts.mark_paid(payee.refunds.map(it => it.id))
        await on.close()
      }
    >
      <h2>"Have you sent {@total} to {payee.company}?"</h2>
      if @marked_before > 0 {
        <p class="alert warning">
          "{dollars(@marked_before)} of the {@total} was marked as paid before, then undone."
        </p>
      }
      <footer>
        <button type="button" on.click={on.close()}>"Cancel"</button>
        <button class="primary">"Yes, it's sent"</button>
      </footer>
    </form>
  </dialog.Dialog>
}

// A column sorts by a field, so this puts both kinds of payout's time in one.
data RecentRow { refund: RefundLine, marked_at: Moment }

RecentRow is fields.Fields

const columns = [
  data_table.column("refund.company", "Company", cell_class: "wrap"),
  data_table.column("refund.title", "Score", cell_class: "wrap"),
  data_table.column("refund.payer", "Latecomer", cell_class: "wrap"),
  data_table.column("marked_at", "Paid out"),
  data_table.column("refund.amount", "Refund"),
  data_table.actions_column("Undo", width: 96),
]

view RecentTable(refunds: List<RefundLine>) {
  live rows =
    refunds.filter_map(refund => RecentRow { refund, marked_at: try refund.status.marked_at() })
  live table = data_table.table(@rows, row => row_id(row.refund), columns)

  <data_table.Table table={@table} label="Paid out recently" empty="Nothing has been paid out yet.">
    view cell(row, field) {
      RecentRow { refund, marked_at } = row
      match field {
        "marked_at" if refund.status is :set_off(_, _) => "{refund.status.label()}"
        "marked_at" => "{locale.moment_date(marked_at)}"
        "refund.amount" => "{dollars(refund.amount)}"
        "actions" => <UndoButton refund={refund} label="to {refund.company}"/>
        else => "{@table.cell_text(row, field)}"
      }
    }
  </data_table.Table>
  if @table.page_count > 1 { <data_table.Footer table={@table}/> }
}
