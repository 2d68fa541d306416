// One company's place in one score, where an archivist records what it has paid.
import calls
import locale
import router
import widgets/dialog
import widgets/toasts
import ../../share/money { dollars }
import ../../src/payouts { OfferedRefund }
import ../../src/receipts { Balance }
import ./fields { check_has_come, DateField }
import ./layout { Field, Shell }
import ./offered_refund { MarkedBefore, OfferedRow }
import ./receipt_table { ReceiptTable }

view PlaceScreen(company_id: Text, score_id: Text) at "/receipts/{company_id}/{score_id}" in Shell {
  live place = await Server.receipts.of_place(company_id, score_id)

  <title>"{@place.company} in {@place.title}"</title>
  <header>
    <hgroup>
      <h1>
        <a href="/companies/{company_id}">{@place.company}</a>
        " in "
        <a href="/scores/{score_id}">{@place.title}</a>
      </h1>
      <p>"Joined on {locale.date(@place.joined)}"</p>
    </hgroup>
  </header>
  <dl class="stats">
    <div><dt>"Price"</dt><dd>{dollars(@place.price)}</dd></div>
    <div><dt>"Received"</dt><dd>{dollars(@place.price - @place.balance.owed)}</dd></div>
    <div><dt>"Still owed"</dt><dd>{dollars(@place.balance.owed)}</dd></div>
  </dl>
  if @place.balance.owed == 0 {
    <p class="alert">"{@place.company} owes nothing for this score."</p>
  } else {
    <ReceiptForm balance={@place.balance}/>
    if not @place.ready_refunds.is_empty() {
      <SetOffs balance={@place.balance} refunds={@place.ready_refunds}/>
    }
  }
  <ReceiptTable lines={@place.receipts} is_archivist={true}/>
}

view ReceiptForm(balance: Balance) {
  live decision = calls.deciding_on(balance)

  // allow(unchecked-edit): this adds a receipt, and what's owed is only the suggested amount
  <form
    class="card form-width receipt"
    on.submit={
      check_has_come(form)
      await Server.receipts.record(@decision.seen, form)
      finish("The receipt is recorded.")
    }
  >
    <h2>"Record a receipt"</h2>
    <div class="pair">
      <Field
        label="Amount received"
        name="amount"
        value={dollars(balance.owed)}
        inputmode="decimal"
        required
        autocomplete="off"
      />
      <DateField label="Received on"/>
    </div>
    <Field
      label="Reference (optional)"
      hint="Such as a check's number"
      name="reference"
      autocomplete="off"
    />
    <footer><button class="primary">"Record receipt"</button></footer>
  </form>
}

view SetOffs(balance: Balance, refunds: List<OfferedRefund>) {
  live decision = calls.deciding_on(balance)
  var chosen: OfferedRefund? = none

  <section class="set-offs">
    <h2>"Or set off one of its ready refunds"</h2>
    <ul class="list form-width">
      for refund in refunds {
        <OfferedRow refund={refund}>
          <span class="amount">{dollars(refund.amount)}</span>
          if refund.amount > balance.owed {
            <span class="muted">"More than is owed"</span>
          } else {
            <button
              aria-label="Set off the refund from {refund.payer} for {refund.title}"
              on.click={@chosen = refund}
            >
              "Set off…"
            </button>
          }
        </OfferedRow>
      }
    </ul>
  </section>
  if @chosen is some(refund) {
    <dialog.Dialog aria-label="Set off this refund" on.close={@chosen = none}>
      <form
        on.submit={
          check_has_come(form)
          await Server.receipts.set_off(@decision.seen, refund.id, form)
          finish("The refund is set off.")
        }
      >
        <h2>"Set {dollars(refund.amount)} against the {dollars(balance.owed)} that's owed?"</h2>
        <p class="muted">
          "The refund from {refund.payer} for {refund.title} will count as paid out, so don't send it."
        </p>

        // A colleague may mark it and undo that while this is open.
        <MarkedBefore refund={refunds.first_where(it => it.id == refund.id) else refund}/>
        <DateField label="Set off on"/>
        <Field label="Reference (optional)" name="reference" autocomplete="off"/>
        <footer>
          <button type="button" on.click={@chosen = none}>"Cancel"</button>
          <button class="primary">"Set it off"</button>
        </footer>
      </form>
    </dialog.Dialog>
  }
}

// If the form stayed, it would start at the rest, and a second press would record that as received.
fn finish(news: Str) {
  toasts.show(news, kind: :success)
  router.push("/receipts")
}
