// One company's place in one score, where an archivist records what it has paid.
import calls
import locale
import router
import widgets/toasts
import ../../share/money { dollars }
import ../../src/receipts { Balance }
import ./fields { check_has_come, DateField }
import ./layout { Field, Shell }
import ./receipt_table { ReceiptTable }

view PlaceScreen(company_id: Text, score_id: Text) at "/receipts/{company_id}/{score_id}" in Shell {
  live place = await Server.receipts.of_place(company_id, score_id)

  <title>"{@place.company} in {@place.title}"</title>
  <header>
    <hgroup>
      <h1>
        <a href="/companies/{company_id}">{@place.company}</a>
        " in "
        <a href="/scores/{score_id}">{@place.title}</a>
      </h1>
      <p>"Joined on {locale.date(@place.joined)}"</p>
    </hgroup>
  </header>
  <dl class="stats">
    <div><dt>"Price"</dt><dd>{dollars(@place.price)}</dd></div>
    <div><dt>"Received"</dt><dd>{dollars(@place.price - @place.balance.owed)}</dd></div>
    <div><dt>"Still owed"</dt><dd>{dollars(@place.balance.owed)}</dd></div>
  </dl>
  if @place.balance.owed == 0 {
    <p class="alert">"{@place.company} owes nothing for this score."</p>
  } else {
    <ReceiptForm balance={@place.balance}/>
  }
  <ReceiptTable lines={@place.receipts} is_archivist={true}/>
}

view ReceiptForm(balance: Balance) {
  live decision = calls.deciding_on(balance)

  // allow(unchecked-edit): this adds a receipt, and what's owed is only the suggested amount
  <form
    class="card form-width receipt"
    on.submit={
      check_has_come(form)
      await Server.receipts.record(@decision.seen, form)
      finish("The receipt is recorded.")
    }
  >
    <h2>"Record a receipt"</h2>
    <div class="pair">
      <Field
        label="Amount received"
        name="amount"
        value={dollars(balance.owed)}
        inputmode="decimal"
        required
        autocomplete="off"
      />
      <DateField label="Received on"/>
    </div>
    <Field
      label="Reference (optional)"
      hint="Such as a check's number"
      name="reference"
      autocomplete="off"
    />
    <footer><button class="primary">"Record receipt"</button></footer>
  </form>
}

// If the form stayed, it would start at the rest, and a second press would record that as received.
fn finish(news: Str) {
  toasts.show(news, kind: :success)
  router.push("/receipts")
}
