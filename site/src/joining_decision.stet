// The archivist's answer to a company that wants to join.
import calls
import locale
import router
import widgets/dialog
import widgets/toasts
import ../../share/money { Cents, dollars }
import ../../src/places { Joining }
import ../../src/requests { ShownRequest }
import ./fields { check_has_come, DateField }
import ./request_card { why_requoted }

pub view Decision(joining: Joining, company: Text) {
  live decision = calls.deciding_on(joining)
  live may_record = joining.request?.stage != some(:requoted)
  live verb = if joining.request is none { "Record at" } else { "Accept at" }

  // This is a copy, so that the reason goes to the request that it was written for.
  var declining: ShownRequest? = none

  <form
    class="card"
    on.submit={
      check_has_come(form)
      await Server.places.record(@decision.seen, form)
      toasts.show("{company} has joined.", kind: :success)
      router.push("/scores/{joining.offer.score_id}")
    }
  >
    match joining.request {
      some(request) => <RequestSummary request={request}/>
      none => <OtherAgreement company={company} price={joining.offer.quote.price}/>
    }
    if @may_record {
      <DateField label="Joined on"/>
      <p class="muted">
        "This fixes its price and every refund. It can't be undone, since a refund is never taken back."
      </p>
    }
    <footer>
      if joining.request is not none {
        <button type="button" on.click={@declining = joining.request}>"Decline"</button>
      }
      if @may_record {
        <button class="primary">"{@verb} {dollars(joining.offer.quote.price)}"</button>
      }
    </footer>
  </form>
  if @declining is some(request) {
    <DeclineDialog request={request} on.close={@declining = none}/>
  }
}

view RequestSummary(request: ShownRequest) {
  <h2>"Requested by {request.asked_by} on {locale.moment_date(request.id.asked_at)}"</h2>
  if not request.note.is_blank() { <blockquote class="prose">{request.note}</blockquote> }
  if request.stage is :requoted {
    <p class="alert warning">
      "{why_requoted(request)} {request.company} agreed to {dollars(request.agreed.price)}, and has to confirm the new price before you can accept."
    </p>
  }
}

// The archivist may have come to accept a request that has since ended, so a press isn't enough.
view OtherAgreement(company: Text, price: Cents) {
  <p class="alert warning">
    "{company} has no open request for this score. If it had one, that has been withdrawn or declined."
  </p>

  // The key clears the tick whenever the price changes.
  <label key={price}>
    <input type="checkbox" required/>
    "It has agreed to join at {dollars(price)}, outside this app"
  </label>
}

view DeclineDialog(request: ShownRequest, on.close) {
  <dialog.Dialog aria-label="Decline this request" on.close={on.close()}>
    <form
      on.submit={
        await Server.requests.decline(request.id, form)
        router.push("/")
      }
    >
      <h2>"Decline {request.company}'s request?"</h2>
      <label>"Reason" <textarea name="reason" required></textarea></label>
      <p class="muted">"Its managers will read this, and may ask again."</p>
      <footer>
        <button type="button" on.click={on.close()}>"Cancel"</button>
        <button class="danger">"Decline request"</button>
      </footer>
    </form>
  </dialog.Dialog>
}
