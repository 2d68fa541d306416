// What a manager sees of a score that their company doesn't hold: its price, or their request.
import calls
import locale
import widgets/dialog
import ../../share/money { dollars }
import ../../src/requests { Offer, ShownRequest, Stage }

pub view OfferCard(offer: Offer) {
  live decision = calls.deciding_on(offer)

  <form class="card offer" on.submit={await Server.requests.ask(@decision.seen, form)}>
    <div class="terms">
      <h2>"Your price today"</h2>
      <p class="price">{dollars(offer.quote.price)}</p>
      <p class="muted">
        "This is your part at a weight of {offer.quote.weight}. All of it goes to the companies before you, and you get a refund whenever another joins after you."
      </p>
    </div>
    <div class="stack">
      <label>
        "Note for the archivist"
        <textarea name="note" placeholder="Optional, such as when you plan to stage it"></textarea>
      </label>
      <button class="primary">"Request a place at {dollars(offer.quote.price)}"</button>
    </div>
  </form>
}

// The children are its heading.
pub view RequestCard(request: ShownRequest, children: view()) {
  live decision = calls.deciding_on(request.offer)
  live price = dollars(request.offer.quote.price)

  <article class="card request" class.needs-answer={request.stage is :requoted}>
    <div class="terms">
      <div class="row"><h3>children()</h3><StageBadge stage={request.stage}/></div>
      <p class="row">
        if request.stage is :requoted { <del class="muted">{dollars(request.agreed.price)}</del> }
        <span class="price">{@price}</span>
      </p>
      <Explanation request={request}/>
    </div>
    <div class="row">
      if request.stage is :declined(_) {
        <button class="ghost" on.click={await Server.requests.withdraw(request.id)}>
          "Dismiss"
        </button>
        <button on.click={await Server.requests.ask(@decision.seen, request.note)}>
          "Ask again at {@price}"
        </button>
      } else {
        <button class="ghost" on.click={await ask_to_withdraw(request)}>"Withdraw"</button>
      }
      if request.stage is :requoted {
        <button class="primary" on.click={await Server.requests.confirm(@decision.seen)}>
          "Confirm {@price}"
        </button>
      }
    </div>
  </article>
}

view Explanation(request: ShownRequest) {
  match request.stage {
    :ready => {
      <p class="muted">
        "{request.asked_by} asked on {locale.moment_date(request.id.asked_at)}. Nothing is due until the archivist accepts. If another company joins first, you'll be quoted again."
      </p>
    }
    :requoted => <p>"{why_requoted(request)} Confirm the new price to keep your request going."</p>
    :declined(reason) => <blockquote class="prose">{reason}</blockquote>
  }
}

pub fn why_requoted(request: ShownRequest) -> Text {
  (agreed, current) = (request.agreed, request.offer.quote)
  if agreed.weight == current.weight { return "Another company joined first." }
  "The company's weight has changed from {agreed.weight} to {current.weight}."
}

fn ask_to_withdraw(request: ShownRequest) {
  is_sure = await dialog.confirm(
    "Withdraw your request for {request.title}?",
    detail: "You can ask again later, at whatever the price is then.",
    accept: "Withdraw request",
  )
  if is_sure { await Server.requests.withdraw(request.id) }
}

pub view StageBadge(stage: Stage) {
  match stage {
    :ready => <span class="badge">"Requested"</span>
    :requoted => <span class="badge warning">"Quoted again"</span>
    :declined(_) => <span class="badge danger">"Declined"</span>
  }
}
