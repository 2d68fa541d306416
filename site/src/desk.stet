// The archivist's first screen, which has what's waiting for them.
import locale
import ../../share/money { dollars }
import ../../src/desk { Arrival, Summary }
import ../../src/requests { ShownRequest }
import ./request_list { RequestList }

pub view Desk(requests: List<ShownRequest>) {
  live summary = Server.desk.summary()
  live ready = requests.filter(request => request.stage is :ready)
  live requoted = requests.filter(request => request.stage is :requoted)

  <title>"Desk"</title>
  <header>
    <hgroup>
      <h1>"The archivist's desk"</h1>
      <p>
        "Companies join one at a time. When you accept one, the other requests for that score are quoted again."
      </p>
    </hgroup>
  </header>
  if @summary is some(figures) {
    if figures.score_count == 0 { <FirstSteps/> } else { <Figures summary={figures}/> }
  }
  <section class="ready">
    <h2>"Ready to accept"</h2>
    if @ready.is_empty() {
      <p class="empty">"No request is waiting for you."</p>
    } else {
      <RequestList requests={@ready}/>
    }
  </section>
  if not @requoted.is_empty() {
    <section class="requoted">
      <h2>"Waiting for the company to confirm its new price"</h2>
      <RequestList requests={@requoted}/>
    </section>
  }
  if @summary is some(figures) and not figures.arrivals.is_empty() {
    <Arrivals arrivals={figures.arrivals}/>
  }
}

view FirstSteps() {
  <div class="card form-width">
    <h2>"To begin"</h2>
    <ol>
      <li><a href="/companies">"Add the companies"</a> ", each with a weight for its size."</li>
      <li>
        <a href="/scores/new">"Enter a score"</a> ", with its cost and the company that paid it."
      </li>
      <li>"Open each company to add its managers, who can then request places."</li>
    </ol>
  </div>
}

view Figures(summary: Summary) {
  <dl class="stats">
    <div><dt>"Scores"</dt><dd>"{summary.score_count}"</dd></div>
    <div>
      <dt>"Still to come in"</dt>
      <dd>{dollars(summary.owed)}</dd>
      if summary.owed > 0 { <dd><a href="/receipts">"See who owes"</a></dd> }
    </div>
    <div><dt>"Held"</dt><dd>{dollars(summary.held)}</dd></div>
    <div>
      <dt>"Ready to pay out"</dt>
      <dd>{dollars(summary.ready)}</dd>
      if summary.ready > 0 { <dd><a href="/payouts">"See who is owed"</a></dd> }
    </div>
  </dl>
}

view Arrivals(arrivals: List<Arrival>) {
  <section class="arrivals">
    <h2>"The latest to join"</h2>
    <ul class="list">
      for i, arrival in arrivals key i {
        <li>
          <div>
            <span>
              "{arrival.company} joined "
              <a href="/scores/{arrival.score_id}">{arrival.title}</a>
            </span>
            <small>{locale.date(arrival.date)}</small>
          </div>
          <span class="amount">{dollars(arrival.price)}</span>
        </li>
      }
    </ul>
  </section>
}
