// One score: what it is, what it cost, and who shares that.
import ../../share/money { dollars }
import ../../src/account
import ../../src/catalog { ScorePage }
import ../../src/requests
import ../../src/scores { ScoreDetails }
import ./layout { Shell }
import ./ledger_table { LedgerTable }
import ./request_list { RequestList }
import ./request_card { OfferCard, RequestCard }
import ./share_chart { ShareChart }
import ./score_tools { ScoreTools }

view ScoreScreen(id: Text) at "/scores/{id}" in Shell {
  live me = await Server.account.me()
  live page = await Server.catalog.one(id)
  live all_requests = await Server.requests.list()
  live open_requests =
    @all_requests.filter(it => it.id.score_id == id and it.stage is not :declined(_))
  live details = @page.entry.details

  <title>{@details.title}</title>
  <header>
    <hgroup><h1>{@details.title}</h1><p>{credits(@details)}</p></hgroup>
    if @me.is_archivist {
      <ScoreTools entry={@page.entry} holders={@page.holders}/>
    }
  </header>
  if not @details.about.is_blank() { <p class="prose">{@details.about}</p> }
  <Figures page={@page}/>
  match @page.entry.standing {
    :offered(offer) => <OfferCard offer={offer}/>
    :requested(request) => <RequestCard request={request}>"Your request"</RequestCard>
    :onlooker | :holding(_) => {}
  }
  if @me.is_archivist and not @open_requests.is_empty() {
    <section>
      <h2>"Requests"</h2>
      <RequestList requests={@open_requests}/>
    </section>
  }
  if @page.holders.is_empty() {
    <p class="muted">"Only the companies that hold this score can see who they are."</p>
  } else {
    <section>
      <h2>"Ledger"</h2>
      <LedgerTable score_id={id} holders={@page.holders} is_archivist={@me.is_archivist}/>
    </section>
    <section>
      <h2>"How the cost has been shared"</h2>
      <ShareChart page={@page}/>
    </section>
  }
}

fn credits(details: ScoreDetails) -> Text {
  var parts = List<Text>()
  if not details.choreographer.is_blank() { parts.push("Choreography by {details.choreographer}") }
  parts.push(details.notation.label)
  if not details.notator.is_blank() { parts.push("Notated by {details.notator}") }
  parts.join(" · ")
}

view Figures(page: ScorePage) {
  <dl class="stats">
    <div><dt>"Cost to notate"</dt><dd>{dollars(page.entry.cost)}</dd></div>
    <div><dt>"Companies"</dt><dd>"{page.entry.company_count}"</dd></div>
    if not page.holders.is_empty() {
      <div>
        <dt>"Refunds so far"</dt>
        <dd>{dollars(page.holders.sum(holder => holder.refunded))}</dd>
      </div>
      // A sum of only the rows that a manager may read would pass for the whole.
      if page.holders.all(holder => holder.owed is not none) {
        <div>
          <dt>"Still to come in"</dt>
          <dd>{dollars(page.holders.filter_map(holder => holder.owed).sum())}</dd>
        </div>
      }
    }
    if page.entry.standing is :holding(net_cost) {
      <div><dt>"Your net cost"</dt><dd>{dollars(net_cost)}</dd></div>
    }
  </dl>
}
