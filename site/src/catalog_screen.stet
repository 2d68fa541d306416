// Every score in the archive.
import icons { Icon }
import locale
import text_search
import ../../share/money { dollars }
import ../../src/account
import ../../src/catalog { Entry, Standing }
import ./layout { Shell }
import ./request_card { StageBadge }

view CatalogScreen(edit search: Text = "") at "/scores" in Shell {
  live me = await Server.account.me()
  live entries = await Server.catalog.list()
  live shown = by_title(@entries.filter(entry => matches(entry, @search)))

  <title>"Scores"</title>
  <header>
    <hgroup>
      <h1>"Scores"</h1>
      <p>"The more companies share a score, the less it costs each of them."</p>
    </hgroup>
    if @me.is_archivist {
      <a class="button primary" href="/scores/new"><Icon name={icons.plus}/>"Enter a score"</a>
    }
  </header>
  if @entries.is_empty() {
    <p class="empty">"No scores have been entered yet."</p>
  } else {
    <input
      type="search"
      aria-label="Search"
      placeholder="Search by title, choreographer or notation"
      value={edit @search}
    />
    if @shown.is_empty() { <p class="empty">"No score matches that."</p> }
    <ul class="catalog">
      for entry in @shown { <ScoreCard entry={entry}/> }
    </ul>
  }
}

fn matches(entry: Entry, search: Str) -> Bool {
  details = entry.details
  text = "{details.title} {details.choreographer} {details.notator} {details.notation.label}"
  search.words().list().all(word => text_search.contains(text, word))
}

fn by_title(take entries: List<Entry>) -> List<Entry> {
  locale.sort_by(edit entries, entry => entry.details.title)
  entries
}

view ScoreCard(entry: Entry) {
  <li class="card">
    <div class="cover">
      <span class="notation">{entry.details.notation.label}</span>
      <h2><a href="/scores/{entry.id}">{entry.details.title}</a></h2>
      <p class="muted">{entry.details.choreographer}</p>
    </div>
    <dl>
      <div><dt>"Cost to notate"</dt><dd>{dollars(entry.cost)}</dd></div>
      <div><dt>"Held by"</dt><dd>{entry.company_count.with_noun("company", "companies")}</dd></div>
      <StandingLine standing={entry.standing}/>
    </dl>
  </li>
}

view StandingLine(standing: Standing) {
  match standing {
    :onlooker => {}
    :holding(net_cost) => {
      <div class="standing">
        <dt><span class="badge success">"Yours"</span> " Net cost"</dt>
        <dd>{dollars(net_cost)}</dd>
      </div>
    }
    :offered(offer) => {
      <div class="standing"><dt>"Your price today"</dt><dd>{dollars(offer.quote.price)}</dd></div>
    }
    :requested(request) => {
      <div class="standing">
        <dt><StageBadge stage={request.stage}/></dt>
        <dd>{dollars(request.offer.quote.price)}</dd>
      </div>
    }
  }
}
