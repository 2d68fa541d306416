// A member's first screen.
import ../../src/requests { ShownRequest }
import ../../src/statement { Statement }
import ./books { Books }
import ./request_card { RequestCard }
import ./totals { Totals }

pub view Overview(books: Statement, requests: List<ShownRequest>) {
  <title>{books.company}</title>
  <header>
    <hgroup>
      <h1>{books.company}</h1>
      <p>"Your company's scores, what it still owes for them, and its refunds from latecomers."</p>
    </hgroup>
    <a class="button" href="/scores">"Find a score"</a>
  </header>
  <Totals books={books}/>
  if not requests.is_empty() {
    <section>
      <h2>"Your requests"</h2>
      for request in requests.sorted_by(it => it.stage is not :requoted) {
        <RequestCard request={request}>
          <a href="/scores/{request.id.score_id}">{request.title}</a>
        </RequestCard>
      }
    </section>
  }
  <Books books={books}/>
}

pub view NoCompanyYet(name: Text) {
  <title>"Welcome"</title>
  <h1>"Welcome, {name}"</h1>
  <div class="card stack form-width">
    <h2>"Your account isn't linked to a company yet"</h2>
    <p>
      "Tell the archivist which company you manage, and the email address that you signed up with. Once they've appointed you, this page will show its refunds, and you can request a place in any score."
    </p>
    <div><a class="button primary" href="/scores">"Browse the scores"</a></div>
  </div>
}
