// Where an archivist enters a score, its cost, and the company that paid it.
import editing { Draft }
import router
import time
import ../../src/companies
import ../../src/scores { ScoreDetails }
import ./fields { check_has_come, CompanySelect, DateField, ScoreFields }
import ./layout { Field, Shell }

view NewScoreScreen() at "/scores/new" in Shell {
  live listed = await Server.companies.list()
  var draft = Draft<ScoreDetails>.blank()

  <title>"Enter a score"</title>
  <h1>"Enter a score"</h1>
  if @listed.is_empty() {
    <p class="empty">
      <span>
        "First " <a href="/companies">"add the company"</a> " that paid for the notation."
      </span>
    </p>
  } else {
    <form
      class="card form-width"
      edits={edit @draft}
      key={1}
      on.submit={
        id = await add_score(form)
        router.push("/scores/{id}")
      }
    >
      <ScoreFields details={edit @draft}/>
      <h2>"Who paid for it"</h2>
      <CompanySelect label="First company" companies={@listed}/>
      <div class="pair">
        <Field label="Cost in dollars" name="cost" inputmode="decimal" required autocomplete="off"/>
        <DateField label="Paid on"/>
      </div>
      <p class="muted">"Check the cost with care. Every later price is worked out from it."</p>
      <footer>
        <button type="button" on.click={router.push("/scores")}>"Cancel"</button>
        <button class="primary">"Add score"</button>
      </footer>
    </form>
  }
}

fn add_score(details: ScoreDetails, cost: Text, company_id: Text, date: time.Date) -> Text {
  check_has_come(date)
  await Server.scores.add(details, cost, company_id, date)
}
