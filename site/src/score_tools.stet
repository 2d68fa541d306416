// The archivist's buttons on a score.
import editing { Draft }
import icons { Icon }
import router
import widgets/dialog
import ../../src/catalog { Entry, Holder }
import ../../src/companies
import ../../src/scores
import ./fields { CompanySelect, ScoreFields }

pub view ScoreTools(entry: Entry, holders: List<Holder>) {
  var is_editing = false
  var is_choosing = false

  <div class="row">
    if entry.company_count == 1 {
      <button class="ghost" on.click={await ask_to_delete(entry)}>
        <Icon name={icons.trash_2}/>
        "Delete"
      </button>
    }
    <button class="ghost" on.click={@is_editing = true}><Icon name={icons.pencil}/>"Edit"</button>
    <button class="primary" on.click={@is_choosing = true}>
      <Icon name={icons.plus}/>
      "Record a latecomer"
    </button>
  </div>
  if @is_choosing {
    <LatecomerDialog score_id={entry.id} holders={holders} on.close={@is_choosing = false}/>
  }
  if @is_editing {
    <EditScoreDialog entry={entry} on.close={@is_editing = false}/>
  }
}

fn ask_to_delete(entry: Entry) {
  is_sure = await dialog.confirm(
    "Delete {entry.details.title}?",
    detail: "This is for a score that was entered by mistake. Any requests for it go too.",
    accept: "Delete score",
    is_destructive: true,
  )
  if not is_sure { return }
  await Server.scores.delete(entry.id)
  router.replace("/scores")
}

view EditScoreDialog(entry: Entry, on.close) {
  var draft = Draft.of(entry.details)

  <dialog.Dialog aria-label="Edit score" on.close={on.close()}>
    <form
      edits={edit @draft}
      key={entry.id}
      on.submit={
        await Server.scores.update(entry.id, form)
        await on.close()
      }
    >
      <h2>"Edit score"</h2>
      <ScoreFields details={edit @draft}/>
      <footer>
        <button type="button" on.click={on.close()}>"Cancel"</button>
        <button class="primary">"Save"</button>
      </footer>
    </form>
  </dialog.Dialog>
}

view LatecomerDialog(score_id: Text, holders: List<Holder>, on.close) {
  live everyone = Server.companies.list()

  fn show_price(company_id: Text) { router.push("/scores/{score_id}/join/{company_id}") }

  <dialog.Dialog aria-label="Latecomer" on.close={on.close()}>
    <form on.submit={show_price(form)}>
      <h2>"Which company is joining?"</h2>
      if @everyone is some(listed) {
        others = listed.filter(company => not holders.any(it => it.company_id == company.id))
        <CompanySelect label="Company" companies={others}/>
      }
      <p class="muted">"If it isn't listed, " <a href="/companies">"add it"</a> " first."</p>
      <footer>
        <button type="button" on.click={on.close()}>"Cancel"</button>
        <button class="primary">"Work out its price"</button>
      </footer>
    </form>
  </dialog.Dialog>
}
