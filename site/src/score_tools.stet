// The archivist's buttons on a score.
import editing { Draft }
import icons { Icon }
import router
import widgets/dialog
import ../../src/catalog { Entry }
import ../../src/scores
import ./fields { ScoreFields }

pub view ScoreTools(entry: Entry) {
  var is_editing = false

  <div class="row">
    if entry.company_count == 1 {
      <button class="ghost" on.click={await ask_to_delete(entry)}>
        <Icon name={icons.trash_2}/>
        "Delete"
      </button>
    }
    <button class="ghost" on.click={@is_editing = true}><Icon name={icons.pencil}/>"Edit"</button>
  </div>
  if @is_editing {
    <EditScoreDialog entry={entry} on.close={@is_editing = false}/>
  }
}

fn ask_to_delete(entry: Entry) {
  is_sure = await dialog.confirm(
    "Delete {entry.details.title}?",
    detail: "This is for a score that was entered by mistake. Any requests for it go too.",
    accept: "Delete score",
    is_destructive: true,
  )
  if not is_sure { return }
  await Server.scores.delete(entry.id)
  router.replace("/scores")
}

view EditScoreDialog(entry: Entry, on.close) {
  var draft = Draft.of(entry.details)

  <dialog.Dialog aria-label="Edit score" on.close={on.close()}>
    <form
      edits={edit @draft}
      key={entry.id}
      on.submit={
        await Server.scores.update(entry.id, form)
        await on.close()
      }
    >
      <h2>"Edit score"</h2>
      <ScoreFields details={edit @draft}/>
      <footer>
        <button type="button" on.click={on.close()}>"Cancel"</button>
        <button class="primary">"Save"</button>
      </footer>
    </form>
  </dialog.Dialog>
}
