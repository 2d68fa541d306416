// The dialogs that add a company and edit one.
import editing { Draft }
import router
import widgets/dialog
import ../../src/companies { CompanyDetails }
import ./layout { Field }

pub view NewCompanyDialog(on.close) {
  var draft = Draft<CompanyDetails>.blank()

  <dialog.Dialog aria-label="New company" on.close={on.close()}>
    <form
      edits={edit @draft}
      key={1}
      on.submit={
        id = await Server.companies.add(form)
        router.push("/companies/{id}")
      }
    >
      <h2>"New company"</h2>
      <CompanyFields company={edit @draft}/>
      <footer>
        <button type="button" on.click={on.close()}>"Cancel"</button>
        <button class="primary">"Add company"</button>
      </footer>
    </form>
  </dialog.Dialog>
}

pub view EditCompanyDialog(id: Text, company: CompanyDetails, on.close) {
  var draft = Draft.of(company)

  <dialog.Dialog aria-label="Edit company" on.close={on.close()}>
    <form
      edits={edit @draft}
      key={id}
      on.submit={
        await Server.companies.update(id, form)
        await on.close()
      }
    >
      <h2>"Edit company"</h2>
      <CompanyFields company={edit @draft}/>
      <p class="muted">
        "A new weight applies to scores that the company joins from now on, and its open requests are quoted again."
      </p>
      <footer>
        <button type="button" on.click={on.close()}>"Cancel"</button>
        <button class="primary">"Save"</button>
      </footer>
    </form>
  </dialog.Dialog>
}

view CompanyFields(edit company: Draft<CompanyDetails>) {
  <Field label="Name" value={edit @company.name} required autocomplete="off"/>
  <Field label="City" value={edit @company.city} autocomplete="off"/>
  <Field
    label="Weight"
    hint="Its size, such as its number of dancers. Twice the weight bears twice the cost."
    inputmode="numeric"
    value={edit @company.weight}
    required
  />
}
