// The archivist's register of companies.
import editing { Draft }
import icons { Icon }
import extra/data_table { DataTable }
import widgets/dialog
import ../../src/companies { CompanyDetails }
import ./layout { Field, Shell }

const columns = [
  data_table.column("name", "Company"),
  data_table.column("city", "City"),
  data_table.column("weight", "Weight"),
]

view CompaniesScreen() at "/companies" in Shell {
  live listed = await Server.companies.list()
  live table = data_table.table(@listed, company => company.id, columns, default_sort: "name")
  var is_adding = false

  <title>"Companies"</title>
  <header>
    <hgroup>
      <h1>"Companies"</h1>
      <p>"Each one's weight decides its part of a score's cost."</p>
    </hgroup>
    <button class="primary" on.click={@is_adding = true}>
      <Icon name={icons.plus}/>
      "Add a company"
    </button>
  </header>
  <DataTable table={@table} label="Companies" empty="No companies yet. Add the first one."/>
  if @is_adding { <NewCompanyDialog on.close={@is_adding = false}/> }
}

view NewCompanyDialog(on.close) {
  var draft = Draft<CompanyDetails>.blank()

  <dialog.Dialog aria-label="New company" on.close={on.close()}>
    <form
      edits={edit @draft}
      key={1}
      on.submit={
        _ = await Server.companies.add(form)
        await on.close()
      }
    >
      <h2>"New company"</h2>
      <CompanyFields company={edit @draft}/>
      <footer>
        <button type="button" on.click={on.close()}>"Cancel"</button>
        <button class="primary">"Add company"</button>
      </footer>
    </form>
  </dialog.Dialog>
}

pub view CompanyFields(edit company: Draft<CompanyDetails>) {
  <Field label="Name" value={edit @company.name} required autocomplete="off"/>
  <Field label="City" value={edit @company.city} autocomplete="off"/>
  <Field
    label="Weight"
    hint="Its size, such as its number of dancers. Twice the weight bears twice the cost."
    inputmode="numeric"
    value={edit @company.weight}
    required
  />
}
