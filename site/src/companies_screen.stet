// The archivist's register of companies.
import icons { Icon }
import extra/data_table { DataTable }
import ../../src/companies
import ../../src/managers { Contact }
import ./company_forms { NewCompanyDialog }
import ./layout { Shell }

const columns = [
  data_table.column("name", "Company", cell_class: "wrap"),
  data_table.column("city", "City", cell_class: "wrap"),
  data_table.column("manager_names", "Managers", cell_class: "wrap"),
  data_table.column("weight", "Weight"),
]

view CompaniesScreen() at "/companies" in Shell {
  live listed = await Server.companies.list()
  live table = data_table.table(@listed, company => company.id, columns, default_sort: "name")
  var is_adding = false

  <title>"Companies"</title>
  <header>
    <hgroup>
      <h1>"Companies"</h1>
      <p>"Each one's weight decides its part of a score's cost."</p>
    </hgroup>
    <button class="primary" on.click={@is_adding = true}>
      <Icon name={icons.plus}/>
      "Add a company"
    </button>
  </header>
  <DataTable table={@table} label="Companies" empty="No companies yet. Add the first one.">
    view cell(company, field) {
      match field {
        "name" => <a class="row-link" href="/companies/{company.id}">{company.name}</a>
        "manager_names" => <ManagerNames managers={company.managers}/>
        else => "{@table.cell_text(company, field)}"
      }
    }
  </DataTable>
  if @is_adding { <NewCompanyDialog on.close={@is_adding = false}/> }
}

view ManagerNames(managers: List<Contact>) {
  if managers.is_empty() { <span class="muted">"None yet"</span> }
  for i, manager in managers {
    if i > 0 { ", " }
    <span>{manager.name}</span>
    if manager.is_disabled { " " <span class="badge danger">"Disabled"</span> }
  }
}
