// One company, as an archivist sees it.
import icons { Icon }
import ../../src/companies
import ../../src/managers
import ../../src/statement
import ./books { Books }
import ./company_forms { EditCompanyDialog }
import ./company_managers { ManagersSection }
import ./layout { Shell }
import ./totals { Totals }

view CompanyScreen(id: Text) at "/companies/{id}" in Shell {
  live company = await Server.companies.one(id)
  live people = await Server.managers.of_company(id)
  live books = await Server.statement.of_company(id)
  var is_editing = false

  <title>{@company.name}</title>
  <header>
    <hgroup>
      <h1>{@company.name}</h1>
      <p>
        if not @company.city.is_blank() { "{@company.city} · " }
        <span>"Weight {@company.weight}"</span>
      </p>
    </hgroup>
    <button on.click={@is_editing = true}><Icon name={icons.pencil}/>"Edit"</button>
  </header>
  <Totals books={@books}/>
  <ManagersSection company_id={id} people={@people}/>
  <Books books={@books} is_archivist={true}/>
  if @is_editing {
    <EditCompanyDialog id={id} company={@company} on.close={@is_editing = false}/>
  }
}
