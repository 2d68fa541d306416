// The archivist's register of companies.
import calls { Edit }
import fields
import server/backend { Staff, Tx }
import ../share/shares { Weight }
import ./managers { Contact }
import ./notices
import ./rows { Company, Name, ShortText }
import ./state { database, State, Viewer }

pub data CompanyDetails { name: Name, city: ShortText, weight: Weight }

fn CompanyDetails.new(company: Company) -> CompanyDetails {
  CompanyDetails { name: company.name, city: company.city, weight: company.weight }
}

fn CompanyDetails.to_row(self) -> Company { Company { name: @name, city: @city, weight: @weight } }

// The table sorts and searches its managers by `manager_names`.
pub data ListedCompany {
  key id: Text,
  name: Text,
  city: Text,
  weight: Int,
  managers: List<Contact>,
  manager_names: Text,
}

pub ListedCompany is fields.Fields

export query list(archivist: Staff) -> List<ListedCompany> {
  (db, accounts) = (database.state(), database.members())
  db.all_companies(archivist).map((id, company) => {
    members = db.manager_ids(archivist, id).filter_map(user_id => accounts.get(user_id))
    managers = members.map(member => Contact(db, member))
    ListedCompany {
      id,
      name: company.name,
      city: company.city,
      weight: company.weight,
      manager_names: managers.map(manager => manager.name).join(", "),
      managers,
    }
  })
}

export query one(archivist: Staff, db: State, id: Text) -> CompanyDetails {
  CompanyDetails(db.company(Viewer(archivist), id))
}

export mutation add(_: Staff, edit db: State, edit tx: Tx, details: CompanyDetails) -> Text {
  id = tx.new_id()
  db.put_company(id, details.to_row())
  id
}

// A new weight doesn't affect the scores that the company already holds.
export mutation update(
  archivist: Staff,
  edit db: State,
  edit tx: Tx,
  id: Text,
  change: Edit<CompanyDetails>,
) -> CompanyDetails {
  saved = CompanyDetails(db.company(Viewer(archivist), id))
  details = change.over(saved)
  db.put_company(id, details.to_row())
  if details.weight != saved.weight { notices.of_new_weight(db, edit tx, archivist, id) }
  details
}
