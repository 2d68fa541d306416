// The archivist's register of companies.
import fields
import server/backend { Staff, Tx }
import ../share/shares { Weight }
import ./rows { Company, Name, ShortText }
import ./state { State }

pub data CompanyDetails { name: Name, city: ShortText, weight: Weight }

fn CompanyDetails.to_row(self) -> Company { Company { name: @name, city: @city, weight: @weight } }

pub data ListedCompany { key id: Text, name: Text, city: Text, weight: Int }

pub ListedCompany is fields.Fields

export query list(archivist: Staff, db: State) -> List<ListedCompany> {
  db.all_companies(archivist).map((id, company) => ListedCompany {
    id,
    name: company.name,
    city: company.city,
    weight: company.weight,
  })
}

export mutation add(_: Staff, edit db: State, edit tx: Tx, details: CompanyDetails) -> Text {
  id = tx.new_id()
  db.put_company(id, details.to_row())
  id
}
