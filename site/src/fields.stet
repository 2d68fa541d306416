// The fields that several forms have.
import calls
import editing { Draft }
import locale
import time
import ../../share/notation { Notation }
import ../../src/companies { ListedCompany }
import ../../src/scores { ScoreDetails }
import ./layout { Field }

pub view ScoreFields(edit details: Draft<ScoreDetails>) {
  <div class="pair">
    <Field label="Title" value={edit @details.title} required autocomplete="off"/>
    <Field label="Choreographer" value={edit @details.choreographer} autocomplete="off"/>
  </div>
  <div class="pair">
    <label>
      "Notation"
      <select value={edit @details.notation}>
        for notation in Notation.all {
          <option value={notation.name}>{notation.label}</option>
        }
      </select>
    </label>
    <Field label="Notator" value={edit @details.notator} autocomplete="off"/>
  </div>
  <label>"About this score" <textarea value={edit @details.about}></textarea></label>
}

pub view CompanySelect(label: Str, companies: List<ListedCompany>, ...select) {
  <label>
    {label}
    <select name="company_id" required ...>
      <option value="">"Choose…"</option>
      for company in companies.sorted_by(it => it.name) {
        <option value={company.id}>"{company.name} (weight {company.weight})"</option>
      }
    </select>
  </label>
}

fn today() -> time.Date { locale.local_date(Clock.now()) else time.date(Clock.now()) }

// Starts at the reader's today. Pass its date to `check_has_come` before saving it.
pub view DateField(label: Str) {
  var opened_on = today()

  <Field label={label} name="date" type="date" value="{@opened_on}" required/>
}

// The server allows any date that has come somewhere, which may be the reader's tomorrow. A `max`
// on the field would refuse their today, once its form had been open past midnight.
pub fn check_has_come(date: time.Date) {
  if date > today() {
    fail calls.invalid("That date hasn't come yet.", field: "date")
  }
}
