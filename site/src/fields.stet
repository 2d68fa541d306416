// The fields that several forms have.
import editing { Draft }
import locale
import time
import ../../share/notation { Notation }
import ../../src/companies { ListedCompany }
import ../../src/scores { ScoreDetails }
import ./layout { Field }

pub view ScoreFields(edit details: Draft<ScoreDetails>) {
  <div class="pair">
    <Field label="Title" value={edit @details.title} required autocomplete="off"/>
    <Field label="Choreographer" value={edit @details.choreographer} autocomplete="off"/>
  </div>
  <div class="pair">
    <label>
      "Notation"
      <select value={edit @details.notation}>
        for notation in Notation.all {
          <option value={notation.name}>{notation.label}</option>
        }
      </select>
    </label>
    <Field label="Notator" value={edit @details.notator} autocomplete="off"/>
  </div>
  <label>"About this score" <textarea value={edit @details.about}></textarea></label>
}

pub view CompanySelect(label: Str, companies: List<ListedCompany>, ...select) {
  <label>
    {label}
    <select name="company_id" required ...>
      <option value="">"Choose…"</option>
      for company in companies.sorted_by(it => it.name) {
        <option value={company.id}>"{company.name} (weight {company.weight})"</option>
      }
    </select>
  </label>
}

// Starts at the reader's today.
pub view DateField(label: Str) {
  var today = locale.local_date(Clock.now()) else time.date(Clock.now())

  <Field label={label} name="date" type="date" value="{@today}" required/>
}
