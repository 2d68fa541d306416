// What a place still owes, in a table's cell. For an archivist it opens the place's receipt form.
import ../../share/money { Cents, dollars }

// `label` tells this place from the others in its table.
pub view StillOwed(owed: Cents, company_id: Text, score_id: Text, label: Str, is_archivist: Bool) {
  if is_archivist and owed > 0 {
    <a
      href="/receipts/{company_id}/{score_id}"
      aria-label="Record a receipt {label}, {dollars(owed)} owed"
    >
      {dollars(owed)}
    </a>
  } else {
    <span class.warning={owed > 0}>{dollars(owed)}</span>
  }
}
