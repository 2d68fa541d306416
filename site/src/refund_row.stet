// What a refund's row has in both of its tables: a company's own, and the one on Payouts.
import widgets/dialog
import ../../share/money { dollars }
import ../../src/payouts
import ../../src/statement { RefundLine }

pub fn row_id(refund: RefundLine) -> Text {
  "{refund.id.company_id} {refund.id.score_id} {refund.id.payer_id}"
}

// `label` tells this refund from the others in its table.
pub view UndoButton(refund: RefundLine, label: Str) {
  if refund.status.marked_at() is some(marked_at) {
    <button
      class="ghost small"
      aria-label="Undo {dollars(refund.amount)} {label}"
      on.click={await ask_to_undo(refund, marked_at)}
    >
      "Undo"
    </button>
  }
}

fn ask_to_undo(take refund: RefundLine, marked_at: Moment) {
  question = "Is {refund.company} still owed this {dollars(refund.amount)}?"
  detail = if refund.status is :set_off(_, _) {
    "It was set off, so its receipt will be voided."
  } else {
    ""
  }

  if await dialog.confirm(question, detail: detail, accept: "Mark as owed") {
    await Server.payouts.mark_owed(refund.id, marked_at)
  }
}
