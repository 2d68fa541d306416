// A refund that an archivist is offered, to mark as paid or to set off.
import locale
import ../../src/payouts { OfferedRefund }

// The children are its amount, and any button.
pub view OfferedRow(refund: OfferedRefund, children: view()) {
  <li>
    <div>
      {refund.title}
      <small>"{refund.payer}, {locale.date(refund.date)}"</small>
      <MarkedBefore refund={refund}/>
    </div>
    children()
  </li>
}

pub view MarkedBefore(refund: OfferedRefund) {
  if refund.marked_before is some(moment) {
    <small class="marked-before">
      <strong class="warning">"Marked as paid on {locale.moment_date(moment)}, then undone"</strong>
    </small>
  }
}
