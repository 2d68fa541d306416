// A receipt's status, in the words of both its table and the downloaded statement.
import ../../src/statement { ReceiptLine }

pub fn label(receipt: ReceiptLine) -> Text {
  match receipt.void_reason {
    some(reason) => "Void: {reason}"
    none if receipt.is_set_off => "Refund set off"
    none => "Received"
  }
}
