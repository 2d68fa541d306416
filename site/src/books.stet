// A company's books, which its managers and the archivists both see.
import icons { Icon }
import ../../src/statement { Statement }
import ./books_sheet
import ./holding_table { HoldingTable }
import ./receipt_table { ReceiptTable }
import ./refund_table { RefundTable }

pub view Books(books: Statement, is_archivist: Bool = false) {
  <section class="holdings">
    <header>
      <h2>"Scores held"</h2>
      if not books.holdings.is_empty() {
        <button class="ghost" on.click={books_sheet.download(books)}>
          <Icon name={icons.download}/>
          "Download statement"
        </button>
      }
    </header>
    <HoldingTable books={books} is_archivist={is_archivist}/>
  </section>
  <section class="refunds">
    <h2>"Refunds"</h2>
    <RefundTable refunds={books.refunds} is_archivist={is_archivist}/>
  </section>
  <ReceiptTable lines={books.receipts} is_archivist={is_archivist}/>
}
