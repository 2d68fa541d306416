// The scores that a company holds, and what each has cost it.
import locale
import extra/data_table
import ../../share/money { dollars }
import ../../src/statement { Statement }
import ./still_owed { StillOwed }

const columns = [
  data_table.column("title", "Score", cell_class: "wrap"),
  data_table.column("joined", "Joined"),
  data_table.column("price", "Price"),
  data_table.column("owed", "Still owed"),
  data_table.column("refunded", "Refunds"),
  data_table.column("net_cost", "Net cost"),
]

pub view HoldingTable(books: Statement, is_archivist: Bool) {
  live table = data_table.table(books.holdings, it => it.score_id, columns, default_sort: "title")

  <data_table.Table table={@table} label="Scores held" empty="This company holds no score yet.">
    view cell(holding, field) {
      match field {
        "title" => <a class="row-link" href="/scores/{holding.score_id}">{holding.title}</a>
        "joined" => "{locale.date(holding.joined)}"
        "price" => "{dollars(holding.price)}"
        "owed" => {
          <StillOwed
            owed={holding.owed}
            company_id={books.company_id}
            score_id={holding.score_id}
            label="for {holding.title}"
            is_archivist={is_archivist}
          />
        }
        "refunded" => <span class.success={holding.refunded > 0}>{dollars(holding.refunded)}</span>
        else => <strong>{dollars(holding.net_cost)}</strong>
      }
    }
  </data_table.Table>
  if @table.page_count > 1 { <data_table.Footer table={@table}/> }
}
