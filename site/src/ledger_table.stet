// Each holder's price and refunds, whether or not that money has moved yet, and what it still owes.
import locale
import extra/data_table
import ../../share/money { dollars }
import ../../src/catalog { Holder }
import ./share_chart { color_class }
import ./still_owed { StillOwed }

const columns = [
  data_table.column("position", "No.", width: 60, cell_class: "wide-only"),
  data_table.column("name", "Company", cell_class: "wrap"),
  data_table.column("joined", "Joined"),
  data_table.column("weight", "Weight"),
  data_table.column("price", "Price"),
  data_table.column("owed", "Still owed"),
  data_table.column("refunded", "Refunds"),
  data_table.column("net_cost", "Net cost"),
]

pub view LedgerTable(score_id: Text, holders: List<Holder>, is_archivist: Bool) {
  live table = data_table.table(holders, it => it.company_id, columns, default_sort: "position")

  <data_table.Table table={@table} label="Ledger" class="ledger">
    view cell(holder, field) {
      match field {
        "name" => {
          <span class="swatch {color_class(holder.position)}"></span>
          <span class.own={holder.is_own}>{holder.name}</span>
        }
        "joined" => "{locale.date(holder.joined)}"
        "price" => "{dollars(holder.price)}"
        "owed" if holder.owed is some(owed) => {
          <StillOwed
            owed={owed}
            company_id={holder.company_id}
            score_id={score_id}
            label="from {holder.name}"
            is_archivist={is_archivist}
          />
        }
        "owed" => <span class="muted">"Private"</span>
        "refunded" => <span class.success={holder.refunded > 0}>{dollars(holder.refunded)}</span>
        "net_cost" => <strong>{dollars(holder.net_cost)}</strong>
        else => "{@table.cell_text(holder, field)}"
      }
    }
  </data_table.Table>
  if @table.page_count > 1 { <data_table.Footer table={@table}/> }
  <p class="muted">
    <small>
      "Each net cost is the company's part by weight, rounded down to the cent. The newest company carries the odd cents until the next one joins."
    </small>
  </p>
}
