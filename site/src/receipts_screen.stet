// Where an archivist sees who still has to pay.
import locale
import extra/data_table { DataTable, Query }
import ../../share/money { dollars }
import ../../src/receipts { OpenPlace }
import ./layout { Shell }

const columns = [
  data_table.column("company", "Company", sortable: false, cell_class: "wrap"),
  data_table.column("title", "Score", sortable: false, cell_class: "wrap"),
  data_table.column("joined", "Joined", sortable: false),
  data_table.column("price", "Price", sortable: false),
  data_table.column("received", "Received", sortable: false),
  data_table.column("owed", "Still owed", sortable: false),
]

fn row_id(place: OpenPlace) -> Text { "{place.company_id} {place.score_id}" }

view ReceiptsScreen(
  edit search: Text = "",
  edit page: Int = 1,
  edit page_size: Int = 25,
) at "/receipts" in Shell {
  live query = Query { search: @search, page: @page, page_size: @page_size }
  live found =
    await Server.receipts.list(Query { search: @search, page: @page, page_size: @page_size })
  live table = data_table.table(
    @found.rows,
    row_id,
    columns,
    @query,
    server_total: @found.total,
    is_loading: @found.query != @query,
    on.query: (@search, @page, @page_size) = (value.search, value.page, value.page_size),
  )

  <title>"Receipts"</title>
  <header>
    <hgroup>
      <h1>"Receipts"</h1>
      <p>"These latecomers haven't paid in full. Open one to record what has come."</p>
    </hgroup>
  </header>
  <DataTable table={@table} label="Places not fully paid" empty="No company owes anything.">
    view cell(place, field) {
      match field {
        "company" => {
          <a
            class="row-link"
            href="/receipts/{place.company_id}/{place.score_id}"
            aria-label="{place.company} in {place.title}"
          >
            {place.company}
          </a>
        }
        "joined" => "{locale.date(place.joined)}"
        "price" => "{dollars(place.price)}"
        "received" => "{dollars(place.received)}"
        "owed" => <strong>{dollars(place.owed)}</strong>
        else => "{@table.cell_text(place, field)}"
      }
    }
  </DataTable>
}
