// Where an archivist sees what a latecomer would pay and who would get it, and then records that.
import extra/data_table
import ../../share/money { dollars }
import ../../src/places { Repayment }
import ./joining_decision { Decision }
import ./layout { Shell }

view JoiningScreen(id: Text, company_id: Text) at "/scores/{id}/join/{company_id}" in Shell {
  live preview = await Server.places.preview(company_id, id)

  <title>"{@preview.company} joins {@preview.title}"</title>
  <header>
    <hgroup>
      <h1>"{@preview.company} joins " <a href="/scores/{id}">{@preview.title}</a></h1>
      <p>"Its payment is divided among the companies that came before it."</p>
    </hgroup>
  </header>
  if @preview.joining is some(joining) {
    <dl class="stats">
      <div><dt>"It pays"</dt><dd>{dollars(joining.offer.quote.price)}</dd></div>
      <div>
        <dt>"Refunds in all"</dt>
        <dd>{dollars(@preview.repayments.sum(it => it.refund))}</dd>
      </div>
      <div>
        <dt>"Its weight"</dt>
        <dd>
          "{joining.offer.quote.weight} of {joining.offer.quote.weight + @preview.repayments.sum(it => it.weight)}"
        </dd>
      </div>
    </dl>
    if @preview.already_owed > 0 {
      <p class="alert warning owing">
        <span>
          <a href="/companies/{company_id}">{@preview.company}</a>
          " already owes {dollars(@preview.already_owed)} in all."
        </span>
      </p>
    } else {
      <p class="muted owing">"{@preview.company} owes nothing so far."</p>
    }
    <div class="table-and-form">
      <div><RepaymentTable repayments={@preview.repayments}/></div>
      <Decision joining={joining} company={@preview.company}/>
    </div>
  } else {
    <p class="alert">"{@preview.company} already holds this score."</p>
  }
}

const columns = [
  data_table.column("name", "Company", cell_class: "wrap"),
  data_table.column("weight", "Weight"),
  data_table.column("net_before", "Net cost now"),
  data_table.column("refund", "Refund"),
  data_table.column("net_after", "Net cost after"),
]

view RepaymentTable(repayments: List<Repayment>) {
  live table = data_table.table(repayments, it => it.company_id, columns)

  <data_table.Table table={@table} label="Refunds">
    view cell(line, field) {
      match field {
        "net_before" => "{dollars(line.net_before)}"
        "refund" => <strong class="success">{dollars(line.refund)}</strong>
        "net_after" => "{dollars(line.net_after)}"
        else => "{@table.cell_text(line, field)}"
      }
    }
  </data_table.Table>
  if @table.page_count > 1 { <data_table.Footer table={@table}/> }
}
