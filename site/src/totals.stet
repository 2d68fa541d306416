// The figures at the top of a company's books.
import ../../share/money { dollars }
import ../../src/statement { Statement }

pub view Totals(books: Statement) {
  live to_pay_out = books.refunds.filter(it => it.status.marked_at() is none).sum(it => it.amount)
  live owed = books.holdings.sum(it => it.owed)

  <dl class="stats">
    <div>
      <dt>"Refunds so far"</dt>
      <dd>{dollars(books.holdings.sum(it => it.refunded))}</dd>
      if @to_pay_out > 0 {
        <dd class="warning">"{dollars(@to_pay_out)} still to be paid out"</dd>
      }
    </div>
    <div>
      <dt>"Price of {books.holdings.size.with_noun("score", "scores")}"</dt>
      <dd>{dollars(books.holdings.sum(it => it.price))}</dd>
      if @owed > 0 {
        <dd class="warning">"{dollars(@owed)} still owed"</dd>
      }
    </div>
    <div><dt>"Net cost"</dt><dd>{dollars(books.holdings.sum(it => it.net_cost))}</dd></div>
  </dl>
}
