fn any_day() -> time.Date { time.date(Moment.epoch()) }

fn ledger_of(cost: Cost, first: Weight, later: [Weight]) -> Ledger {
  var ledger = Ledger(cost, "first", first, any_day())
  for i, weight in later {
    ledger = ledger.with_newcomer("later {i}", weight, any_day())
  }

  ledger
}

// For the rules' tests, which need ledgers that balance but that no joining would make.
pub fn forge(cost: Cost, places: [Place]) -> Ledger { Ledger { cost, places: copy places } }

fn net_costs(ledger: Ledger) -> List<Cents> { ledger.places.map(place => place.net_cost()) }

test "three companies end up sharing the cost by weight" {
  ledger = ledger_of(60_000_00, 30, [20, 10])
  expect ledger.places.map(place => place.price) == [60_000_00, 24_000_00, 10_000_00]
  expect ledger.places[0].refunds.map(refund => refund.amount) == [24_000_00, 6_000_00]
  expect ledger.places[1].refunds.map(refund => refund.amount) == [4_000_00]
  expect net_costs(ledger) == [30_000_00, 20_000_00, 10_000_00]
}

test "the newest company carries the odd cent until the next one joins" {
  expect net_costs(ledger_of(100_00, 1, [1, 1])) == [33_33, 33_33, 33_34]
  expect net_costs(ledger_of(100_00, 1, [1, 1, 1])) == [25_00, 25_00, 25_00, 25_00]
}

test "a tiny company still pays something, and a refund can be nothing" {
  ledger = ledger_of(1_00, 1, [1_000, 1])
  expect ledger.places.map(place => place.price) == [1_00, 1_00, 1]
  expect ledger.places[0].refunds.map(refund => refund.amount) == [1_00, 0]
}

test "the largest cost is shared among the heaviest companies" {
  ledger = ledger_of(10_000_000_00, 1_000, List.filled(199, 1_000))
  expect net_costs(ledger).all(net_cost => net_cost == 50_000_00)
}

// This keeps its own books, from nothing but the payments and the refunds.
test "every joining is paid out in full, and leaves nobody worse off" (
  cost: Cost,
  first: Weight,
  later: List<Weight>,
) {
  var ledger = ledger_of(cost, first, []), spent: List<Int> = [cost]
  for n, weight in later {
    ledger = ledger.with_newcomer("later {n}", weight, any_day())
    payment = ledger.places[n + 1].price
    refunds = ledger.places[..=n].map(place => place.refunds.last()?.amount else -1)
    expect payment > 0 and refunds.sum() == payment and refunds.all(refund => refund >= 0)
    for i, refund in refunds { spent[i] -= refund }
    spent.push(payment)
  }

  total_weight = first + later.sum()
  for i, place in ledger.places {
    odd_cents = spent[i] - cost * place.weight / total_weight
    expect if i < later.size { odd_cents == 0 } else { 0 <= odd_cents <= later.size }
  }
}
