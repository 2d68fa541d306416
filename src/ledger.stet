// A score's ledger: who has joined, at what price, and the refunds that they've earned.
import time
import server/store
import ../share/money { Amount, Cents, Cost }
import ../share/shares { fair_part, Weight }

// The part of a latecomer's payment that went to one earlier company.
pub data Refund { payer_id: Text, date: time.Date, amount: Amount }

// One company's place in a score. Its weight is the one that it had on the day it joined.
// Its bill says how much of the price has come.
pub data Place {
  company_id: Text,
  weight: Weight,
  joined: time.Date,
  price: Amount,
  refunds: List<Refund> = [],
  refunded: Amount = 0,
} where refunded == refunds.sum(refund => refund.amount) and refunded <= price

// Saved places call the price "paid", from before the app kept receipts. That name has to stay for
// them to be read.
pub Place is store.Row { price as "paid" }

pub fn Place.net_cost(self) -> Cents { @price - @refunded }

// Whether this is the earlier place, changed only by gaining refunds.
pub fn Place.continues(self, earlier: Place) -> Bool {
  @company_id == earlier.company_id
    and @weight == earlier.weight
    and @joined == earlier.joined
    and @price == earlier.price
    and @refunds.size >= earlier.refunds.size
    and @refunds[..earlier.refunds.size] == earlier.refunds
}

fn Place.with_refund(self, refund: Refund) -> Place {
  claim result.continues(self) and result.refunded == @refunded + refund.amount
  claim result.refunds == @refunds + [refund]

  Place { ..self, refunds: @refunds + [refund], refunded: @refunded + refund.amount }
}

// The places are in the order that their companies joined. Only this module can make a ledger, and
// it has to prove that each one balances. A saved one is tested again as it's read.
pub type Ledger { pub readonly cost: Cost, pub readonly places: List<Place> }
  claim not @places.is_empty()
  // The net costs add up to the cost.
  claim @places.sum(place => place.net_cost()) == @cost
  // None is below its fair part.
  // allow(slow-guard): a ledger already holds a refund for each pair of companies
  claim every place in @places {
    (place.net_cost() + 1) * @places.sum(it => it.weight) > @cost * place.weight
  }

pub Ledger is store.Row

// The first company pays for it all.
pub fn Ledger.new(cost: Cost, company_id: Str, weight: Weight, date: time.Date) -> Ledger {
  Ledger { cost, places: [Place { company_id, weight, joined: date, price: cost }] }
}

pub fn Ledger.total_weight(self) -> Int { @places.sum(place => place.weight) }

// Whether no company but the newest bears more than its exact part. In a balanced ledger, each of
// them then bears just that part, rounded down. This checks the code below, so it avoids
// `fair_part`.
pub fn Ledger.is_shared_by_weight(self) -> Bool {
  total_weight = @total_weight()
  every i in 0..@places.size - 1 {
    @places[i].net_cost() * total_weight <= @cost * @places[i].weight
  }
}

pub fn Ledger.last_joined(self) -> time.Date { @places[@places.size - 1].joined }

pub fn Ledger.has(self, company_id: Str) -> Bool {
  @places.any(place => place.company_id == company_id)
}

pub fn Ledger.place_of(self, company_id: Str) -> read Place? {
  from self

  @places.first_where(place => place.company_id == company_id)
}

// What each company would get back if one of this weight joined next: all that it now bears above
// its new fair part.
pub fn Ledger.refunds_from(self, weight: Weight) -> List<Cents> {
  spec total = @total_weight() + weight
  claim result.size == @places.size
  claim every i, refund in result {
    refund >= 0 and @places[i].net_cost() - refund == fair_part(@cost, @places[i].weight, total)
  }

  // The newcomer pays its own fair part, and the odd cents, which are under one for each company.
  claim @cost * weight <= result.sum() * total <= @cost * weight + @places.size * (total - 1)

  total_weight = @total_weight() + weight
  var refunds = List<Cents>()
  for i, place in @places {
    spec kept = @places[..i].sum(earlier => earlier.net_cost()) - refunds.sum()
    spec exact = @cost * @places[..i].sum(earlier => earlier.weight)

    invariant exact - i * (total_weight - 1) <= kept * total_weight <= exact

    refunds.push(place.net_cost() - fair_part(@cost, place.weight, total_weight))
  }

  refunds
}

// What a company of this weight would pay to join next.
pub fn Ledger.price_for(self, weight: Weight) -> Cents {
  spec total = @total_weight() + weight
  claim result == @cost - @places.sum(place => @cost * place.weight / total)

  @refunds_from(weight).sum()
}

// A price for one place in the order of joining, where the first company's `position` is 1. Once
// that place is taken the quote is spent, even if the next price happens to be the same.
pub data Quote { position: Int, weight: Weight, price: Cents }

pub fn Ledger.quote_for(self, weight: Weight) -> Quote {
  Quote { position: @places.size + 1, weight, price: @price_for(weight) }
}

// The ledger once a newcomer has joined, and its price has been divided among the others.
pub fn Ledger.with_newcomer(self, company_id: Str, weight: Weight, date: time.Date) -> Ledger {
  spec count = @places.size
  claim never panics  // So no refund is too large for its place, and no sum overflows.
  claim result.cost == @cost and result.places.size == count + 1
  claim result.places[count]
    == Place { company_id, weight, joined: date, price: @price_for(weight) }

  claim every i, place in @places { result.places[i].continues(place) }

  // Each earlier company gains one refund, which names the newcomer and has its date.
  claim every i, place in @places {
    result.places[i].refunds.size == place.refunds.size + 1
      and result.places[i].refunds[place.refunds.size].payer_id == company_id
      and result.places[i].refunds[place.refunds.size].date == date
  }

  // The refunds equal the newcomer's payment.
  claim result.places.sum(place => place.refunded) - @places.sum(place => place.refunded)
    == result.places[count].price

  // An earlier company's net cost never rises, and ends at its fair part.
  claim every i, place in @places { result.places[i].net_cost() <= place.net_cost() }
  claim result.is_shared_by_weight()

  refunds = @refunds_from(weight)
  spec total = @total_weight() + weight
  var places = List<Place>()
  for i, place in @places {
    spec done = @places[..i]
    spec repaid = refunds[..i].sum()

    invariant places.sum(it => it.weight) == done.sum(it => it.weight)
    invariant places.sum(it => it.refunded) == done.sum(it => it.refunded) + repaid
    invariant places.sum(it => it.net_cost()) == done.sum(it => it.net_cost()) - repaid
    invariant every it in places { it.net_cost() * total <= @cost * it.weight }
    invariant every it in places { (it.net_cost() + 1) * total > @cost * it.weight }

    places.push(place.with_refund(Refund { payer_id: company_id, date, amount: refunds[i] }))
  }

  places.push(Place { company_id, weight, joined: date, price: @price_for(weight) })
  prove places.sum(it => it.weight) == total
  Ledger { cost: @cost, places }
}
