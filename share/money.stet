// Amounts are counted in whole cents, so that they add up exactly. The code has one word for each:
// - A `price` is what a place costs, whether or not any of it has come.
// - What has come of it is `received`, and the rest is `owed`. That's only said of what a company
//   owes the archive.
// - A `refund` goes the other way, and its `payout` is either money that's sent or a setting off.
// - `paid` is only said of money that has moved.

pub type Cents = Int

pub const max_cost = 10_000_000_00

// What it cost to write a score down.
pub type Cost = Int where 1_00 <= it <= max_cost

// A payment or a refund, which can't be more than a whole score costs.
pub type Amount = Int where 0 <= it <= max_cost

// As in "$48,000.00". The server's messages and the page both use this, so they agree.
pub fn dollars(amount: Cents) -> Text {
  require amount >= 0

  "${(amount / 100).with_commas()}.{(amount % 100).zero_pad(2)}"
}

// Reads an amount as people type it, such as "48000" or "$48,000.50". A comma or a point that could
// mean something else, as in "48,50" or "48.000", is refused and not guessed at.
pub fn read_amount(typed: Str) -> Amount? {
  text = typed.trim()
  (grouped, decimals) = (text.strip_prefix("$") else text).cut('.')
  whole = try grouped.replace(",", "").parse_digits(10)
  if whole > max_cost or (grouped.has(',') and grouped != whole.with_commas()) { return none }

  fraction = decimals else "0"
  if fraction.size is not 1 | 2 { return none }
  cents = try fraction.pad_end(2, fill: '0').parse_digits(10)
  Amount.of(whole * 100 + cents)
}

pub fn read_cost(typed: Str) -> Cost? { Cost.of(try read_amount(typed)) }
