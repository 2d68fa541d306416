expect dollars(0) == "$0.00"
expect dollars(1_234_567_05) == "$1,234,567.05"

test "a cost is read as people type it" {
  expect read_cost(each("48000.5", " $48,000.50 ", "48000.50")) == 48_000_50
  expect read_cost("48,000") == 48_000_00
}

test "a cost that's unclear, too small or too large is refused" {
  expect read_cost(each("", "48,50", "48.000", "48.", ".50", "4 8", "-5", "5.-1", "1e3")) is none
  expect read_cost(each("0.99", "10,000,000.01", "9223372036854775807")) is none
}

test "a cost reads back as it's shown" (cost: Cost) { expect read_cost(dollars(cost)) == cost }

test "so does any amount, down to a cent" (amount: Amount) {
  expect read_amount(dollars(amount)) == amount and read_amount("0.01") == 1
}
