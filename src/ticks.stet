// Exact arithmetic on amounts of money, in ticks.

pub fn worth(shares: i128, price: Int) -> i128 {
  claim result == shares * price

  shares.checked_mul(price) else out_of_range()
}

pub fn total(amounts: [i128]) -> i128 {
  claim result == amounts.sum()

  var sum: i128 = 0
  for amount in amounts { sum = sum.checked_add(amount) else out_of_range() }
  sum
}

// A position is worth at most 10^24 ticks, so it would take over 10^14 of them to get here.
fn out_of_range() -> never {
  panic("no portfolio that fits in memory is worth 2^127 ticks")
}
