fn is_accepted(price: Int, size: Int) -> Bool {
  level = Level { price, size }
  as_bid = Quote { bid: level, offer: none, unix_micros: 0 }.is_sane()
  as_offer = Quote { bid: none, offer: level, unix_micros: 0 }.is_sane()
  expect as_bid == as_offer
  as_bid
}

test is_accepted {
  1, 1                   => true
  1_000_000_000_000, 1   => true
  100, Int.max_value()   => true
  0, 100                 => false
  -1, 100                => false
  1_000_000_000_001, 100 => false
  Int.max_value(), 100   => false
  100, 0                 => false
  100, -1                => false
}

test "a venue may quote neither side" {
  expect Quote { bid: none, offer: none, unix_micros: 0 }.is_sane()
}

test "one bad side spoils the quote" {
  good = Level { price: 100, size: 5 }
  bad = Level { price: 100, size: 0 }
  expect not Quote { bid: good, offer: bad, unix_micros: 0 }.is_sane()
  expect not Quote { bid: bad, offer: good, unix_micros: 0 }.is_sane()
}

test "a time that no clock could show spoils the quote" {
  nanoseconds_by_mistake = 1_800_000_000_000_000_000
  unix_micros = each(nanoseconds_by_mistake, Int.max_value(), Int.min_value())
  expect not Quote { bid: none, offer: none, unix_micros }.is_sane()
}

test "a time is sane up to about 18,000 years from 1970, and no further" {
  sign = each(1, -1)
  expect Quote { bid: none, offer: none, unix_micros: sign * (1 << 59) }.is_sane()
  expect not Quote { bid: none, offer: none, unix_micros: sign * ((1 << 59) + 1) }.is_sane()
}
