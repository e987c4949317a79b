fn netted(positions: [(Text, Int)]) -> List<(Text, i128)> {
  holdings = net(positions.map(((symbol, shares)) => Position { symbol, shares }))
  holdings.map(holding => (holding.symbol, holding.shares))
}

test "a holding keeps the place of its first position" {
  expect netted([("BOLT", 700), ("ACME", -50), ("BOLT", -200)]) == [("BOLT", 500), ("ACME", -50)]
}

test "a holding that nets to zero is kept" {
  expect netted([("ACME", 500), ("BOLT", 0), ("ACME", -500)]) == [("ACME", 0), ("BOLT", 0)]
}

test "symbols that differ only in case or spacing are different holdings" {
  expect netted([("ACME", 1), ("acme", 2), ("ACME ", 3), ("", 4)])
    == [("ACME", 1), ("acme", 2), ("ACME ", 3), ("", 4)]
}

test "shares add up past 64 bits" {
  expect netted(List.filled(3, ("ACME", Int.max_value()))) == [("ACME", 27_670_116_110_564_327_421)]
}

fn is_too_large(shares: Int) -> Bool { Position { symbol: "ACME", shares }.is_too_large() }

test is_too_large {
  0                  => false
  1_000_000_000_000  => false
  -1_000_000_000_000 => false
  1_000_000_000_001  => true
  -1_000_000_000_001 => true
  Int.max_value()    => true
  Int.min_value()    => true
}
