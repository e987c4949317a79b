import ./exits { Fill }
import ./feed { Level, Quote }

const now = Moment.from_seconds(1_800_000_000)

// Quotes 10 shares at each price.
fn quoting(venue: Str, bid: Int?, offer: Int?, age: Duration = 0s) -> Reply {
  quote = Quote {
    bid: bid.map(price => Level { price, size: 10 }),
    offer: offer.map(price => Level { price, size: 10 }),
    unix_micros: (now - age).micros(),
  }

  Reply { venue, main: :quote(quote) }
}

fn valued(symbol: Str, shares: Int, replies: [Reply]) -> ValuedHolding {
  value_holding(Holding { symbol, shares }, replies, now, 2s)
}

fn mark_and_cash(shares: Int, bid: Int?, offer: Int?) -> (i128?, i128) {
  holding = valued("ACME", shares, [quoting("A", bid, offer)])
  (holding.mark, holding.exit.cash)
}

test mark_and_cash {
  15, 100, 103   => (1_500, 1_000)
  -15, 100, 103  => (-1_545, -1_030)
  15, none, 103  => (none, 0)
  -15, 100, none => (none, 0)
  0, 100, 103    => (0, 0)
  0, none, none  => (0, 0)
}

test "a quote that's stale or dated too far ahead gives no mark and no fill" {
  replies = [
    quoting("A", 102, 102, age: each(2s + 1us, -2s - 1us)),
    quoting("B", 100, 103, age: 2s),
  ]
  long = valued("ACME", 15, replies)
  expect long.mark == 1_500 and long.exit.fills == [Fill { venue: "B", price: 100, shares: 10 }]
  short = valued("ACME", -15, replies)
  expect short.mark == -1_545 and short.exit.fills == [Fill { venue: "B", price: 103, shares: 10 }]
}

test "a mark and its fills come from the backup's quote only if the main one doesn't count" {
  backup = quoting("A", 102, 105).main
  on_main = [Reply { ..quoting("A", 101, none), backup }]
  expect valued("ACME", 15, on_main).exit.fills == [Fill { venue: "A", price: 101, shares: 10 }]
  expect valued("ACME", -15, on_main).exit == Exit { fills: [], cash: 0, uncovered: 15 }

  short = valued("ACME", -15, [Reply { ..quoting("A", 101, 104, age: 3s), backup }])
  expect short.mark == -1_575 and short.exit.fills == [Fill { venue: "A", price: 105, shares: 10 }]
}

test "each list keeps the holdings' order, and has no holding that nets to zero" {
  crossed = [quoting("A", 105, 103)]
  holdings = [
    valued("THIN", -11, crossed),
    valued("DARK", 5, []),
    valued("FLAT", 0, crossed),
    valued("LOCK", 1, [quoting("A", 7, 7)]),
    valued("GONE", 0, []),
    valued("ACME", 10, crossed),
    valued("BOLT", -1, [quoting("A", 20, none)]),
  ]

  expect add_up(copy holdings[..], now) == Valuation {
    holdings: copy holdings[..],
    total_mark: -1_133 + 7 + 1_050,
    total_cash: -1_030 + 7 + 1_050,
    unmarked: ["DARK", "BOLT"],
    uncovered: ["THIN", "DARK", "BOLT"],
    crossed: ["THIN", "ACME"],
    as_of: now,
  }
}
