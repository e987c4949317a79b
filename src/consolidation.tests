import ./feed { Level }

const now = Moment.from_seconds(1_800_000_000)

fn quoting(venue: Str, bid: Level?, offer: Level?, age: Duration = 0s) -> Reply {
  Reply { venue, answer: :quote(Quote { bid, offer, unix_micros: (now - age).micros() }) }
}

fn level(price: Int, size: Int) -> Level { Level { price, size } }

test "a stale quote neither sets a price nor adds to a size" {
  replies = [
    quoting("ARCA", level(105, 900), level(102, 900), age: 3s),
    quoting("BATS", level(100, 10), level(102, 20)),
    Reply { venue: "EDGX", answer: :timed_out },
    quoting("IEX", level(100, 5), level(103, 1), age: 2s),
  ]

  expect consolidate(replies, now, 2s) == Nbbo {
    bid: Best { price: 100, size: 15, venues: ["BATS", "IEX"] },
    offer: Best { price: 102, size: 20, venues: ["BATS"] },
    market: :normal,
    excluded: [
      Exclusion { venue: "ARCA", reason: :stale(3s) },
      Exclusion { venue: "EDGX", reason: :timed_out },
    ],
    as_of: now,
  }
}

test "a venue that quotes one side or neither isn't left out" {
  view = consolidate([quoting("ARCA", level(100, 1), none), quoting("IEX", none, none)], now, 2s)
  expect view.market == :one_sided and view.excluded.is_empty()
}

test "a venue that crosses itself crosses the market" {
  expect consolidate([quoting("ARCA", level(101, 1), level(100, 1))], now, 2s).market == :crossed
}

// With so few prices and ages, generated venues often tie, lock, cross and sit on the limit.
type Price = Int where 1 <= it <= 4
type Shares = Int where 1 <= it <= 1_000
type Seconds = Int where -3 <= it <= 3
data Sample { bid: (Price, Shares)?, offer: (Price, Shares)?, age: Seconds, is_silent: Bool }

fn Sample.counts(self) -> Bool { not @is_silent and @age.abs() <= 2 }

// Tries each price in turn, from the most attractive, until somebody quotes it.
fn model_best(samples: [Sample], side: Side) -> Best? {
  prices = if side is :bid { [4, 3, 2, 1] } else { [1, 2, 3, 4] }
  for price in prices {
    var best = Best { price, size: 0, venues: [] }
    for index, sample in samples {
      (quoted, shares) = (if side is :bid { sample.bid } else { sample.offer }) else continue
      if sample.counts() and quoted == price {
        best.size += shares
        best.venues.push("{index}")
      }
    }

    if best.size > 0 { return best }
  }

  none
}

fn Sample.reply(self, venue: Str) -> Reply {
  if @is_silent { return Reply { venue, answer: :timed_out } }
  quoting(venue, @bid.map(b => level(b.0, b.1)), @offer.map(o => level(o.0, o.1)), @age * 1s)
}

test "agrees with a search of every price" (samples: List<Sample>) {
  view = consolidate(List.filled_by(samples.size, i => samples[i].reply("{i}")), now, 2s)
  bid = model_best(samples, :bid)
  offer = model_best(samples, :offer)
  expect view.bid == bid and view.offer == offer

  spread = if bid is some(buy) and offer is some(sell) { sell.price - buy.price } else { none }
  expect (view.market == :locked) == (spread == 0)
  expect (view.market == :crossed) == (spread is some(ticks) and ticks < 0)

  var left_out = List<Text>()
  for index, sample in samples {
    if not sample.counts() { left_out.push("{index}") }
  }

  expect view.excluded.map(exclusion => exclusion.venue) == left_out
}
