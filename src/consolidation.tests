import ../tests/helpers { level }
import ./feed { Level }

const now = Moment.from_seconds(1_800_000_000)

fn quoting(venue: Str, bid: Level?, offer: Level?, age: Duration = 0s) -> Reply {
  Reply { venue, main: :quote(Quote { bid, offer, unix_micros: (now - age).micros() }) }
}

test "a stale quote neither sets a price nor adds to a size" {
  replies = [
    quoting("ARCA", level(105, 900), level(102, 900), age: 3s),
    quoting("BATS", level(100, 10), level(102, 20)),
    Reply { venue: "EDGX", main: :timed_out },
    quoting("IEX", level(100, 5), level(103, 1), age: 2s),
  ]

  expect consolidate(replies, now, 2s) == Nbbo {
    bid: Best { price: 100, size: 15, venues: ["BATS", "IEX"] },
    offer: Best { price: 102, size: 20, venues: ["BATS"] },
    market: :normal,
    excluded: [
      Exclusion { venue: "ARCA", reason: :stale(3s) },
      Exclusion { venue: "EDGX", reason: :timed_out },
    ],
    on_backup: [],
    failing_backups: [],
    as_of: now,
  }
}

test "a venue that quotes one side or neither isn't left out" {
  view = consolidate([quoting("ARCA", level(100, 1), none), quoting("IEX", none, none)], now, 2s)
  expect view.market == :one_sided and view.excluded.is_empty()
}

test "a venue that crosses itself crosses the market" {
  expect consolidate([quoting("ARCA", level(101, 1), level(100, 1))], now, 2s).market == :crossed
}

fn bidding(price: Int, age: Duration = 0s) -> Answer {
  quoting("IEX", level(price, 10), none, age).main
}

// A lone venue's best bid, why it's on its backup, and why it's left out.
fn outcome(main: Answer, backup: Answer) -> (Int?, List<Reason>, List<Reason>) {
  view = consolidate([Reply { venue: "IEX", main, backup }], now, 2s)
  (view.bid?.price, view.on_backup.map(each => each.reason), view.excluded.map(each => each.reason))
}

test outcome {
  bidding(100, 2s), bidding(102)          => (100, [], [])
  bidding(100), :timed_out                => (100, [], [])
  bidding(100, 2s + 1us), bidding(99, 2s) => (99, [:stale(2s + 1us)], [])
  bidding(100, -3s), bidding(99, -2s)     => (99, [:future_dated(3s)], [])
  :timed_out, bidding(99)                 => (99, [:timed_out], [])
  :malformed, bidding(99)                 => (99, [:invalid_quote], [])
  :unavailable("down"), bidding(99)       => (99, [:unavailable("down")], [])
  :malformed, bidding(99, 2s + 1us)       => (none, [], [:invalid_quote])
  :malformed, bidding(99, -2s - 1us)      => (none, [], [:invalid_quote])
  bidding(100, 3s), :unavailable("down")  => (none, [], [:stale(3s)])
}

test "a quote with neither side counts, from either host" {
  empty = quoting("IEX", none, none).main
  expect outcome(empty, bidding(99)) == (none, [], [])
  expect outcome(:timed_out, empty) == (none, [:timed_out], [])
}

// Why a lone venue's backup is listed as failing. Its main host's answer makes no difference.
fn backup_faults(backup: Answer?) -> List<Reason> {
  main: Answer = each(bidding(100), bidding(100, 3s), :unavailable("main is down"))
  view = consolidate([Reply { venue: "IEX", main, backup }], now, 2s)
  view.failing_backups.map(each => each.reason)
}

test backup_faults {
  none                            => []
  bidding(99, 2s)                 => []
  bidding(99, -2s)                => []
  quoting("IEX", none, none).main => []
  bidding(99, 2s + 1us)           => [:stale(2s + 1us)]
  bidding(99, -2s - 1us)          => [:future_dated(2s + 1us)]
  :timed_out                      => [:timed_out]
  :malformed                      => [:invalid_quote]
  :unavailable("down")            => [:unavailable("down")]
}

// With so few prices and ages, generated venues often tie, lock, cross and sit on the limit.
type Price = Int where 1 <= it <= 4
type Shares = Int where 1 <= it <= 1_000
type Seconds = Int where -3 <= it <= 3
data Sample { bid: (Price, Shares)?, offer: (Price, Shares)?, age: Seconds, is_silent: Bool }

fn Sample.counts(self) -> Bool { not @is_silent and @age.abs() <= 2 }

// Tries each price in turn, from the most attractive, until somebody quotes it.
fn model_best(samples: [Sample], side: Side) -> Best? {
  prices = if side is :bid { [4, 3, 2, 1] } else { [1, 2, 3, 4] }
  for price in prices {
    var best = Best { price, size: 0, venues: [] }
    for index, sample in samples {
      (quoted, shares) = (if side is :bid { sample.bid } else { sample.offer }) else continue
      if sample.counts() and quoted == price {
        best.size += shares
        best.venues.push("{index}")
      }
    }

    if best.size > 0 { return best }
  }

  none
}

fn Sample.reply(self, venue: Str) -> Reply {
  if @is_silent { return Reply { venue, main: :timed_out } }
  quoting(venue, @bid.map(b => level(b.0, b.1)), @offer.map(o => level(o.0, o.1)), @age * 1s)
}

data Hosts { main: Sample, backup: Sample? }

test "agrees with a search of every price" (venues: List<Hosts>) {
  var replies = List<Reply>(), samples = List<Sample>(), on_backup = List<Text>()
  var failing = List<Text>()
  for index, hosts in venues {
    if hosts.backup is some(spare) and not spare.counts() { failing.push("{index}") }
    backup = hosts.backup.map(sample => sample.reply("{index}").main)
    replies.push(Reply { ..hosts.main.reply("{index}"), backup })
    if not hosts.main.counts() and hosts.backup is some(spare) {
      samples.push(spare)
      if spare.counts() { on_backup.push("{index}") }
    } else {
      samples.push(hosts.main)
    }
  }

  view = consolidate(replies, now, 2s)
  bid = model_best(samples, :bid)
  offer = model_best(samples, :offer)
  expect view.bid == bid and view.offer == offer

  spread = if bid is some(buy) and offer is some(sell) { sell.price - buy.price } else { none }
  expect (view.market == :locked) == (spread == 0)
  expect (view.market == :crossed) == (spread is some(ticks) and ticks < 0)

  var left_out = List<Text>()
  for index, sample in samples {
    if not sample.counts() { left_out.push("{index}") }
  }

  expect view.excluded.map(exclusion => exclusion.venue) == left_out
  expect view.on_backup.map(fallback => fallback.venue) == on_backup
  expect view.failing_backups.map(listed => listed.venue) == failing
}
