// Compares both calls with a slow model, on generated venues and portfolios.

import sim
import ../nbbo { best_bid_offer, value_portfolio }
import ../src/book { Best, Market, Side }
import ../src/consolidation { Exclusion, FailingBackup, Fallback, Nbbo }
import ../src/exits { Exit, Fill }
import ../src/feed { Feed, Level, Venue }
import ../src/netting { Position }
import ../src/screening { Reason }
import ../src/valuation { Valuation, ValuedHolding }
import ./helpers { FakeFeed, Request, Script, at_main, level, numbered_names, venues_named }

const max_age = 1s
const timeout = 450ms

// With so few values, generated portfolios often net to zero, tie, cross and run out of quotes, and
// their quotes are often late, stale or right at the limit. Times are in tenths of a second.
type Symbol = acme | bolt | cork
type Price = Int where 1 <= it <= 3
type Quoted = Int where 1 <= it <= 3
type Held = Int where -6 <= it <= 6
type Delay = Int where 0 <= it <= 5
type Age = Int where 0 <= it <= 11
data Sample { bid: (Price, Quoted)?, offer: (Price, Quoted)?, delay: Delay, age: Age }

// What each of a venue's hosts says about each symbol.
data Samples { main: [Sample; 3], backup: [Sample; 3]? }

fn Sample.script(self) -> Script {
  Script {
    bid: @bid.map(((price, size)) => level(price, size)),
    offer: @offer.map(((price, size)) => level(price, size)),
    delay: @delay * 100ms,
    age: @age * 100ms,
  }
}

// The venues, their feed, and how long it takes to ask it about these symbols. All the backups
// share one host.
fn scenario(samples: [Samples], symbols: [Symbol]) -> (List<Venue>, FakeFeed, Duration) {
  backup_host = "vendor.example"
  var venues = venues_named(numbered_names(samples.size)), fake = FakeFeed {}
  for at, hosts in samples {
    if hosts.backup is not none { venues[at].backup = backup_host }
    for symbol in symbols {
      request = at_main(venues[at].name, symbol.name)
      fake.scripts[request] = hosts.main[Int(symbol)].script()
      backup = hosts.backup else continue
      fake.scripts[Request { ..request, host: backup_host }] = backup[Int(symbol)].script()
    }
  }

  slowest = fake.scripts.map((_, script) => script.delay).max() else 0s
  (venues, fake, min(slowest, timeout))
}

// Why this answer doesn't count, once the call has waited so long.
fn Sample.fault(self, waited: Duration) -> Reason? {
  if @delay * 100ms > timeout { return :timed_out }
  age = (@age - @delay) * 100ms + waited
  if age > max_age { :stale(age) } else { none }
}

// What each venue quotes on one side, at the first of its hosts whose answer counts.
fn model_levels(samples: [Samples], symbol: Symbol, side: Side, waited: Duration) -> List<Level?> {
  samples.map(hosts => {
    main = hosts.main[Int(symbol)]
    sample = if main.fault(waited) is none { main } else { (try hosts.backup)[Int(symbol)] }
    if sample.fault(waited) is not none { return none }
    if side is :bid { sample.script().bid } else { sample.script().offer }
  })
}

// Tries each price in turn, until somebody quotes it.
fn model_best(levels: [Level?], prices: [Int]) -> Best? {
  for price in prices {
    var best = Best { price, size: 0, venues: [] }
    for at, quoted in levels {
      if quoted is some(found) and found.price == price {
        best.size += found.size
        best.venues.push("V{at}")
      }
    }

    if best.size > 0 { return best }
  }

  none
}

fn model_market(bid: Best?, offer: Best?) -> Market {
  match (bid?.price, offer?.price) {
    (some(buy), some(sell)) if buy < sell => :normal
    (some(buy), some(sell)) if buy == sell => :locked
    (some(_), some(_)) => :crossed
    (none, none) => :empty
    else => :one_sided
  }
}

fn model_view(samples: [Samples], symbol: Symbol, started: Moment, waited: Duration) -> Nbbo {
  var excluded = List<Exclusion>(), on_backup = List<Fallback>()
  var failing_backups = List<FailingBackup>()
  for at, hosts in samples {
    venue = "V{at}"
    backup_fault = if hosts.backup is some(backup) {
      backup[Int(symbol)].fault(waited)
    } else {
      none
    }

    if backup_fault is some(reason) { failing_backups.push(FailingBackup { venue, reason }) }

    reason = hosts.main[Int(symbol)].fault(waited) else continue
    if hosts.backup is not none and backup_fault is none {
      on_backup.push(Fallback { venue, reason })
    } else {
      excluded.push(Exclusion { venue, reason })
    }
  }

  bid = model_best(model_levels(samples, symbol, :bid, waited), [3, 2, 1])
  offer = model_best(model_levels(samples, symbol, :offer, waited), [1, 2, 3])
  market = model_market(bid, offer)
  Nbbo { bid, offer, market, excluded, on_backup, failing_backups, as_of: started + waited }
}

// Trades one share at a time, each at the first venue with the best price that has any left.
fn model_exit(shares: Int, levels: [Level?]) -> Exit {
  var left = copy levels
  var exit = Exit { fills: [], cash: 0, uncovered: 0 }
  for _ in 0..shares.abs() {
    var best: (Int, Level)? = none
    for at, quoted in left {
      offered = quoted else continue
      is_better = if best is some((_, known)) {
        (offered.price - known.price) * shares > 0
      } else {
        true
      }

      if offered.size > 0 and is_better { best = (at, offered) }
    }

    (at, taken) = best else {
      exit.uncovered += 1
      continue
    }

    left[at] = level(taken.price, taken.size - 1)
    exit.cash += taken.price * shares.sign()
    if exit.fills.last()?.venue != "V{at}" {
      exit.fills.push(Fill { venue: "V{at}", price: taken.price, shares: 0 })
    }

    exit.fills[exit.fills.size - 1].shares += 1
  }

  exit
}

test "best_bid_offer gives the same view as the model" (samples: List<Samples>) {
  sim.set_max_delay(0ms)
  (venues, fake, waited) = scenario(samples, [:acme])
  started = Clock.now()
  view = with Feed = fake { best_bid_offer("acme", venues, max_age, timeout) }
  expect Clock.now() == started + waited
  expect view == model_view(samples, :acme, started, waited)
}

test "value_portfolio agrees with a model that trades one share at a time" (
  positions: List<(Symbol, Held)>,
  samples: List<Samples>,
) {
  sim.set_max_delay(0ms)
  var symbols = List<Symbol>()
  for (symbol, _) in positions { symbols.push_unique(symbol) }
  (venues, fake, waited) = scenario(samples, symbols)

  started = Clock.now()
  listed = positions.map(((symbol, shares)) => Position { symbol: symbol.name, shares })
  valuation = with Feed = fake { value_portfolio(listed, venues, max_age, timeout) }

  expect valuation.as_of == started + waited and Clock.now() == valuation.as_of
  expect valuation.holdings.size == symbols.size
  expect Feed.latest.calls.size == fake.scripts.size

  var expected = Valuation {
    ..valuation,
    total_mark: 0,
    total_cash: 0,
    unmarked: [],
    uncovered: [],
    crossed: [],
  }

  for at, symbol in symbols {
    shares = positions.sum(((held, count)) => if held == symbol { Int(count) } else { 0 })
    view = model_view(samples, symbol, started, waited)
    side: Side = if shares > 0 { :bid } else { :offer }
    exit = model_exit(shares, model_levels(samples, symbol, side, waited))
    mark: i128? = if shares == 0 { 0 } else { exit.fills.first().map(best => best.price * shares) }
    expect valuation.holdings[at] == ValuedHolding { symbol: symbol.name, shares, view, mark, exit }

    if mark is some(amount) {
      expected.total_mark += amount
    } else {
      expected.unmarked.push(symbol.name)
    }

    expected.total_cash += exit.cash
    if exit.uncovered > 0 { expected.uncovered.push(symbol.name) }
    if shares != 0 and view.market == :crossed { expected.crossed.push(symbol.name) }
  }

  expect valuation == expected
}
