// Tests `value_portfolio`, starting with the cases in its ticket.

import sim
import tasks
import ../nbbo { BadPortfolio, best_bid_offer, value_portfolio }
import ../src/consolidation { Exclusion, FailingBackup, Fallback, Nbbo, Reply }
import ../src/exits { Exit, Fill }
import ../src/feed { Feed, Level, Quote, Venue }
import ../src/netting { Position }
import ../src/screening { Reason }
import ../src/valuation { Valuation, ValuedHolding }

// How a fake venue answers for one symbol. It makes its quote `age` before it answers.
data Script { bid: Level? = none, offer: Level? = none, delay: Duration = 0s, age: Duration = 0s }

fn Script.quote(self) -> Quote {
  Quote { bid: @bid, offer: @offer, unix_micros: (Clock.now() - @age).micros() }
}

// Its scripts are by venue and symbol. Anything else is unavailable.
type FakeFeed { scripts: Map<(Text, Text), Script>, backups: Map<(Text, Text), Script> = Map() }

FakeFeed is Feed {
  fn latest(self, venue: Str, host: Str, symbol: Str) -> Feed.latest {
    scripts = if host == "backup" { @backups } else { @scripts }
    script = scripts.get((venue, symbol)) else return :unavailable("not listed")
    if script.delay > 0s and tasks.sleep(script.delay) is not :woke { return :canceled }
    :quote(script.quote())
  }
}

fn level(price: Int, size: Int) -> Level { Level { price, size } }
fn fill(venue: Str, shares: Int, price: Int) -> Fill { Fill { venue, price, shares } }

// The ticket's quotes, after some changes.
fn usual_feed(changes: [(Text, Text, Script)] = []) -> FakeFeed {
  var scripts = Map<(Text, Text), Script>()
  scripts[("A", "ACME")] = Script { bid: level(100, 300), offer: level(103, 200) }
  scripts[("B", "ACME")] = Script { bid: level(101, 100), offer: level(104, 500) }
  scripts[("C", "ACME")] = Script { bid: level(100, 400), offer: level(103, 100) }
  scripts[("A", "BOLT")] = Script { bid: level(20, 10) }
  for (venue, symbol, script) in changes { scripts[(venue, symbol)] = script }
  FakeFeed { scripts }
}

fn venues_named(names: [Text]) -> List<Venue> {
  names.map(name => Venue { name, host: "{name}.example" })
}

fn value(
  positions: [(Text, Int)],
  venues: [Text] = ["A", "B", "C"],
  max_age: Duration = 2s,
  timeout: Duration = 250ms,
) -> Valuation {
  sim.set_max_delay(0ms)
  listed = positions.map(((symbol, shares)) => Position { symbol, shares })
  value_portfolio(listed, venues_named(venues), max_age, timeout)
}

fn lists(valuation: Valuation) -> (List<Text>, List<Text>, List<Text>) {
  (valuation.unmarked, valuation.uncovered, valuation.crossed)
}

with Feed = usual_feed()

test "a long is marked at the best bid, and sells into the bids" {
  valuation = value([("ACME", 500)])
  acme = valuation.holdings[0]
  expect acme.symbol == "ACME" and acme.shares == 500 and acme.mark == 50_500
  expect acme.exit == Exit {
    fills: [fill("B", 100, 101), fill("A", 300, 100), fill("C", 100, 100)],
    cash: 50_100,
    uncovered: 0,
  }

  expect lists(valuation) == ([], [], [])
}

test "a short is marked at the best offer, and buys from the offers until they run out" {
  valuation = value([("ACME", -1_000)])
  expect valuation.holdings[0].mark == -103_000
  expect valuation.holdings[0].exit == Exit {
    fills: [fill("A", 200, 103), fill("C", 100, 103), fill("B", 500, 104)],
    cash: -82_900,
    uncovered: 200,
  }

  expect lists(valuation) == ([], ["ACME"], [])
}

test "positions are netted, and a holding with no mark is listed" {
  valuation = value([("ACME", 700), ("BOLT", -50), ("ACME", -200)])
  expect Feed.latest.calls.size == 6
  expect valuation.holdings.size == 2
  expect valuation.holdings[0] == value([("ACME", 500)]).holdings[0]

  bolt = valuation.holdings[1]
  expect bolt.symbol == "BOLT" and bolt.shares == -50 and bolt.view.market == :one_sided
  expect bolt.view.excluded.map(exclusion => exclusion.venue) == ["B", "C"]
  expect bolt.mark is none and bolt.exit == Exit { fills: [], cash: 0, uncovered: 50 }
  expect valuation.total_mark == 50_500 and valuation.total_cash == 50_100
  expect lists(valuation) == (["BOLT"], ["BOLT"], [])
}

test "waiting for one symbol ages every quote, but costs no other symbol its venue"
    with Feed = usual_feed([
      ("B", "ACME", Script { bid: level(101, 100), offer: level(104, 500), age: 1.9s }),
      ("C", "BOLT", Script { delay: 1h }),
    ]) {
  started = Clock.now()
  valuation = value([("ACME", 500), ("BOLT", 10)])
  expect Clock.now() - started == 250ms and valuation.as_of == Clock.now()
  expect valuation.holdings.all(holding => holding.view.as_of == valuation.as_of)

  acme = valuation.holdings[0]
  expect acme.view.excluded == [Exclusion { venue: "B", reason: :stale(2.15s) }]
  expect acme.mark == 50_000 and acme.exit.cash == 50_000
  expect acme.exit.fills == [fill("A", 300, 100), fill("C", 200, 100)]

  bolt = valuation.holdings[1]
  expect bolt.view.excluded == [
    Exclusion { venue: "B", reason: :unavailable("not listed") },
    Exclusion { venue: "C", reason: :timed_out },
  ]

  expect bolt.mark == 200 and bolt.exit.cash == 200
  expect valuation.total_mark == 50_200 and valuation.total_cash == 50_200
}

fn crossed_feed() -> FakeFeed {
  usual_feed([("B", "ACME", Script { bid: level(105, 100), offer: level(106, 500) })])
}

test "a crossed symbol is valued as usual, and listed" with Feed = crossed_feed() {
  valuation = value([("ACME", 500)])
  expect valuation.holdings[0].mark == 52_500
  expect valuation.holdings[0].exit.fills
    == [fill("B", 100, 105), fill("A", 300, 100), fill("C", 100, 100)]
  expect valuation.total_mark == 52_500 and valuation.total_cash == 50_500
  expect lists(valuation) == ([], [], ["ACME"])
}

test "a holding that nets to zero is asked for, but is on no list" with Feed = crossed_feed() {
  valuation = value([("ACME", 500), ("ACME", -500)])
  acme = valuation.holdings[0]
  expect Feed.latest.calls.size == 3 and acme.view.market == :crossed
  expect acme.mark == 0 and acme.exit == Exit { fills: [], cash: 0, uncovered: 0 }
  expect lists(valuation) == ([], [], [])
}

const trillion = 1_000_000_000_000

test "a net may be larger than any position, and its figures are exact"
    with Feed = usual_feed([("A", "ACME", Script { bid: level(trillion, trillion) })]) {
  acme = value([("ACME", trillion), ("ACME", trillion)], ["A"]).holdings[0]
  expect acme.shares == 2 * trillion and acme.mark == 2_000_000_000_000_000_000_000_000
  expect acme.exit.cash == 1_000_000_000_000_000_000_000_000 and acme.exit.uncovered == trillion
}

test "a position that's too large is refused by name, even if another cancels it" {
  shares = each(trillion + 1, -(trillion + 1))
  expect value([("ACME", shares)], ["A"]) fails :position_too_large("ACME")
  expect value([
    ("BOLT", 1),
    ("ACME", shares),
    ("ACME", -shares),
    ("BOLT", shares),
  ]) fails :position_too_large("ACME")
  expect Feed.latest never called
}

test "an empty portfolio is worth nothing, and asks nothing" {
  expect value([]) == Valuation {
    holdings: [],
    total_mark: 0,
    total_cash: 0,
    unmarked: [],
    uncovered: [],
    crossed: [],
    as_of: Clock.now(),
  }

  expect Feed.latest never called
}

test "what best_bid_offer refuses is refused first, even for an empty portfolio" {
  positions: List<(Text, Int)> = each([], [("ACME", 1)], [("ACME", trillion + 1)])
  expect value(positions, ["A", "B", "A"]) fails :bad_request(:duplicate_venue("A"))
  expect value(positions, timeout: 2s) fails :bad_request(:timeout_not_below_max_age)
  expect value(positions, timeout: 0s) fails :bad_request(:timeout_not_positive)
  expect Feed.latest never called
}

fn long_one_of_each(count: Size) -> List<(Text, Int)> { List.filled_by(count, i => ("S{i}", 1)) }
fn numbered_venues(count: Size) -> List<Text> { List.filled_by(count, i => "V{i}") }

test "more than 20,000 requests are refused, after any position that's too large" {
  expect value(long_one_of_each(1_251), numbered_venues(16)) fails :too_many_requests(1_251, 16)
  expect value(long_one_of_each(20_001), ["A"]) fails :too_many_requests(20_001, 1)
  expect value(
    long_one_of_each(1_251) + [("ACME", trillion + 1)],
    numbered_venues(16),
  ) fails :position_too_large("ACME")
  expect Feed.latest never called
}

test "with no venues, any number of holdings is accepted, and none has a mark" {
  valuation = value(long_one_of_each(20_001), [])
  expect valuation.unmarked.size == 20_001 and valuation.uncovered == valuation.unmarked
  expect valuation.holdings.all(holding => holding.view.market == :empty)
}

test "each refusal says what's wrong" {
  expect "{BadPortfolio.bad_request(:duplicate_venue("A"))}"
    == "the venue A is listed more than once"
  expect "{BadPortfolio.position_too_large("ACME")}"
    == "a position in ACME has more than 1000000000000 shares"
  expect "{BadPortfolio.too_many_requests(1_251, 16)}"
    == "1251 holdings times 16 venues is more than 20000 requests"
}

test "any number of silent requests cost one timeout between them" {
  var scripts = Map<(Text, Text), Script>()
  for (symbol, _) in long_one_of_each(100) {
    scripts[("V0", symbol)] = Script { bid: level(100, 10) }
    scripts[("V1", symbol)] = Script { delay: 1h }
  }

  started = Clock.now()
  valuation = with Feed = FakeFeed { scripts } { value(long_one_of_each(100), numbered_venues(2)) }
  expect Clock.now() - started == 250ms and valuation.total_cash == 10_000
  silent: List<Exclusion> = [Exclusion { venue: "V1", reason: :timed_out }]
  expect valuation.holdings.all(holding => holding.view.excluded == silent)
}

test "whatever goes wrong, each venue either fills from its own quote or is listed as left out" {
  var scripts = Map<(Text, Text), Script>()
  for venue in ["A", "B"] {
    scripts[(venue, "ACME")] = Script { bid: level(100, 1), delay: 10ms }
    scripts[(venue, "BOLT")] = Script { bid: level(20, 1), delay: 10ms }
  }

  positions = ["ACME", "BOLT"].map(symbol => Position { symbol, shares: 2 })
  simulate(() => {
    valuation = with Feed = FakeFeed { scripts } {
      value_portfolio(positions, venues_named(["A", "B"]), 2s, 250ms)
    }

    for at, holding in valuation.holdings {
      filled = holding.exit.fills.map(each => each.venue)
      left_out = holding.view.excluded.map(exclusion => exclusion.venue)
      expect (filled + left_out).sorted() == ["A", "B"]
      expect holding.exit.cash == filled.size * [100, 20][at]
      expect valuation.unmarked.has(holding.symbol) == filled.is_empty()
    }
  })
}

// With so few values, generated portfolios often net to zero, tie, cross and run out of quotes.
// With a timeout of 450 ms and a limit of 1 s, their quotes are often late, stale or right at the
// limit.
type Symbol = acme | bolt | cork
type Price = Int where 1 <= it <= 3
type Quoted = Int where 1 <= it <= 3
type Held = Int where -6 <= it <= 6
type Delay = Int where 0 <= it <= 5
type Age = Int where 0 <= it <= 11
data Sample { bid: (Price, Quoted)?, offer: (Price, Quoted)?, delay: Delay, age: Age }

// What each of a venue's hosts says about each symbol.
data Samples { main: [Sample; 3], backup: [Sample; 3]? }

fn Sample.script(self) -> Script {
  Script {
    bid: @bid.map(((price, size)) => level(price, size)),
    offer: @offer.map(((price, size)) => level(price, size)),
    delay: @delay * 100ms,
    age: @age * 100ms,
  }
}

// The same script, with the age that its quote has once the call has waited this long.
fn Script.after(self, waited: Duration) -> Script { Script { ..self, age: @age - @delay + waited } }

fn Script.counts(self) -> Bool { @delay <= 450ms and @age <= 1s }

// Why it doesn't count.
fn Script.reason(self) -> Reason {
  if @delay > 450ms { :timed_out } else { :stale(@age) }
}

// Trades one share at a time, each at the first venue with the best price that has any left.
fn model_exit(shares: Int, scripts: [Script]) -> Exit {
  var left = scripts.map(script => {
    if not script.counts() { return none }
    if shares > 0 { script.bid } else { script.offer }
  })

  var exit = Exit { fills: [], cash: 0, uncovered: 0 }
  for _ in 0..shares.abs() {
    var best: (Int, Level)? = none
    for at, quoted in left {
      offered = quoted else continue
      is_better = if best is some((_, known)) {
        (offered.price - known.price) * shares > 0
      } else {
        true
      }

      if offered.size > 0 and is_better { best = (at, offered) }
    }

    (at, taken) = best else {
      exit.uncovered += 1
      continue
    }

    left[at] = level(taken.price, taken.size - 1)
    exit.cash += taken.price * shares.sign()
    if exit.fills.last()?.venue != "V{at}" { exit.fills.push(fill("V{at}", 0, taken.price)) }
    exit.fills[exit.fills.size - 1].shares += 1
  }

  exit
}

// The view that best_bid_offer makes of these answers, from venues with no backups.
fn model_view(scripts: [Script]) -> Nbbo {
  replies = List.filled_by(scripts.size, at => {
    script = scripts[at]
    Reply {
      venue: "V{at}",
      main: if script.delay > 450ms { :timed_out } else { :quote(script.quote()) },
    }
  })

  consolidation.consolidate(replies, Clock.now(), 1s)
}

// The answer that each venue is judged by, and the venues for which that's the backup's.
fn model_choice(
  fake: FakeFeed,
  venues: [Venue],
  symbol: Str,
  waited: Duration,
) -> (List<Script>, List<Fallback>) {
  var answers = List<Script>(), on_backup = List<Fallback>()
  for venue in venues {
    main = fake.scripts[(venue.name, symbol)].after(waited)
    backup = fake.backups.get((venue.name, symbol)).map(script => script.after(waited))
    if not main.counts() and backup is some(spare) and spare.counts() {
      answers.push(spare)
      on_backup.push(Fallback { venue: venue.name, reason: main.reason() })
    } else {
      answers.push(main)
    }
  }

  (answers, on_backup)
}

fn model_failing(
  fake: FakeFeed,
  venues: [Venue],
  symbol: Str,
  waited: Duration,
) -> List<FailingBackup> {
  venues.filter_map(venue => {
    backup = (try fake.backups.get((venue.name, symbol))).after(waited)
    if backup.counts() {
      none
    } else {
      FailingBackup { venue: venue.name, reason: backup.reason() }
    }
  })
}

// The venues, their feed, and how long it takes to ask it about these symbols.
fn scenario(samples: [Samples], symbols: [Symbol]) -> (List<Venue>, FakeFeed, Duration) {
  var venues = venues_named(numbered_venues(samples.size))
  var fake = FakeFeed { scripts: Map() }, slowest = 0s
  for at, hosts in samples {
    if hosts.backup is not none { venues[at].backup = "backup" }
    for symbol in symbols {
      main = hosts.main[Int(symbol)].script()
      fake.scripts[(venues[at].name, symbol.name)] = main
      slowest = max(slowest, main.delay)
      backup = (hosts.backup else continue)[Int(symbol)].script()
      fake.backups[(venues[at].name, symbol.name)] = backup
      slowest = max(slowest, backup.delay)
    }
  }

  (venues, fake, min(slowest, 450ms))
}

test "best_bid_offer chooses the same hosts as the model" (samples: List<Samples>) {
  sim.set_max_delay(0ms)
  (venues, fake, waited) = scenario(samples, [:acme])
  started = Clock.now()
  view = with Feed = fake { best_bid_offer("acme", venues, 1s, 450ms) }
  expect Clock.now() == started + waited

  (answers, on_backup) = model_choice(fake, venues, "acme", waited)
  failing_backups = model_failing(fake, venues, "acme", waited)
  expect view == Nbbo { ..model_view(answers), on_backup, failing_backups }
}

test "agrees with a model that trades one share at a time" (
  positions: List<(Symbol, Held)>,
  samples: List<Samples>,
) {
  sim.set_max_delay(0ms)
  var symbols = List<Symbol>()
  for (symbol, _) in positions { symbols.push_unique(symbol) }
  (venues, fake, waited) = scenario(samples, symbols)

  started = Clock.now()
  listed = positions.map(((symbol, shares)) => Position { symbol: symbol.name, shares })
  valuation = with Feed = fake { value_portfolio(listed, venues, 1s, 450ms) }

  expect valuation.as_of == started + waited and Clock.now() == valuation.as_of
  expect valuation.holdings.size == symbols.size
  expect Feed.latest.calls.size == fake.scripts.size + fake.backups.size

  var expected = Valuation { ..value([]), holdings: valuation.holdings }
  for at, symbol in symbols {
    shares = positions.sum(((held, count)) => if held == symbol { Int(count) } else { 0 })
    (answers, on_backup) = model_choice(fake, venues, symbol.name, waited)
    failing_backups = model_failing(fake, venues, symbol.name, waited)
    view = Nbbo { ..model_view(answers), on_backup, failing_backups }
    exit = model_exit(shares, answers)
    mark: i128? = if shares == 0 { 0 } else { exit.fills.first().map(best => best.price * shares) }
    expect valuation.holdings[at] == ValuedHolding { symbol: symbol.name, shares, view, mark, exit }

    if mark is some(amount) {
      expected.total_mark += amount
    } else {
      expected.unmarked.push(symbol.name)
    }

    expected.total_cash += exit.cash
    if exit.uncovered > 0 { expected.uncovered.push(symbol.name) }
    if shares != 0 and view.market == :crossed { expected.crossed.push(symbol.name) }
  }

  expect valuation == expected
}
