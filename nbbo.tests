import sim
import ./src/book { Best }
import ./src/consolidation { Exclusion }
import ./src/screening { Reason }
import ./tests/helpers {
  FakeFeed, Script, at_main, fake_feed, level, numbered_names, silent, venues_named,
}

// Bids for 100 shares, and offers 200.
fn quoting(
  bid: Int,
  offer: Int,
  blocks: Duration = 0s,
  delay: Duration = 0s,
  age: Duration = 0s,
) -> Script {
  Script { bid: level(bid, 100), offer: level(offer, 200), blocks, delay, age }
}

// Each script comes with its venue's name.
fn view_of(scripts: [(Text, Script)], max_age: Duration = 2s, timeout: Duration = 500ms) -> Nbbo {
  with Feed = fake_feed(scripts.map(((name, script)) => (at_main(name), script))) {
    best_bid_offer("ACME", venues_named(scripts.map(((name, _)) => name)), max_age, timeout)
  }
}

test "the venues are asked at once, and named in the order they were given" {
  sim.set_max_delay(0ms)
  started = Clock.now()
  view = view_of([
    ("ARCA", quoting(100, 103, delay: 400ms)),
    ("BATS", quoting(99, 102, delay: 300ms)),
    ("IEX", quoting(100, 104, delay: 200ms)),
  ])

  expect view == Nbbo {
    bid: Best { price: 100, size: 200, venues: ["ARCA", "IEX"] },
    offer: Best { price: 102, size: 200, venues: ["BATS"] },
    market: :normal,
    excluded: [],
    on_backup: [],
    failing_backups: [],
    as_of: started + 400ms,
  }
}

test "a slow venue costs only itself and the timeout" {
  sim.set_max_delay(0ms)
  started = Clock.now()
  view = view_of([
    ("ARCA", quoting(105, 106, delay: each(501ms, 1h))),
    ("IEX", quoting(100, 101, delay: 499ms)),
  ])

  expect Clock.now() - started == 500ms
  expect view.bid == Best { price: 100, size: 100, venues: ["IEX"] }
  expect view.excluded == [Exclusion { venue: "ARCA", reason: :timed_out }]
}

test "the wait is as long as the caller's timeout, however short or long that is" {
  sim.set_max_delay(0ms)
  timeout = each(2ms, 999ms, 1.5s, 90s, 100h)
  started = Clock.now()
  scripts: List<(Text, Script)> = [
    ("ARCA", quoting(105, 106, delay: timeout + 1ms)),
    ("IEX", quoting(100, 101, delay: timeout - 1ms)),
  ]

  view = view_of(scripts, timeout * 2, timeout)
  expect Clock.now() - started == timeout
  expect view.bid?.venues == ["IEX"]
  expect view.excluded == [Exclusion { venue: "ARCA", reason: :timed_out }]
}

test "any number of silent venues cost one timeout between them" {
  sim.set_max_delay(0ms)
  started = Clock.now()
  view = view_of(numbered_names(300).map(name => (name, quoting(1, 2, delay: 1h))))
  expect Clock.now() - started == 500ms
  expect view.excluded.count(exclusion => exclusion.reason is :timed_out) == 300
}

test "a timeout is rounded up to a whole millisecond" {
  sim.set_max_delay(0ms)
  started = Clock.now()
  scripts: List<(Text, Script)> = [
    ("ARCA", quoting(105, 106, delay: 1h)),
    ("IEX", quoting(100, 101)),
  ]

  expect view_of(scripts, timeout: each(1us, 999us)).bid?.venues == ["IEX"]
  expect Clock.now() - started == 1ms
}

test "a timeout is compared with the limit before it's rounded up" {
  sim.set_max_delay(0ms)
  view = view_of([("A", Script { bid: level(100, 10) }), ("B", silent)], 900us, 100us)
  expect view.market == :empty
  expect view.excluded
    == [Exclusion { venue: "A", reason: :stale(1ms) }, Exclusion { venue: "B", reason: :timed_out }]
}

test "a feed that blocks doesn't keep the venues after it from being asked" {
  sim.set_max_delay(0ms)
  var scripts: List<(Text, Script)> = ["A", "C"].map(name => (name, quoting(100, 101)))
  scripts.insert(each(0, 1, 2), ("B", quoting(105, 106, blocks: 250ms)))
  view = view_of(scripts, timeout: 100ms)
  expect view.bid == Best { price: 100, size: 200, venues: ["A", "C"] }
  expect view.excluded == [Exclusion { venue: "B", reason: :timed_out }]
}

test "a venue that's asked after a feed has blocked still gets its whole timeout" {
  sim.set_max_delay(0ms)
  scripts: List<(Text, Script)> = [
    ("B", quoting(105, 106, blocks: 250ms)),
    ("A", quoting(100, 101, delay: 99ms)),
    ("C", quoting(105, 106, delay: 101ms)),
  ]

  view = view_of(scripts, timeout: 100ms)
  expect view.bid?.venues == ["A"]
  expect view.excluded == ["B", "C"].map(venue => Exclusion { venue, reason: :timed_out })
}

test "a quote can go stale while a slower venue is awaited" {
  sim.set_max_delay(0ms)
  view = view_of([("ARCA", quoting(105, 106, age: 1.9s)), ("IEX", quoting(100, 101, delay: 300ms))])

  expect view.bid?.venues == ["IEX"]
  expect view.excluded == [Exclusion { venue: "ARCA", reason: :stale(2.2s) }]
}

// Asks for a quote of this age, beside a venue that's silent or alone, and says why it's left out.
fn reason_after_waiting(age: Duration, has_silent_neighbor: Bool) -> Reason? {
  sim.set_max_delay(0ms)
  var scripts: List<(Text, Script)> = [("IEX", quoting(100, 101, age: age))]
  if has_silent_neighbor { scripts.push(("ARCA", quoting(99, 102, delay: 1h))) }

  view = view_of(scripts, max_age: 1s, timeout: 500ms)
  reason = view.excluded.first_where(exclusion => exclusion.venue == "IEX")?.reason
  expect (view.bid is none) == (reason is not none)
  reason
}

// By rule 7 in NOTES.md, a silent venue only costs a quote that has less than the timeout to spare.
test reason_after_waiting {
  600ms, false      => none
  1s, false         => none
  500ms, true       => none
  500ms + 1us, true => :stale(1s + 1us)
  600ms, true       => :stale(1.1s)
}

test "a venue with no quote is listed with its feed's explanation" with Feed = FakeFeed {} {
  view = best_bid_offer("ACME", venues_named(["IEX"]), 2s, 500ms)
  expect Feed.latest(venue: "IEX", host: "IEX.example", symbol: "ACME") called
  expect view.market == :empty
  expect view.excluded == [Exclusion { venue: "IEX", reason: :unavailable("not listed") }]
}

test "no venues make an empty market" {
  view = view_of([])
  expect view.market == :empty and view.excluded.is_empty()
}

test "a bad request is refused before any feed is asked" with Feed = FakeFeed {} {
  repeated = venues_named(["IEX", "ARCA", "IEX"])
  expect best_bid_offer("ACME", repeated, 2s, 1s) fails :duplicate_venue("IEX")

  venues = venues_named(["IEX"])
  expect best_bid_offer("ACME", venues, 2s, each(0s, -1s)) fails :timeout_not_positive
  expect best_bid_offer("ACME", venues, each(1s, 0s, -1s), 1s) fails :timeout_not_below_max_age
  expect Feed.latest never called
}

test "a refusal names the first venue that's repeated" with Feed = FakeFeed {} {
  venues = venues_named(["ARCA", "BATS", "IEX", "IEX", "BATS", "NYSE"])
  expect best_bid_offer("ACME", venues, 2s, 1s) fails :duplicate_venue("IEX")
}

test "names that differ only in case or spacing are different venues" {
  names: List<Text> = ["IEX", "iex", "IEX "]
  expect view_of(names.map(name => (name, quoting(100, 101)))).bid?.venues == names
}

test "venues may share a host" with Feed = FakeFeed {} {
  venues = ["ARCA", "IEX"].map(name => Venue { name, host: "vendor.example" })
  expect best_bid_offer("ACME", venues, 2s, 1s) succeeds
}

test "whatever goes wrong, each venue is either counted once or listed as left out" {
  scripts: List<(Text, Script)> =
    ["ARCA", "BATS", "IEX"].map(name => (name, quoting(100, 100, delay: 10ms)))
  simulate(() => {
    view = view_of(scripts)
    counted = view.bid?.venues else []
    left_out = view.excluded.map(exclusion => exclusion.venue)
    expect (counted + left_out).sorted() == ["ARCA", "BATS", "IEX"]
    expect (view.bid?.size else 0) == 100 * counted.size
    expect view.market == if counted.is_empty() { :empty } else { :locked }
  })
}

// With a timeout of 450 ms and a limit of 1 s, these are often late, stale or right at the limit.
type Tenths = Int where 0 <= it <= 11
type Price = Int where 1 <= it <= 3
data Sample { bid: Price, delay: Tenths, age: Tenths, is_down: Bool }

test "a venue's fate depends only on its own feed and on how long the call waited" (
  samples: List<Sample>,
) {
  sim.set_max_delay(0ms)
  names = numbered_names(samples.size)
  var fake = FakeFeed {}, waited = 0s
  for index, sample in samples {
    if sample.is_down { continue }
    delay = sample.delay * 100ms
    age = sample.age * 100ms
    fake.scripts[at_main(names[index])] = quoting(sample.bid, 9, delay: delay, age: age)
    waited = max(waited, min(delay, 450ms))
  }

  var excluded = List<Exclusion>(), counted = List<Text>(), best_bid: Int? = none
  for index, sample in samples {
    venue = names[index]
    age = (sample.age - sample.delay) * 100ms + waited
    if sample.is_down {
      excluded.push(Exclusion { venue, reason: :unavailable("not listed") })
    } else if sample.delay * 100ms > 450ms {
      excluded.push(Exclusion { venue, reason: :timed_out })
    } else if age > 1s {
      excluded.push(Exclusion { venue, reason: :stale(age) })
    } else {
      counted.push(venue)
      best_bid = max(best_bid else 0, sample.bid)
    }
  }

  started = Clock.now()
  view = with Feed = fake { best_bid_offer("ACME", venues_named(names), 1s, 450ms) }
  expect view.as_of == started + waited and Clock.now() == view.as_of
  expect view.excluded == excluded
  expect view.bid?.price == best_bid
  expect (view.offer?.venues else []) == counted
}
