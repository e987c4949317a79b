// Tests venues that have a backup host.

import sim
import ../nbbo { best_bid_offer, value_portfolio }
import ../src/book { Best }
import ../src/consolidation { Exclusion, FailingBackup, Fallback, Nbbo }
import ../src/exits { Exit }
import ../src/feed { Feed, Venue }
import ./helpers {
  FakeFeed, Request, Script, at_backup, at_main, down, fake_feed, fill, level, long_one_of_each,
  numbered_names, position, silent, venues_named,
}

const venues = venues_named(["A", "B", "C"], with_backups: ["B"])

const b_main = Script { bid: level(101, 100), offer: level(104, 500) }
const b_backup = Script { bid: level(102, 80), offer: level(105, 60) }

// `main` and `backup` are for ACME at B's two hosts.
fn usual_feed(main: Script = b_main, backup: Script = b_backup) -> FakeFeed {
  fake_feed([
    (at_main("A"), Script { bid: level(100, 300), offer: level(103, 200) }),
    (at_main("B"), main),
    (at_backup("B"), backup),
    (at_main("C"), Script { bid: level(100, 400), offer: level(103, 100) }),
    (at_main("B", "BOLT"), Script { bid: level(20, 10) }),
    (at_backup("B", "BOLT"), Script { bid: level(21, 10) }),
  ])
}

with Feed = usual_feed()

// Also checks what B never changes, and that a portfolio gets the same view.
fn view_of(main: Script, backup: Script = b_backup) -> Nbbo {
  sim.set_max_delay(0ms)
  with Feed = usual_feed(main, backup) {
    valuation = value_portfolio([position("ACME", 1)], venues, 2s, 250ms)
    view = best_bid_offer("ACME", venues, 2s, 250ms)
    expect view.offer == Best { price: 103, size: 300, venues: ["A", "C"] }
    expect view.market == :normal
    expect valuation.holdings[0].view == Nbbo { ..view, as_of: valuation.as_of }
    view
  }
}

const from_main = Best { price: 101, size: 100, venues: ["B"] }
const from_backup = Best { price: 102, size: 80, venues: ["B"] }
const without_b = Best { price: 100, size: 700, venues: ["A", "C"] }

test "a main quote that counts stands, though the backup's price is better" {
  view = view_of(b_main)
  expect view.bid == from_main and view.excluded.is_empty() and view.on_backup.is_empty()
}

test "a venue whose main host is down counts by its backup" {
  view = view_of(down)
  expect view.bid == from_backup and view.excluded.is_empty()
  expect view.on_backup == [Fallback { venue: "B", reason: :unavailable("down") }]
}

test "a venue whose main quote is stale counts by its backup" {
  view = view_of(Script { ..b_main, age: 5s })
  expect view.bid == from_backup and view.excluded.is_empty()
  expect view.on_backup == [Fallback { venue: "B", reason: :stale(5s) }]
}

test "if neither answer counts, the venue is left out once, with the main host's reason" {
  view = view_of(down, each(Script { ..b_backup, age: 5s }, silent))
  expect view.bid == without_b and view.on_backup.is_empty()
  expect view.excluded == [Exclusion { venue: "B", reason: :unavailable("down") }]
}

test "a side that the main quote lacks isn't filled in from the backup" {
  view = view_of(Script { ..b_main, bid: none })
  expect view.bid == without_b and view.excluded.is_empty() and view.on_backup.is_empty()
}

test "in a portfolio, a venue falls back for each symbol by itself" with Feed = usual_feed(down) {
  positions = [position("ACME", 500), position("BOLT", 10)]
  valuation = value_portfolio(positions, venues, 2s, 250ms)
  expect valuation.total_mark == 51_200 and valuation.total_cash == 50_360

  acme = valuation.holdings[0]
  expect acme.mark == 51_000 and acme.exit.cash == 50_160
  expect acme.view.on_backup == [Fallback { venue: "B", reason: :unavailable("down") }]
  expect acme.exit.fills == [fill("B", 80, 102), fill("A", 300, 100), fill("C", 120, 100)]

  bolt = valuation.holdings[1]
  expect bolt.mark == 200 and bolt.exit.cash == 200 and bolt.view.on_backup.is_empty()
}

test "each backup counts as one more venue toward the 20,000 requests" {
  eight = venues_named(numbered_names(8), with_backups: numbered_names(8))
  expect value_portfolio(long_one_of_each(1_251), eight, 10s, 2s) fails :too_many_requests(
    1_251,
    16,
  )
  expect value_portfolio(long_one_of_each(5_001), venues, 10s, 2s) fails :too_many_requests(
    5_001,
    4,
  )
  expect Feed.latest never called
}

test "each host is asked once, under its venue's name" with Feed = usual_feed(each(b_main, down)) {
  _ = best_bid_offer("ACME", venues, 2s, 250ms)
  expect Feed.latest.calls.size == 4
  for request in [at_main("A"), at_main("B"), at_backup("B"), at_main("C")] {
    expect Feed.latest(request.venue, request.host, "ACME") called
  }
}

test "a backup that's also the main host is asked twice, but counted once" {
  host = at_main("B").host
  view = best_bid_offer("ACME", [Venue { name: "B", host, backup: host }], 2s, 250ms)
  expect Feed.latest.calls.size == 2 and view.bid == from_main and view.on_backup.is_empty()
}

test "a silent main host costs one timeout, all of which its backup may use" {
  started = Clock.now()
  view = view_of(silent, Script { ..b_backup, delay: 249ms })
  expect view.bid == from_backup and view.on_backup == [Fallback { venue: "B", reason: :timed_out }]
  expect Clock.now() - started == 2 * 250ms  // `view_of` makes both calls.
}

test "a backup gets no extra time, however its main host fails" {
  started = Clock.now()
  view = view_of(each(silent, Script { ..down, delay: 200ms }), Script { ..b_backup, delay: 251ms })
  expect view.bid == without_b and Clock.now() - started == 2 * 250ms
}

test "a main host that answers in time counts, though its backup is quicker or silent" {
  view = view_of(Script { ..b_main, delay: 249ms }, each(b_backup, down, silent))
  expect view.bid == from_main and view.excluded.is_empty() and view.on_backup.is_empty()
}

test "a main quote that goes stale while another venue is awaited gives way to its backup" {
  sim.set_max_delay(0ms)
  var fake = usual_feed(Script { ..b_main, age: 1.9s })
  fake.scripts[at_main("C")] = silent
  view = with Feed = fake { best_bid_offer("ACME", venues, 2s, 250ms) }
  expect view.bid == from_backup
  expect view.on_backup == [Fallback { venue: "B", reason: :stale(2.15s) }]
}

// Rule 7 in NOTES.md allows for this.
test "waiting for a silent backup ages its main quote like any other" {
  expect view_of(Script { ..b_main, age: 1.75s }, silent).bid == from_main
  expect view_of(Script { ..b_main, age: 1.9s }, silent).excluded
    == [Exclusion { venue: "B", reason: :stale(2.15s) }]
}

test "a main host that blocks the thread doesn't use up its backup's time" {
  view = view_of(Script { ..b_main, blocks: 500ms }, Script { ..b_backup, delay: each(0s, 249ms) })
  expect view.bid == from_backup and view.on_backup == [Fallback { venue: "B", reason: :timed_out }]
}

test "whatever goes wrong, a venue's prices are all from the host that the view names" {
  simulate(() => {
    fake = usual_feed(Script { ..b_main, delay: 10ms }, Script { ..b_backup, delay: 10ms })
    view = with Feed = fake { best_bid_offer("ACME", venues[1..2], 2s, 250ms) }
    sides = [view.bid, view.offer].map(side => side.map(best => level(best.price, Int(best.size))))
    match (view.on_backup.size, view.excluded.size) {
      (0, 0) => expect sides == [b_main.bid, b_main.offer]
      (1, 0) => expect sides == [b_backup.bid, b_backup.offer]
      (0, 1) => expect view.market == :empty
      else => panic("B is listed twice")
    }
  })
}

const two_backups = venues_named(["A", "B", "C"], with_backups: ["B", "C"])

// Every host bids 100 for 10 shares of ACME and of BOLT, apart from these changes.
fn even_feed(changes: [(Request, Script)]) -> FakeFeed {
  var scripts = List<(Request, Script)>()
  for venue in two_backups {
    for symbol in ["ACME", "BOLT"] {
      scripts.push((at_main(venue.name, symbol), Script { bid: level(100, 10) }))
      scripts.push((at_backup(venue.name, symbol), Script { bid: level(100, 10) }))
    }
  }

  fake_feed(scripts + changes)
}

test "failing backups are listed in order, with their own reasons, though none is needed"
    with Feed = even_feed([(at_backup("B"), silent), (at_backup("C"), down)]) {
  sim.set_max_delay(0ms)
  view = best_bid_offer("ACME", two_backups, 2s, 250ms)
  expect view.bid == Best { price: 100, size: 30, venues: ["A", "B", "C"] }
  expect view.excluded.is_empty() and view.on_backup.is_empty()
  expect view.failing_backups == [
    FailingBackup { venue: "B", reason: :timed_out },
    FailingBackup { venue: "C", reason: :unavailable("down") },
  ]
}

test "a healthy backup isn't listed, even if its quote has neither side"
    with Feed = even_feed([(at_backup("B"), each(b_backup, Script {}))]) {
  sim.set_max_delay(0ms)
  expect best_bid_offer("ACME", two_backups, 2s, 250ms).failing_backups.is_empty()
}

test "in a portfolio, a backup is listed as failing for each symbol by itself"
    with Feed =
      even_feed([(at_main("B"), down), (at_backup("B"), Script { bid: level(100, 10), age: 5s })]) {
  sim.set_max_delay(0ms)
  positions = ["ACME", "BOLT"].map(symbol => position(symbol, 30))
  valuation = value_portfolio(positions, two_backups, 2s, 250ms)

  acme = valuation.holdings[0]
  expect acme.view.excluded == [Exclusion { venue: "B", reason: :unavailable("down") }]
  expect acme.view.failing_backups == [FailingBackup { venue: "B", reason: :stale(5s) }]
  expect acme.exit.cash == 2_000 and acme.exit.uncovered == 10

  bolt = valuation.holdings[1]
  expect bolt.view.failing_backups.is_empty() and bolt.exit.cash == 3_000
}

test "a backup's quote that goes stale while another host is awaited is listed"
    with Feed = even_feed([(at_main("A"), silent), (at_backup("B"), Script { age: 1.9s })]) {
  sim.set_max_delay(0ms)
  expect best_bid_offer("ACME", two_backups, 2s, 250ms).failing_backups
    == [FailingBackup { venue: "B", reason: :stale(2.15s) }]
}

test "a main quote that's crossed with itself is used, and not its backup's"
    with Feed = even_feed([(at_main("A"), Script { bid: level(150, 10), offer: level(50, 10) })]) {
  sim.set_max_delay(0ms)
  a_and_b = venues_named(["A", "B"], with_backups: ["A"])
  valuation = value_portfolio([position("ACME", 15)], a_and_b, 2s, 250ms)
  acme = valuation.holdings[0]
  expect acme.mark == 2_250
  expect acme.exit
    == Exit { fills: [fill("A", 10, 150), fill("B", 5, 100)], cash: 2_000, uncovered: 0 }
  expect valuation.crossed == ["ACME"] and acme.view.on_backup.is_empty()
}

test "a holding that nets to zero still lists a failing backup in its view"
    with Feed = even_feed([(at_backup("A"), down)]) {
  sim.set_max_delay(0ms)
  positions = [position("ACME", 10), position("ACME", -10)]
  valuation = value_portfolio(positions, venues_named(["A"], with_backups: ["A"]), 2s, 250ms)
  acme = valuation.holdings[0]
  expect acme.shares == 0 and acme.mark == 0
  expect acme.exit == Exit { fills: [], cash: 0, uncovered: 0 }
  expect (valuation.unmarked + valuation.uncovered + valuation.crossed).is_empty()
  expect acme.view.bid == Best { price: 100, size: 10, venues: ["A"] }
  expect acme.view.failing_backups == [FailingBackup { venue: "A", reason: :unavailable("down") }]
}
