// Tests `value_portfolio`.

import sim
import ../nbbo { value_portfolio }
import ../src/consolidation { Exclusion }
import ../src/exits { Exit }
import ../src/feed { Feed }
import ../src/netting { Position }
import ../src/valuation { Valuation }
import ./helpers {
  FakeFeed, Request, Script, at_main, fake_feed, fill, level, long_one_of_each, numbered_names,
  position, silent, venues_named,
}

const usual_scripts: List<(Request, Script)> = [
  (at_main("A"), Script { bid: level(100, 300), offer: level(103, 200) }),
  (at_main("B"), Script { bid: level(101, 100), offer: level(104, 500) }),
  (at_main("C"), Script { bid: level(100, 400), offer: level(103, 100) }),
  (at_main("A", "BOLT"), Script { bid: level(20, 10) }),
]

fn usual_feed(changes: [(Request, Script)] = []) -> FakeFeed { fake_feed(usual_scripts + changes) }

fn value(
  positions: [Position],
  venues: [Text] = ["A", "B", "C"],
  max_age: Duration = 2s,
  timeout: Duration = 250ms,
) -> Valuation {
  sim.set_max_delay(0ms)
  value_portfolio(positions, venues_named(venues), max_age, timeout)
}

fn lists(valuation: Valuation) -> (List<Text>, List<Text>, List<Text>) {
  (valuation.unmarked, valuation.uncovered, valuation.crossed)
}

with Feed = usual_feed()

test "a long is marked at the best bid, and sells into the bids" {
  valuation = value([position("ACME", 500)])
  acme = valuation.holdings[0]
  expect acme.symbol == "ACME" and acme.shares == 500 and acme.mark == 50_500
  expect acme.exit == Exit {
    fills: [fill("B", 100, 101), fill("A", 300, 100), fill("C", 100, 100)],
    cash: 50_100,
    uncovered: 0,
  }

  expect lists(valuation) == ([], [], [])
}

test "a short is marked at the best offer, and buys from the offers until they run out" {
  valuation = value([position("ACME", -1_000)])
  expect valuation.holdings[0].mark == -103_000
  expect valuation.holdings[0].exit == Exit {
    fills: [fill("A", 200, 103), fill("C", 100, 103), fill("B", 500, 104)],
    cash: -82_900,
    uncovered: 200,
  }

  expect lists(valuation) == ([], ["ACME"], [])
}

test "positions are netted, and a holding with no mark is listed" {
  valuation = value([position("ACME", 700), position("BOLT", -50), position("ACME", -200)])
  expect Feed.latest.calls.size == 6
  expect valuation.holdings.size == 2
  expect valuation.holdings[0] == value([position("ACME", 500)]).holdings[0]

  bolt = valuation.holdings[1]
  expect bolt.symbol == "BOLT" and bolt.shares == -50 and bolt.view.market == :one_sided
  expect bolt.view.excluded.map(exclusion => exclusion.venue) == ["B", "C"]
  expect bolt.mark is none and bolt.exit == Exit { fills: [], cash: 0, uncovered: 50 }
  expect valuation.total_mark == 50_500 and valuation.total_cash == 50_100
  expect lists(valuation) == (["BOLT"], ["BOLT"], [])
}

test "waiting for one symbol ages every quote, but costs no other symbol its venue"
    with Feed = usual_feed([
      (at_main("B"), Script { bid: level(101, 100), offer: level(104, 500), age: 1.9s }),
      (at_main("C", "BOLT"), silent),
    ]) {
  started = Clock.now()
  valuation = value([position("ACME", 500), position("BOLT", 10)])
  expect Clock.now() - started == 250ms and valuation.as_of == Clock.now()
  expect valuation.holdings.all(holding => holding.view.as_of == valuation.as_of)

  acme = valuation.holdings[0]
  expect acme.view.excluded == [Exclusion { venue: "B", reason: :stale(2.15s) }]
  expect acme.mark == 50_000 and acme.exit.cash == 50_000
  expect acme.exit.fills == [fill("A", 300, 100), fill("C", 200, 100)]

  bolt = valuation.holdings[1]
  expect bolt.view.excluded == [
    Exclusion { venue: "B", reason: :unavailable("not listed") },
    Exclusion { venue: "C", reason: :timed_out },
  ]

  expect bolt.mark == 200 and bolt.exit.cash == 200
  expect valuation.total_mark == 50_200 and valuation.total_cash == 50_200
}

fn crossed_feed() -> FakeFeed {
  usual_feed([(at_main("B"), Script { bid: level(105, 100), offer: level(106, 500) })])
}

test "a crossed symbol is valued as usual, and listed" with Feed = crossed_feed() {
  valuation = value([position("ACME", 500)])
  expect valuation.holdings[0].mark == 52_500
  expect valuation.holdings[0].exit.fills
    == [fill("B", 100, 105), fill("A", 300, 100), fill("C", 100, 100)]
  expect valuation.total_mark == 52_500 and valuation.total_cash == 50_500
  expect lists(valuation) == ([], [], ["ACME"])
}

test "a holding that nets to zero is asked for, but is on no list" with Feed = crossed_feed() {
  valuation = value([position("ACME", 500), position("ACME", -500)])
  acme = valuation.holdings[0]
  expect Feed.latest.calls.size == 3 and acme.view.market == :crossed
  expect acme.mark == 0 and acme.exit == Exit { fills: [], cash: 0, uncovered: 0 }
  expect lists(valuation) == ([], [], [])
}

const trillion = 1_000_000_000_000

test "a net may be larger than any position, and its figures are exact"
    with Feed = usual_feed([(at_main("A"), Script { bid: level(trillion, trillion) })]) {
  acme = value([position("ACME", trillion), position("ACME", trillion)], ["A"]).holdings[0]
  expect acme.shares == 2 * trillion and acme.mark == 2_000_000_000_000_000_000_000_000
  expect acme.exit.cash == 1_000_000_000_000_000_000_000_000 and acme.exit.uncovered == trillion
}

test "a position that's too large is refused by name, even if another cancels it" {
  shares = each(trillion + 1, -(trillion + 1))
  expect value([position("ACME", shares)], ["A"]) fails :position_too_large("ACME")
  expect value([
    position("BOLT", 1),
    position("ACME", shares),
    position("ACME", -shares),
    position("BOLT", shares),
  ]) fails :position_too_large("ACME")
  expect Feed.latest never called
}

test "an empty portfolio is worth nothing, and asks nothing" {
  expect value([]) == Valuation {
    holdings: [],
    total_mark: 0,
    total_cash: 0,
    unmarked: [],
    uncovered: [],
    crossed: [],
    as_of: Clock.now(),
  }

  expect Feed.latest never called
}

test "what best_bid_offer refuses is refused first, even for an empty portfolio" {
  positions: List<Position> = each([], [position("ACME", 1)], [position("ACME", trillion + 1)])
  expect value(positions, ["A", "B", "A"]) fails :bad_request(:duplicate_venue("A"))
  expect value(positions, timeout: 2s) fails :bad_request(:timeout_not_below_max_age)
  expect value(positions, timeout: 0s) fails :bad_request(:timeout_not_positive)
  expect Feed.latest never called
}

test "more than 20,000 requests are refused, after any position that's too large" {
  expect value(long_one_of_each(1_251), numbered_names(16)) fails :too_many_requests(1_251, 16)
  expect value(long_one_of_each(20_001), ["A"]) fails :too_many_requests(20_001, 1)
  expect value(
    long_one_of_each(1_251) + [position("ACME", trillion + 1)],
    numbered_names(16),
  ) fails :position_too_large("ACME")
  expect Feed.latest never called
}

test "with no venues, any number of holdings is accepted, and none has a mark" {
  valuation = value(long_one_of_each(20_001), [])
  expect valuation.unmarked.size == 20_001 and valuation.uncovered == valuation.unmarked
  expect valuation.holdings.all(holding => holding.view.market == :empty)
}

test "any number of silent requests cost one timeout between them" {
  var fake = FakeFeed {}
  for held in long_one_of_each(100) {
    fake.scripts[at_main("V0", held.symbol)] = Script { bid: level(100, 10) }
    fake.scripts[at_main("V1", held.symbol)] = silent
  }

  started = Clock.now()
  valuation = with Feed = fake { value(long_one_of_each(100), numbered_names(2)) }
  expect Clock.now() - started == 250ms and valuation.total_cash == 10_000
  timed_out: List<Exclusion> = [Exclusion { venue: "V1", reason: :timed_out }]
  expect valuation.holdings.all(holding => holding.view.excluded == timed_out)
}

test "whatever goes wrong, each venue either fills from its own quote or is listed as left out" {
  var fake = FakeFeed {}
  for venue in ["A", "B"] {
    fake.scripts[at_main(venue, "ACME")] = Script { bid: level(100, 1), delay: 10ms }
    fake.scripts[at_main(venue, "BOLT")] = Script { bid: level(20, 1), delay: 10ms }
  }

  positions = ["ACME", "BOLT"].map(symbol => position(symbol, 2))
  simulate(() => {
    valuation = with Feed = fake {
      value_portfolio(positions, venues_named(["A", "B"]), 2s, 250ms)
    }

    for at, holding in valuation.holdings {
      filled = holding.exit.fills.map(each => each.venue)
      left_out = holding.view.excluded.map(exclusion => exclusion.venue)
      expect (filled + left_out).sorted() == ["A", "B"]
      expect holding.exit.cash == filled.size * [100, 20][at]
      expect valuation.unmarked.has(holding.symbol) == filled.is_empty()
    }
  })
}
