// Builds the best bid and offer from the quotes of several venues, and values portfolios by them.

must only panic explicitly

import tasks
import ./src/consolidation { Nbbo, Reply, consolidate }
import ./src/feed { Feed, Venue }
import ./src/netting { Position }
import ./src/valuation { Valuation }

claim never uses Feed except [best_bid_offer, value_portfolio]

// Nothing but `ask` sets a deadline, and nothing sleeps or cancels a request.
claim never uses tasks except [tasks.map, ask]
claim never uses Timer

// Why a call was refused. No feed has been asked.
pub type BadRequest =
  // Two venues have this name, so its shares would be counted twice.
  | duplicate_venue(Text)
  // No feed could answer in time.
  | timeout_not_positive
  // Waiting for one silent venue would make every other venue's quote stale.
  | timeout_not_below_max_age

BadRequest is Shown {
  fn text(self) -> Text {
    match self {
      :duplicate_venue(name) => "the venue {name} is listed more than once"
      :timeout_not_positive => "the timeout has to be more than zero"
      :timeout_not_below_max_age => "the timeout has to be shorter than the staleness limit"
    }
  }
}

// The most requests that a portfolio may need, counted as holdings times venues.
export const max_requests = 20_000

// Why a portfolio was refused. No feed has been asked.
//
// These aren't cases of BadRequest, since that would break a caller's `match` on it.
pub type BadPortfolio =
  // `best_bid_offer` would refuse these venues or this timeout.
  | bad_request(BadRequest)
  // A position in this symbol has more than `max_position` shares, long or short.
  | position_too_large(Text)
  // These multiply to more than `max_requests`.
  | too_many_requests(holdings: Int, venues: Int)

BadPortfolio is Shown {
  fn text(self) -> Text {
    match self {
      :bad_request(reason) => reason.text()
      :position_too_large(symbol) =>
        "a position in {symbol} has more than {netting.max_position} shares"
      :too_many_requests(holdings, venues) =>
        "{holdings} holdings times {venues} venues is more than {max_requests} requests"
    }
  }
}

// Asks every venue for its quote at once, and returns the best bid and offer among the fresh ones.
//
// `max_age` is the staleness limit, and `timeout` is how long each feed has to answer. Ages are
// measured when the waiting is over, so keep the timeout well below the limit.
export fn best_bid_offer(
  symbol: Str,
  venues: [Venue],
  max_age: Duration,
  timeout: Duration,
) waits -> Nbbo fails BadRequest {
  claim succeeds == (0s < timeout < max_age and has_distinct_names(venues))
  claim if fails { Feed.latest never called }
  claim if fails :timeout_not_positive { timeout <= 0s }
  claim if fails :timeout_not_below_max_age { timeout >= max_age }
  claim if fails :duplicate_venue(name) { is_repeated(name, venues) }

  // The result is worked out from what each venue really answered, under the caller's limits.
  claim if succeeds {
    consolidate returned result and Feed.latest.calls.size == venues.size
  }

  claim before ask(venue, asked_for, time_allowed) {
    venues.has(venue) and asked_for == symbol and time_allowed == timeout
  }

  claim before Feed.latest(name, host, asked_for) {
    asked_for == symbol and any venue in venues { venue.name == name and venue.host == host }
  }

  claim before consolidate(replies, now, limit) {
    limit == max_age and last Clock.now returned now and are_answers_of(replies, venues)
  }

  // No venue has to queue behind another, which would add their timeouts together.
  claim before tasks.Tasks.room(most) { most >= venues.size }

  // The clock is read last, so time that's spent waiting counts toward every quote's age.
  claim before Feed.latest(_, _, _) { Clock.now never called }

  if find_fault(venues, max_age, timeout) is some(reason) { fail reason }

  replies = tasks.map(venues, venue => ask(venue, symbol, timeout))
  consolidate(replies, Clock.now(), max_age)
}

// Nets the positions, asks every venue about every holding at once, and returns each holding's
// view, mark and exit, with the portfolio's sums.
//
// `max_age` and `timeout` are as for `best_bid_offer`. Every age is measured at one time, when all
// the waiting is over.
export fn value_portfolio(
  positions: [Position],
  venues: [Venue],
  max_age: Duration,
  timeout: Duration,
) waits -> Valuation fails BadPortfolio {
  if find_fault(venues, max_age, timeout) is some(reason) { fail :bad_request(reason) }
  if positions.first_where(position => position.is_too_large()) is some(position) {
    fail :position_too_large(position.symbol)
  }

  holdings = netting.net(positions)
  if i128(holdings.size) * venues.size > max_requests {
    fail :too_many_requests(holdings.size, venues.size)
  }

  // Only the requests get tasks. With one for each holding too, 20,000 holdings at one venue would
  // need more stacks than a process can have.
  width = venues.size
  requests = List.filled_by(holdings.size * width, at => at)
  replies = tasks.map(requests, at => ask(venues[at % width], holdings[at / width].symbol, timeout))

  now = Clock.now()
  valued = List.filled_by(holdings.size, at => {
    valuation.value_holding(holdings[at], replies[at * width..(at + 1) * width], now, max_age)
  })

  valuation.add_up(valued, now)
}

fn find_fault(venues: [Venue], max_age: Duration, timeout: Duration) -> BadRequest? {
  if timeout <= 0s { return :timeout_not_positive }
  if timeout >= max_age { return :timeout_not_below_max_age }
  :duplicate_venue(try find_duplicate(venues))
}

// Each venue has a deadline of its own. Under a shared one, a feed that blocked its thread would
// use up the time of the venues after it, and they would never be asked.
fn ask(venue: Venue, symbol: Str, timeout: Duration) -> Reply {
  proved require timeout > 0s
  claim result.venue == venue.name
  claim Feed.latest.calls.size == 1 and Feed.latest(venue.name, venue.host, symbol) called

  // The feed is asked under one deadline, which is `timeout` away. A claim can't name
  // `tasks.limit_waits`, so these name the operations that it makes.
  claim before tasks.Tasks.enter_scope(kind, ms) {
    kind is :limit and ms == deadline_in_ms(timeout)
  }

  claim before Feed.latest(_, _, _) {
    tasks.Tasks.enter_scope called and tasks.Tasks.leave_scope never called
  }

  claim never uses tasks except [tasks.limit_waits, tasks.is_canceled, Feed]

  // Its answer is passed on as it is, unless that deadline had passed when it came.
  claim before tasks.Tasks.canceled() {
    Feed.latest returned _ and tasks.Tasks.leave_scope never called
  }

  claim any Feed.latest(_, _, _) returned answer {
    any tasks.Tasks.canceled() returned is_late {
      if is_late { result.answer is :timed_out } else { result.answer == answer }
    }
  }

  tasks.limit_waits(timeout, () => {
    answer = Feed.latest(venue.name, venue.host, symbol)

    // The deadline can't interrupt a feed that blocks its thread, so an answer may still be late.
    Reply { venue: venue.name, answer: if tasks.is_canceled() { :timed_out } else { answer } }
  })
}

// The runtime counts in whole milliseconds, and no further than 557 years.
spec fn deadline_in_ms(timeout: Duration) -> Int { min(timeout.micros().ceil_div(1000), 1 << 44) }

spec fn are_answers_of(replies: [Reply], venues: [Venue]) -> Bool {
  replies.size == venues.size and every at, reply in replies {
    reply.venue == venues[at].name
      and any ask(venue, _, _) returned answered { venue == venues[at] and answered == reply }
  }
}

spec fn has_distinct_names(venues: [Venue]) -> Bool {
  every later in 0..venues.size {
    every earlier in 0..later { venues[earlier].name != venues[later].name }
  }
}

spec fn is_repeated(name: Str, venues: [Venue]) -> Bool {
  any later in 0..venues.size {
    venues[later].name == name and any earlier in 0..later { venues[earlier].name == name }
  }
}

fn find_duplicate(venues: [Venue]) -> Text? {
  claim (result is none) == has_distinct_names(venues)
  claim if result is some(name) { is_repeated(name, venues) }

  var seen = Set<Text>()
  for at, venue in venues {
    invariant every name: Text {
      seen.has(name) == any i in 0..at { venues[i].name == name }
    }

    if seen.has(venue.name) { return venue.name }
    seen.add(venue.name)
  }

  none
}
