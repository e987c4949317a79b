// Builds the best bid and offer from the quotes of several venues, and values portfolios by them.

must only panic explicitly

import tasks
import ./src/asking { are_answers_of, ask, ask_about_each, ask_host, host_count }
import ./src/consolidation { Nbbo, consolidate }
import ./src/feed { Feed, Venue }
import ./src/names { has_no_repeats, is_repeated }
import ./src/netting { Position }
import ./src/refusals {
  BadPortfolio, BadRequest, find_refusal, is_within_limit, max_requests, names_of,
}
import ./src/valuation { Valuation }

claim never uses Feed except [best_bid_offer, value_portfolio]
claim never uses Clock.now except [best_bid_offer, value_portfolio]

// Nothing but `ask_host` sets a deadline, and nothing sleeps or cancels a request.
claim never uses tasks except [tasks.map, tasks.all, ask_host]
claim never uses Timer

// Asks every venue for its quote at once, and returns the best bid and offer among the fresh ones.
// A venue's backup is asked at the same time, and is used if its main host's answer doesn't count.
// If the backup's own answer wouldn't count, it's listed as failing, needed or not.
//
// `max_age` is the staleness limit, and `timeout` is how long each feed has to answer. Ages are
// measured when the waiting is over, so keep the timeout well below the limit.
export fn best_bid_offer(
  symbol: Str,
  venues: [Venue],
  max_age: Duration,
  timeout: Duration,
) waits -> Nbbo fails BadRequest {
  claim succeeds == (0s < timeout < max_age and has_no_repeats(names_of(venues)))
  claim if fails { Feed.latest never called }
  claim if fails :timeout_not_positive { timeout <= 0s }
  claim if fails :timeout_not_below_max_age { timeout >= max_age }
  claim if fails :duplicate_venue(name) { is_repeated(name, names_of(venues)) }

  // The result is worked out from what each venue really answered, under the caller's limits.
  claim if succeeds {
    consolidate returned result and Feed.latest.calls.size == host_count(venues)
  }

  claim before ask(venue, asked_for, time_allowed) {
    venues.has(venue) and asked_for == symbol and time_allowed == timeout
  }

  claim before Feed.latest(name, host, asked_for) {
    asked_for == symbol and any venue in venues {
      venue.name == name and (venue.host == host or venue.backup == host)
    }
  }

  claim before consolidate(replies, now, limit) {
    limit == max_age and last Clock.now returned now and are_answers_of(replies, venues, symbol)
  }

  // No venue has to queue behind another, which would add their timeouts together.
  claim before tasks.Tasks.room(most) { most >= venues.size }

  // The clock is read last, so time that's spent waiting counts toward every quote's age.
  claim before Feed.latest(_, _, _) { Clock.now never called }

  if find_refusal(venues, max_age, timeout) is some(reason) { fail reason }

  replies = tasks.map(venues, venue => ask(venue, symbol, timeout))
  prove replies.map(reply => reply.venue) == names_of(venues)
  consolidate(replies, Clock.now(), max_age)
}

// Nets the positions, asks every venue about every holding at once, and returns each holding's
// view, mark and exit, with the portfolio's sums.
//
// `max_age` and `timeout` are as for `best_bid_offer`. Every age is measured at one time, when all
// the waiting is over.
export fn value_portfolio(
  positions: [Position],
  venues: [Venue],
  max_age: Duration,
  timeout: Duration,
) waits -> Valuation fails BadPortfolio {
  spec netted = netting.net(positions)
  spec is_good_request = 0s < timeout < max_age and has_no_repeats(names_of(venues))

  claim succeeds
    == (is_good_request
      and positions.all(is_within_limit)
      and netted.size * host_count(venues) <= 20_000)
  claim if fails { Feed.latest never called }
  claim if not is_good_request { fails :bad_request(_) }
  claim if fails :bad_request(:timeout_not_positive) { timeout <= 0s }
  claim if fails :bad_request(:timeout_not_below_max_age) { timeout >= max_age }
  claim if fails :bad_request(:duplicate_venue(name)) { is_repeated(name, names_of(venues)) }
  claim if fails :position_too_large(symbol) {
    any position in positions { position.symbol == symbol and not is_within_limit(position) }
  }

  claim if fails :too_many_requests(holding_count, venue_count) {
    holding_count == netted.size
      and venue_count == host_count(venues)
      and holding_count * venue_count > 20_000
  }

  // Each holding is valued from what each venue really answered for its symbol, under the caller's
  // limits.
  claim if succeeds {
    valuation.add_up returned result and Feed.latest.calls.size == netted.size * host_count(venues)
  }

  claim before ask(_, _, time_allowed) { time_allowed == timeout }
  claim before valuation.value_holding(holding, replies, now, limit) {
    limit == max_age
      and last Clock.now returned now
      and are_answers_of(replies, venues, holding.symbol)
  }

  claim before valuation.add_up(valued, now) {
    last Clock.now returned now and valued.size == netted.size and every at, each in valued {
      any valuation.value_holding(holding, _, _, _) returned value {
        holding == netted[at] and value == each
      }
    }
  }

  // No request has to queue behind another, and the clock is read once, after them all.
  claim before tasks.Tasks.room(most) { most >= netted.size * venues.size }
  claim before Feed.latest(_, _, _) { Clock.now never called }
  claim before Clock.now() { ask_about_each returned _ }
  claim Clock.now.calls.size <= 1

  if find_refusal(venues, max_age, timeout) is some(reason) { fail :bad_request(reason) }
  if positions.first_where(position => position.is_too_large()) is some(position) {
    fail :position_too_large(position.symbol)
  }

  holdings = netting.net(positions)
  hosts = venues.size + venues.count(venue => venue.backup is not none)
  prove hosts == host_count(venues)  // Without this, the limit's proof needs a long search.
  if i128(holdings.size) * hosts > max_requests { fail :too_many_requests(holdings.size, hosts) }

  replies = ask_about_each(holdings, venues, timeout)
  now = Clock.now()
  valued = List.filled_by(
    holdings.size,
    at => valuation.value_holding(holdings[at], replies[at], now, max_age),
  )
  valuation.add_up(valued, now)
}
