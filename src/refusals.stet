// Says why a call can't be made. Every refusal comes before any feed is asked.

import ./feed { Venue }
import ./names { has_no_repeats, is_repeated }
import ./netting { Position }

// Why a call was refused. No feed has been asked.
pub type BadRequest =
  // Two venues have this name, so its shares would be counted twice.
  | duplicate_venue(Text)
  // No feed could answer in time.
  | timeout_not_positive
  // Waiting for one silent venue would make every other venue's quote stale.
  | timeout_not_below_max_age

BadRequest is Shown {
  fn text(self) -> Text {
    match self {
      :duplicate_venue(name) => "the venue {name} is listed more than once"
      :timeout_not_positive => "the timeout has to be more than zero"
      :timeout_not_below_max_age => "the timeout has to be shorter than the staleness limit"
    }
  }
}

// The most requests that a portfolio may need, counted as holdings times venues. Each backup counts
// as one more venue.
export const max_requests = 20_000

// Why a portfolio was refused. No feed has been asked.
//
// These aren't cases of BadRequest, since that would break a caller's `match` on it.
pub type BadPortfolio =
  // `best_bid_offer` would refuse these venues or this timeout.
  | bad_request(BadRequest)
  // A position in this symbol has more than `max_position` shares, long or short.
  | position_too_large(Text)
  // These multiply to more than `max_requests`. Each backup is counted in `venues`.
  | too_many_requests(holdings: Int, venues: Int)

BadPortfolio is Shown {
  fn text(self) -> Text {
    match self {
      :bad_request(reason) => reason.text()
      :position_too_large(symbol) =>
        "a position in {symbol} has more than {netting.max_position} shares"
      :too_many_requests(holdings, venues) =>
        "{holdings} holdings times {venues} venues is more than {max_requests} requests"
    }
  }
}

pub fn find_refusal(venues: [Venue], max_age: Duration, timeout: Duration) -> BadRequest? {
  if timeout <= 0s { return :timeout_not_positive }
  if timeout >= max_age { return :timeout_not_below_max_age }
  :duplicate_venue(try find_duplicate(venues))
}

fn find_duplicate(venues: [Venue]) -> Text? {
  claim (result is none) == has_no_repeats(names_of(venues))
  claim if result is some(name) { is_repeated(name, names_of(venues)) }

  var seen = Set<Text>()
  for at, venue in venues {
    invariant every name: Text {
      seen.has(name) == any i in 0..at { venues[i].name == name }
    }

    if seen.has(venue.name) { return venue.name }
    seen.add(venue.name)
  }

  none
}

pub spec fn is_within_limit(position: Position) -> Bool {
  -1_000_000_000_000 <= position.shares <= 1_000_000_000_000
}

pub spec fn names_of(venues: [Venue]) -> [Text] { venues.map(venue => venue.name) }
