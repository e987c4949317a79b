// The venues' quote feeds, which the caller provides, and what they have to send.

// A place where the instrument trades.
pub data Venue {
  // Identifies the venue in the result.
  name: Text,
  // Where its feed is. Only the caller's Feed interprets this.
  host: Text,
  // A second host, whose quote is used when the main host's answer doesn't count.
  backup: Text? = none,
}

// One side of a venue's quote.
//
// Neither this nor Quote has a ranged type or a Moment, because a value outside its type aborts the
// whole call. One that breaks Feed's guarded claim only costs that answer.
pub data Level {
  // In ticks, from 1 to `max_price`.
  price: Int,
  // In shares, at least 1.
  size: Int,
}

// A venue's best prices. A side is none if the venue isn't quoting it.
pub data Quote {
  bid: Level?,
  offer: Level?,
  // When the venue made the quote, in microseconds since the start of 1970 (UTC).
  unix_micros: Int,
}

// The highest sane price, in ticks. That's $100 million at a hundredth of a cent a tick, and far
// below the huge numbers that some feeds send to mean "no price".
export const max_price = 1_000_000_000_000

// Fetches quotes. Calls for all the hosts are under way at once on one thread, so wrap a feed that
// may block in the Rust crate's `OnThreads`.
pub port Feed {
  // Returns the venue's latest quote for the symbol, from that host. If there's none to be had,
  // return `unavailable` and say why. The crate in rust/ does that for a feed's errors and panics.
  latest(venue: Str, host: Str, symbol: Str) dials host within forever
    -> quote(Quote) | unavailable(Text)
    guarded claim if result is :quote(quote) { quote.is_sane() }
}

// What README.md calls a valid quote. Its limits are written out, so that they don't follow a slip
// in the code's.
pub spec fn is_valid(quote: Quote) -> Bool {
  is_valid_side(quote.bid)
    and is_valid_side(quote.offer)
    and -(1 << 59) <= quote.unix_micros <= 1 << 59
}

spec fn is_valid_side(side: Level?) -> Bool {
  if side is some(level) { 0 < level.price <= 1_000_000_000_000 and level.size > 0 } else { true }
}

pub fn Quote.is_sane(self) -> Bool {
  claim result == is_valid(self)

  is_sane_side(@bid)
    and is_sane_side(@offer)
    and Moment.checked_from_micros(@unix_micros) is not none
}

fn is_sane_side(side: Level?) -> Bool {
  level = side else return true
  1 <= level.price <= max_price and level.size >= 1
}
