// Rules that no single function of the library can claim. Nothing here is built into it.

import ./src/feed { Feed, Quote }
import ./src/screening

type FixedFeed { quote: Quote } where quote.is_sane()

FixedFeed is Feed {
  fn latest(self, _venue: Str, _host: Str, _symbol: Str) -> Feed.latest { :quote(@quote) }
}

// Feed's guarded claim lets every valid quote through. An answer that breaks that claim reaches the
// library as `:malformed` if it's from Rust, but panics if it's from a provider in Stet, like this.
pub fn receive_valid_quote(venue: Str, host: Str, symbol: Str, quote: Quote) {
  proved require feed.is_valid(quote)
  claim never panics

  with Feed = FixedFeed { quote } { _ = Feed.latest(venue, host, symbol) }
}

// Waiting for slower venues can only make a quote stale if it had less than that wait to spare.
pub proof fn survives_waiting(quote: Quote, asked_at: Moment, now: Moment, max_age: Duration) {
  spec waited = now.micros() - asked_at.micros()
  spec age_when_asked = asked_at.micros() - quote.unix_micros

  require waited >= 0 and age_when_asked >= -max_age.micros()

  claim (screening.fresh_quote(:quote(quote), now, max_age) == quote)
    == (age_when_asked <= max_age.micros() - waited)
}
