// Decides whether one host's answer counts, and if not, why.

import ./feed { Feed, Quote }

// How asking a feed ended.
pub type Answer = Feed.latest where if it is :quote(quote) { quote.is_sane() }

// Why a host's answer doesn't count.
pub type Reason =
  // Its quote is older than the staleness limit. This holds the quote's age.
  | stale(Duration)
  // Its quote is dated further ahead than the staleness limit. This holds how far.
  | future_dated(Duration)
  // Its feed didn't answer in time.
  | timed_out
  // Its quote has a price, a size or a time that's out of range.
  | invalid_quote
  // Its feed had no quote. This holds the feed's explanation.
  | unavailable(Text)

// Whether one host's answer counts. Its venue may still count by another host.
pub type Verdict = fresh(Quote) | rejected(Reason)

spec fn age_in_micros(quote: Quote, now: Moment) -> Int { now.micros() - quote.unix_micros }

// The quote in an answer, if it's one that may be used.
pub spec fn fresh_quote(answer: Feed.latest, now: Moment, max_age: Duration) -> Quote? {
  :quote(quote) = answer else return none
  if -max_age.micros() <= age_in_micros(quote, now) <= max_age.micros() { quote } else { none }
}

pub spec fn is_true_reason(
  reason: Reason,
  answer: Feed.latest,
  now: Moment,
  max_age: Duration,
) -> Bool {
  match reason {
    :stale(age) =>
      answer is :quote(quote) and age.micros() == age_in_micros(quote, now) and age > max_age
    :future_dated(lead) =>
      answer is :quote(quote) and lead.micros() == -age_in_micros(quote, now) and lead > max_age
    :timed_out => answer is :timed_out | :canceled
    :invalid_quote => answer is :malformed
    :unavailable(why) => answer is :unavailable(said) and why == said
  }
}

pub fn screen(answer: Answer, now: Moment, max_age: Duration) -> Verdict {
  claim match result {
    :fresh(quote) => fresh_quote(answer, now, max_age) == quote
    :rejected(reason) =>
      fresh_quote(answer, now, max_age) is none and is_true_reason(reason, answer, now, max_age)
  }

  match answer {
    :quote(quote) => screen_age(quote, now, max_age)
    :unavailable(why) => :rejected(:unavailable(why))
    :malformed => :rejected(:invalid_quote)
    // A wait that begins after the deadline is canceled. So is one whose caller has gone, but
    // nobody sees that result.
    :timed_out | :canceled => :rejected(:timed_out)
  }
}

fn screen_age(quote: Quote, now: Moment, max_age: Duration) -> Verdict {
  quoted_at =
    Moment.checked_from_micros(quote.unix_micros) else panic("a sane quote's time is in range")
  age = now - quoted_at
  if age > max_age { return :rejected(:stale(age)) }
  if -age > max_age { return :rejected(:future_dated(-age)) }
  :fresh(quote)
}
