const now = Moment.from_seconds(1_800_000_000)

fn quote_at(time: Moment) -> Quote { Quote { bid: none, offer: none, unix_micros: time.micros() } }

fn reason_at_age(age: Duration, max_age: Duration) -> Reason? {
  if screen(:quote(quote_at(now - age)), now, max_age) is :rejected(reason) { reason } else { none }
}

test reason_at_age {
  0s, 2s        => none
  2s, 2s        => none
  2s + 1us, 2s  => :stale(2s + 1us)
  -2s, 2s       => none
  -2s - 1us, 2s => :future_dated(2s + 1us)
}

test "a time in the wrong unit doesn't pass for fresh" {
  in_milliseconds = Quote { bid: none, offer: none, unix_micros: now.ms() }
  expect screen(:quote(in_milliseconds), now, 24h) is :rejected(:stale(_))
}

test "the earliest and latest times are judged like any other" {
  earliest = Quote { bid: none, offer: none, unix_micros: -(1 << 59) }
  latest = Quote { bid: none, offer: none, unix_micros: 1 << 59 }
  expect screen(:quote(earliest), now, 24h) is :rejected(:stale(_))
  expect screen(:quote(latest), now, 24h) is :rejected(:future_dated(_))
}

test "an answer with no quote says why" {
  expect screen(:unavailable("halted"), now, 2s) == :rejected(:unavailable("halted"))
  expect screen(:malformed, now, 2s) == :rejected(:invalid_quote)
  expect screen(:timed_out, now, 2s) == :rejected(:timed_out)
  expect screen(:canceled, now, 2s) == :rejected(:timed_out)
}
