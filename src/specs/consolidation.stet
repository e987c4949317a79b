// Defines the terms that the claims about a view use.

part of consolidation

// The one quote that all of a venue's prices and sizes come from.
spec fn counted_quote(reply: Reply, now: Moment, max_age: Duration) -> Quote? {
  fresh_quote(reply.main, now, max_age) else fresh_quote(try reply.backup, now, max_age)
}

spec fn is_on_backup(reply: Reply, now: Moment, max_age: Duration) -> Bool {
  fresh_quote(reply.main, now, max_age) is none
    and reply.backup is some(answer)
    and fresh_quote(answer, now, max_age) is not none
}

spec fn has_failing_backup(reply: Reply, now: Moment, max_age: Duration) -> Bool {
  reply.backup is some(answer) and fresh_quote(answer, now, max_age) is none
}

spec fn fresh_entry(reply: Reply, side: Side, now: Moment, max_age: Duration) -> Entry? {
  quote = counted_quote(reply, now, max_age) else return none
  level = (if side is :bid { quote.bid } else { quote.offer }) else return none
  Entry { venue: reply.venue, price: level.price, size: level.size }
}

pub spec fn fresh_entries(replies: [Reply], side: Side, now: Moment, max_age: Duration) -> [Entry] {
  replies.filter_map(reply => fresh_entry(reply, side, now, max_age))
}

// The list has just the venues with no quote that counts, in order, with their main hosts' reasons.
spec fn are_the_exclusions(
  listed: [Exclusion],
  replies: [Reply],
  now: Moment,
  max_age: Duration,
) -> Bool {
  unusable = replies.filter(reply => counted_quote(reply, now, max_age) is none)
  listed.size == unusable.size and every at, exclusion in listed {
    exclusion.venue == unusable[at].venue
      and screening.is_true_reason(exclusion.reason, unusable[at].main, now, max_age)
  }
}

// The list has just the venues that are on their backups, in order, with their main hosts' reasons.
spec fn are_the_fallbacks(
  listed: [Fallback],
  replies: [Reply],
  now: Moment,
  max_age: Duration,
) -> Bool {
  rescued = replies.filter(reply => is_on_backup(reply, now, max_age))
  listed.size == rescued.size and every at, fallback in listed {
    fallback.venue == rescued[at].venue
      and screening.is_true_reason(fallback.reason, rescued[at].main, now, max_age)
  }
}

// The list has just the venues whose backups are failing, in order, with those backups' reasons.
spec fn are_the_failing_backups(
  listed: [FailingBackup],
  replies: [Reply],
  now: Moment,
  max_age: Duration,
) -> Bool {
  failing = replies.filter(reply => has_failing_backup(reply, now, max_age))
  listed.size == failing.size and every at, backup in listed {
    backup.venue == failing[at].venue
      and failing[at].backup is some(answer)
      and screening.is_true_reason(backup.reason, answer, now, max_age)
  }
}

// The terms from here on are for the claims about harm. They don't use `fresh_quote`, so that a
// slip in it can't make those claims true.

spec fn is_recent(quote: Quote, now: Moment, max_age: Duration) -> Bool {
  (now.micros() - quote.unix_micros).abs() <= max_age.micros()
}

spec fn has_recent_backup(reply: Reply, now: Moment, max_age: Duration) -> Bool {
  reply.backup is some(:quote(quote)) and is_recent(quote, now, max_age)
}

spec fn is_left_out(venue: Str, view: Nbbo) -> Bool {
  any exclusion in view.excluded { exclusion.venue == venue }
}

spec fn is_named(venue: Str, on_backup: [Fallback]) -> Bool {
  any fallback in on_backup { fallback.venue == venue }
}

// The venue's quote, from the host that the view names for it.
pub spec fn credited_quote(reply: Reply, view: Nbbo) -> Quote? {
  answer = if is_named(reply.venue, view.on_backup) { try reply.backup } else { reply.main }
  if answer is :quote(quote) { quote } else { none }
}

spec fn is_tradable(
  best: Best,
  side: Side,
  replies: [Reply],
  view: Nbbo,
  max_age: Duration,
) -> Bool {
  is_recent_at_each_venue = every venue in best.venues {
    any reply in replies {
      reply.venue == venue
        and credited_quote(reply, view) is some(quote)
        and quote.unix_micros + max_age.micros() >= view.as_of.micros()
        and (if side is :bid { quote.bid } else { quote.offer })?.price == best.price
    }
  }

  1 <= best.price <= 1_000_000_000_000
    and best.size > 0
    and best.venues.size > 0
    and is_recent_at_each_venue
}

// The venue isn't left out, and the desk isn't shown a worse price than one that it quotes.
spec fn is_honored(venue: Str, quote: Quote, view: Nbbo) -> Bool {
  is_bid_met = if quote.bid is some(level) {
    view.bid is some(best) and best.price >= level.price
  } else {
    true
  }

  is_offer_met = if quote.offer is some(level) {
    view.offer is some(best) and best.price <= level.price
  } else {
    true
  }

  is_bid_met and is_offer_met and not is_left_out(venue, view)
}
