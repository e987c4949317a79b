// Turns the venues' answers into one view of the market.

part proofs/consolidation

import ./book { Best, Entry, Market, Side }
import ./feed { Quote }
import ./names { has_no_repeats }
import ./screening { Answer, Reason, fresh_quote }

// What a venue's hosts answered for one symbol.
pub data Reply { venue: Text, main: Answer, backup: Answer? = none }

// A venue that was left out.
pub data Exclusion { venue: Text, reason: Reason }

// A venue that counts by its backup's quote.
pub data Fallback {
  venue: Text,
  // Why its main host was passed over.
  reason: Reason,
}

// A venue whose backup's answer wouldn't count, whether or not it was needed.
pub data FailingBackup {
  venue: Text,
  // The backup's own reason.
  reason: Reason,
}

// The national best bid and offer.
pub data Nbbo {
  // The highest bid among the fresh quotes, if any has one.
  bid: Best?,
  // The lowest offer among the fresh quotes, if any has one.
  offer: Best?,
  market: Market,
  // The venues that were left out, in the order that they were given.
  excluded: List<Exclusion>,
  // The venues that count by their backup's quote, in the order that they were given.
  on_backup: List<Fallback>,
  // The venues whose backup's answer wouldn't count, in the order that they were given.
  failing_backups: List<FailingBackup>,
  // The time at which the quotes' ages were measured.
  as_of: Moment,
}

// Which quote a venue counts by. Each reason is the main host's.
type Standing = on_main(Quote) | on_backup(Quote, Reason) | left_out(Reason)

// The one quote that all of a venue's prices and sizes come from.
spec fn counted_quote(reply: Reply, now: Moment, max_age: Duration) -> Quote? {
  fresh_quote(reply.main, now, max_age) else fresh_quote(try reply.backup, now, max_age)
}

spec fn is_on_backup(reply: Reply, now: Moment, max_age: Duration) -> Bool {
  fresh_quote(reply.main, now, max_age) is none
    and reply.backup is some(answer)
    and fresh_quote(answer, now, max_age) is not none
}

spec fn has_failing_backup(reply: Reply, now: Moment, max_age: Duration) -> Bool {
  reply.backup is some(answer) and fresh_quote(answer, now, max_age) is none
}

spec fn fresh_entry(reply: Reply, side: Side, now: Moment, max_age: Duration) -> Entry? {
  quote = counted_quote(reply, now, max_age) else return none
  level = (if side is :bid { quote.bid } else { quote.offer }) else return none
  Entry { venue: reply.venue, price: level.price, size: level.size }
}

pub spec fn fresh_entries(replies: [Reply], side: Side, now: Moment, max_age: Duration) -> [Entry] {
  replies.filter_map(reply => fresh_entry(reply, side, now, max_age))
}

spec fn is_named(venue: Str, on_backup: [Fallback]) -> Bool {
  any fallback in on_backup { fallback.venue == venue }
}

// The venue's quote, from the host that the view names for it.
pub spec fn credited_quote(reply: Reply, view: Nbbo) -> Quote? {
  answer = if is_named(reply.venue, view.on_backup) { try reply.backup } else { reply.main }
  if answer is :quote(quote) { quote } else { none }
}

spec fn is_tradable(
  best: Best,
  side: Side,
  replies: [Reply],
  view: Nbbo,
  max_age: Duration,
) -> Bool {
  is_recent_at_each_venue = every venue in best.venues {
    any reply in replies {
      reply.venue == venue
        and credited_quote(reply, view) is some(quote)
        and quote.unix_micros + max_age.micros() >= view.as_of.micros()
        and (if side is :bid { quote.bid } else { quote.offer })?.price == best.price
    }
  }

  1 <= best.price <= 1_000_000_000_000
    and best.size > 0
    and best.venues.size > 0
    and is_recent_at_each_venue
}

// The venue isn't left out, and the desk isn't shown a worse price than one that it quotes.
spec fn is_honored(venue: Str, quote: Quote, view: Nbbo) -> Bool {
  is_bid_met = if quote.bid is some(level) {
    view.bid is some(best) and best.price >= level.price
  } else {
    true
  }

  is_offer_met = if quote.offer is some(level) {
    view.offer is some(best) and best.price <= level.price
  } else {
    true
  }

  is_bid_met and is_offer_met and every exclusion in view.excluded { exclusion.venue != venue }
}

pub fn consolidate(replies: [Reply], now: Moment, max_age: Duration) -> Nbbo {
  proved require has_no_repeats(replies.map(reply => reply.venue))

  spec unusable = replies.filter(reply => counted_quote(reply, now, max_age) is none)
  spec rescued = replies.filter(reply => is_on_backup(reply, now, max_age))
  spec failing = replies.filter(reply => has_failing_backup(reply, now, max_age))

  claim book.is_best(result.bid, :bid, fresh_entries(replies, :bid, now, max_age))
  claim book.is_best(result.offer, :offer, fresh_entries(replies, :offer, now, max_age))
  claim book.is_marked_right(result.market, result.bid, result.offer)
  claim result.as_of == now

  claim result.excluded.size == unusable.size
  claim every at, exclusion in result.excluded {
    exclusion.venue == unusable[at].venue
      and screening.is_true_reason(exclusion.reason, unusable[at].main, now, max_age)
  }

  claim result.on_backup.size == rescued.size
  claim every at, fallback in result.on_backup {
    fallback.venue == rescued[at].venue
      and screening.is_true_reason(fallback.reason, rescued[at].main, now, max_age)
  }

  claim result.failing_backups.size == failing.size
  claim every at, listed in result.failing_backups {
    listed.venue == failing[at].venue
      and failing[at].backup is some(answer)
      and screening.is_true_reason(listed.reason, answer, now, max_age)
  }

  // Whatever counts as fresh, the desk is never left relying on a backup that has no recent quote,
  // and is never warned about one that has, or about a venue that has no backup.
  claim every reply in replies {
    (any listed in result.failing_backups { listed.venue == reply.venue })
      == (reply.backup is not none
        and not (reply.backup is some(:quote(quote))
          and (now.micros() - quote.unix_micros).abs() <= max_age.micros()))
  }

  // A venue is listed as on its backup exactly when its quote came from there.
  claim every reply in replies {
    is_named(reply.venue, result.on_backup) == is_on_backup(reply, now, max_age)
  }

  // Whatever counts as fresh, the desk is never sent to a price that no venue has quoted lately,
  // or told the wrong host for it.
  claim if result.bid is some(best) { is_tradable(best, :bid, replies, result, max_age) }
  claim if result.offer is some(best) { is_tradable(best, :offer, replies, result, max_age) }

  // A venue with a recent quote is never lost because of what the other venues answered.
  claim every reply in replies {
    if reply.main is :quote(quote)
        and (now.micros() - quote.unix_micros).abs() <= max_age.micros() {
      is_honored(reply.venue, quote, result)
    }
  }

  // Nor is one whose backup has a recent quote, whatever its main host answered.
  claim every reply in replies {
    if reply.backup is some(:quote(quote))
        and (now.micros() - quote.unix_micros).abs() <= max_age.micros() {
      every exclusion in result.excluded { exclusion.venue != reply.venue }
    }
  }

  // No venue's shares are counted twice.
  claim if result.bid is some(best) { has_no_repeats(best.venues) }
  claim if result.offer is some(best) { has_no_repeats(best.venues) }

  var bids = List<Entry>(), offers = List<Entry>()
  var excluded = List<Exclusion>(), on_backup = List<Fallback>()
  for at, reply in replies {
    invariant bids == fresh_entries(replies[..at], :bid, now, max_age)
    invariant offers == fresh_entries(replies[..at], :offer, now, max_age)
    invariant has_no_repeats(bids.map(entry => entry.venue))
    invariant has_no_repeats(offers.map(entry => entry.venue))
    invariant every entry in bids {
      any i in 0..at { replies[i].venue == entry.venue }
    }

    invariant every entry in offers {
      any i in 0..at { replies[i].venue == entry.venue }
    }

    invariant every fallback in on_backup {
      any i in 0..at {
        replies[i].venue == fallback.venue and is_on_backup(replies[i], now, max_age)
      }
    }

    invariant every i in 0..at {
      if is_on_backup(replies[i], now, max_age) { is_named(replies[i].venue, on_backup) }
    }

    venue = reply.venue
    quote = match judge(reply, now, max_age) {
      :on_main(main) => main
      :on_backup(backup, reason) => {
        on_backup.push(Fallback { venue, reason })
        backup
      }
      :left_out(reason) => {
        excluded.push(Exclusion { venue, reason })
        continue
      }
    }

    if quote.bid is some(level) {
      bids.push(Entry { venue, price: level.price, size: level.size })
    }

    if quote.offer is some(level) {
      offers.push(Entry { venue, price: level.price, size: level.size })
    }
  }

  prove every entry in bids { entry.size > 0 }
  prove every entry in offers { entry.size > 0 }
  bid = book.find_best(:bid, bids)
  offer = book.find_best(:offer, offers)
  failing_backups = replies.filter_map(reply => judge_backup(reply, now, max_age))
  view = Nbbo {
    bid,
    offer,
    market: book.classify(bid, offer),
    excluded,
    on_backup,
    failing_backups,
    as_of: now,
  }

  prove every reply in replies {
    is_named(reply.venue, view.on_backup) == is_on_backup(reply, now, max_age)
  }

  if view.bid is some(best) {
    proof best_is_tradable(best, :bid, replies, view, max_age)
  }

  if view.offer is some(best) {
    proof best_is_tradable(best, :offer, replies, view, max_age)
  }

  view
}

// Every fresh quote on one side, and not just the best, in the venues' order.
pub fn depth(replies: [Reply], side: Side, now: Moment, max_age: Duration) -> List<Entry> {
  proved require has_no_repeats(replies.map(reply => reply.venue))
  claim result == fresh_entries(replies, side, now, max_age)
  claim result.all(entry => entry.size > 0) and has_no_repeats(result.map(entry => entry.venue))

  replies.filter_map(reply => {
    quote = match judge(reply, now, max_age) {
      :on_main(counted) | :on_backup(counted, _) => counted
      :left_out(_) => return none
    }

    level = try if side is :bid { quote.bid } else { quote.offer }
    Entry { venue: reply.venue, price: level.price, size: level.size }
  })
}

fn judge(reply: Reply, now: Moment, max_age: Duration) -> Standing {
  reason = match screening.screen(reply.main, now, max_age) {
    :fresh(quote) => return :on_main(quote)
    :rejected(why) => why
  }

  if reply.backup is some(answer) and screening.screen(answer, now, max_age) is :fresh(quote) {
    :on_backup(quote, reason)
  } else {
    :left_out(reason)
  }
}

fn judge_backup(reply: Reply, now: Moment, max_age: Duration) -> FailingBackup? {
  :rejected(reason) = screening.screen(try reply.backup, now, max_age) else return none
  FailingBackup { venue: reply.venue, reason }
}
