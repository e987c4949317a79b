// Turns the venues' answers into one view of the market.

part specs/consolidation, proofs/consolidation

import ./book { Best, Entry, Market, Side }
import ./feed { Quote }
import ./names { has_no_repeats }
import ./screening { Answer, Reason, fresh_quote, screen }

// What a venue's hosts answered for one symbol.
pub data Reply { venue: Text, main: Answer, backup: Answer? = none }

// A venue that was left out.
pub data Exclusion { venue: Text, reason: Reason }

// A venue that counts by its backup's quote.
pub data Fallback {
  venue: Text,
  // Why its main host was passed over.
  reason: Reason,
}

// A venue whose backup's answer wouldn't count, whether or not it was needed.
pub data FailingBackup {
  venue: Text,
  // The backup's own reason.
  reason: Reason,
}

// The national best bid and offer.
pub data Nbbo {
  // The highest bid among the fresh quotes, if any has one.
  bid: Best?,
  // The lowest offer among the fresh quotes, if any has one.
  offer: Best?,
  market: Market,
  // The venues that were left out, in the order that they were given.
  excluded: List<Exclusion>,
  // The venues that count by their backup's quote, in the order that they were given.
  on_backup: List<Fallback>,
  // The venues whose backup's answer wouldn't count, in the order that they were given.
  failing_backups: List<FailingBackup>,
  // The time at which the quotes' ages were measured.
  as_of: Moment,
}

// Which quote a venue counts by.
type Standing = on_main(Quote) | on_backup(Quote) | left_out

pub fn consolidate(replies: [Reply], now: Moment, max_age: Duration) -> Nbbo {
  proved require has_no_repeats(replies.map(reply => reply.venue))

  claim book.is_best(result.bid, :bid, fresh_entries(replies, :bid, now, max_age))
  claim book.is_best(result.offer, :offer, fresh_entries(replies, :offer, now, max_age))
  claim book.is_marked_right(result.market, result.bid, result.offer)
  claim result.as_of == now
  claim are_the_exclusions(result.excluded, replies, now, max_age)
  claim are_the_fallbacks(result.on_backup, replies, now, max_age)
  claim are_the_failing_backups(result.failing_backups, replies, now, max_age)

  // A venue is listed as on its backup exactly when its quote came from there.
  claim every reply in replies {
    is_named(reply.venue, result.on_backup) == is_on_backup(reply, now, max_age)
  }

  // No venue's shares are counted twice.
  claim if result.bid is some(best) { has_no_repeats(best.venues) }
  claim if result.offer is some(best) { has_no_repeats(best.venues) }

  // The rest hold whatever counts as fresh. The desk is never sent to a price that no venue has
  // quoted lately, or told the wrong host for it.
  claim if result.bid is some(best) { is_tradable(best, :bid, replies, result, max_age) }
  claim if result.offer is some(best) { is_tradable(best, :offer, replies, result, max_age) }

  // A venue with a recent quote is never lost because of what the other venues answered.
  claim every reply in replies {
    if reply.main is :quote(quote) and is_recent(quote, now, max_age) {
      is_honored(reply.venue, quote, result)
    }
  }

  // Nor is one whose backup has a recent quote, whatever its main host answered.
  claim every reply in replies {
    if has_recent_backup(reply, now, max_age) { not is_left_out(reply.venue, result) }
  }

  // The desk is warned about every backup that has no recent quote, and about nothing else.
  claim every reply in replies {
    (any listed in result.failing_backups { listed.venue == reply.venue })
      == (reply.backup is not none and not has_recent_backup(reply, now, max_age))
  }

  bid = book.find_best(:bid, depth(replies, :bid, now, max_age))
  offer = book.find_best(:offer, depth(replies, :offer, now, max_age))
  view = Nbbo {
    bid,
    offer,
    market: book.classify(bid, offer),
    excluded: replies.filter_map(reply => exclusion_for(reply, now, max_age)),
    on_backup: replies.filter_map(reply => fallback_for(reply, now, max_age)),
    failing_backups: replies.filter_map(reply => failing_backup_for(reply, now, max_age)),
    as_of: now,
  }

  prove every reply in replies {
    is_named(reply.venue, view.on_backup) == is_on_backup(reply, now, max_age)
  }

  if view.bid is some(best) {
    proof best_is_tradable(best, :bid, replies, view, max_age)
  }

  if view.offer is some(best) {
    proof best_is_tradable(best, :offer, replies, view, max_age)
  }

  view
}

// Every fresh quote on one side, and not just the best, in the venues' order.
pub fn depth(replies: [Reply], side: Side, now: Moment, max_age: Duration) -> List<Entry> {
  proved require has_no_repeats(replies.map(reply => reply.venue))
  claim result == fresh_entries(replies, side, now, max_age)
  claim result.all(entry => entry.size > 0) and has_no_repeats(result.map(entry => entry.venue))

  replies.filter_map(reply => entry_for(reply, side, now, max_age))
}

fn entry_for(reply: Reply, side: Side, now: Moment, max_age: Duration) -> Entry? {
  claim result == fresh_entry(reply, side, now, max_age)

  :on_main(quote) | :on_backup(quote) = judge(reply, now, max_age) else return none
  level = try if side is :bid { quote.bid } else { quote.offer }
  Entry { venue: reply.venue, price: level.price, size: level.size }
}

fn exclusion_for(reply: Reply, now: Moment, max_age: Duration) -> Exclusion? {
  :left_out = judge(reply, now, max_age) else return none
  Exclusion { venue: reply.venue, reason: try reason_against(reply.main, now, max_age) }
}

fn fallback_for(reply: Reply, now: Moment, max_age: Duration) -> Fallback? {
  :on_backup(_) = judge(reply, now, max_age) else return none
  Fallback { venue: reply.venue, reason: try reason_against(reply.main, now, max_age) }
}

fn failing_backup_for(reply: Reply, now: Moment, max_age: Duration) -> FailingBackup? {
  reason = try reason_against(try reply.backup, now, max_age)
  FailingBackup { venue: reply.venue, reason }
}

// Each list calls this again, so it gives no reason, which would copy a feed's explanation.
fn judge(reply: Reply, now: Moment, max_age: Duration) -> Standing {
  if reply.main is :quote(quote) and screen(:quote(quote), now, max_age) is :fresh(_) {
    :on_main(quote)
  } else if reply.backup is some(:quote(quote))
      and screen(:quote(quote), now, max_age) is :fresh(_) {
    :on_backup(quote)
  } else {
    :left_out
  }
}

fn reason_against(answer: Answer, now: Moment, max_age: Duration) -> Reason? {
  if screen(answer, now, max_age) is :rejected(reason) { reason } else { none }
}
