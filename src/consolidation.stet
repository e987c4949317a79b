// Turns the venues' answers into one view of the market.

import ./book { Best, Entry, Market, Side }
import ./screening { Answer, Reason, fresh_quote }

pub data Reply { venue: Text, answer: Answer }

// A venue that was left out.
pub data Exclusion { venue: Text, reason: Reason }

// The national best bid and offer.
pub data Nbbo {
  // The highest bid among the fresh quotes, if any has one.
  bid: Best?,
  // The lowest offer among the fresh quotes, if any has one.
  offer: Best?,
  market: Market,
  // The venues that were left out, in the order that they were given.
  excluded: List<Exclusion>,
  // The time at which the quotes' ages were measured.
  as_of: Moment,
}

spec fn fresh_entry(reply: Reply, side: Side, now: Moment, max_age: Duration) -> Entry? {
  quote = fresh_quote(reply.answer, now, max_age) else return none
  level = (if side is :bid { quote.bid } else { quote.offer }) else return none
  Entry { venue: reply.venue, price: level.price, size: level.size }
}

spec fn fresh_entries(replies: [Reply], side: Side, now: Moment, max_age: Duration) -> [Entry] {
  replies.filter_map(reply => fresh_entry(reply, side, now, max_age))
}

spec fn is_tradable(
  best: Best,
  side: Side,
  replies: [Reply],
  now: Moment,
  max_age: Duration,
) -> Bool {
  is_recent_at_each_venue = every venue in best.venues {
    any reply in replies {
      reply.venue == venue
        and reply.answer is :quote(quote)
        and quote.unix_micros + max_age.micros() >= now.micros()
        and (if side is :bid { quote.bid } else { quote.offer })?.price == best.price
    }
  }

  1 <= best.price <= 1_000_000_000_000
    and best.size > 0
    and best.venues.size > 0
    and is_recent_at_each_venue
}

pub fn consolidate(replies: [Reply], now: Moment, max_age: Duration) -> Nbbo {
  spec unusable = replies.filter(reply => fresh_quote(reply.answer, now, max_age) is none)

  claim book.is_best(result.bid, :bid, fresh_entries(replies, :bid, now, max_age))
  claim book.is_best(result.offer, :offer, fresh_entries(replies, :offer, now, max_age))
  claim book.is_marked_right(result.market, result.bid, result.offer)
  claim result.as_of == now

  claim result.excluded.size == unusable.size
  claim every at, exclusion in result.excluded {
    exclusion.venue == unusable[at].venue
      and screening.is_true_reason(exclusion.reason, unusable[at].answer, now, max_age)
  }

  // Whatever counts as fresh, the desk is never sent to a price that no venue has quoted lately.
  claim if result.bid is some(best) { is_tradable(best, :bid, replies, now, max_age) }
  claim if result.offer is some(best) { is_tradable(best, :offer, replies, now, max_age) }

  var bids = List<Entry>(), offers = List<Entry>(), excluded = List<Exclusion>()
  for at, reply in replies {
    invariant bids == fresh_entries(replies[..at], :bid, now, max_age)
    invariant offers == fresh_entries(replies[..at], :offer, now, max_age)

    venue = reply.venue
    match screening.screen(reply.answer, now, max_age) {
      :fresh(quote) => {
        if quote.bid is some(level) {
          bids.push(Entry { venue, price: level.price, size: level.size })
        }

        if quote.offer is some(level) {
          offers.push(Entry { venue, price: level.price, size: level.size })
        }
      }
      :left_out(reason) => excluded.push(Exclusion { venue, reason })
    }
  }

  prove every entry in bids { entry.size > 0 }
  prove every entry in offers { entry.size > 0 }
  bid = book.find_best(:bid, bids)
  offer = book.find_best(:offer, offers)
  Nbbo { bid, offer, market: book.classify(bid, offer), excluded, as_of: now }
}
