// Finds the best price on each side of the market, and says how the two stand to each other.

import ./names { has_no_repeats }

pub type Side = bid | offer

// What one venue quotes on one side. The name is borrowed, since few entries end up in a result.
pub data Entry { venue: Str, price: Int, size: Int }

// The best price on one side of the market.
pub data Best {
  // In ticks.
  price: Int,
  // The shares at that price, over all of `venues`. It's wide enough that no sum can overflow.
  size: i128,
  // The venues that quote that price, in the order that they were given.
  venues: List<Text>,
}

// How the best bid stands to the best offer.
pub type Market =
  // The bid is below the offer.
  | normal
  // The bid equals the offer.
  | locked
  // The bid is above the offer.
  | crossed
  // There's a bid or an offer, but not both.
  | one_sided
  // There's neither.
  | empty

pub spec fn is_best(found: Best?, side: Side, entries: [Entry]) -> Bool {
  best = found else return entries.is_empty()
  at_best = entries.filter(entry => entry.price == best.price)
  is_unbeaten = every entry in entries {
    if side is :bid { entry.price <= best.price } else { entry.price >= best.price }
  }

  is_unbeaten
    and not at_best.is_empty()
    and best.size == at_best.sum(entry => entry.size)
    and best.venues == at_best.map(entry => entry.venue)
}

pub fn find_best(side: Side, entries: [Entry]) -> Best? {
  claim is_best(result, side, entries)
  claim if result is some(best) and entries.all(entry => entry.size > 0) { best.size > 0 }
  claim if result is some(best) and has_no_repeats(entries.map(entry => entry.venue)) {
    has_no_repeats(best.venues)
  }

  prices = entries.map(entry => entry.price)
  price = try match side {
    :bid => prices.max()
    :offer => prices.min()
  }

  at_best = entries.filter(entry => entry.price == price)
  Best {
    price,
    size: at_best.sum(entry => i128(entry.size)),
    venues: at_best.map(entry => entry.venue),
  }
}

pub spec fn is_marked_right(market: Market, bid: Best?, offer: Best?) -> Bool {
  match market {
    :normal => bid is some(buy) and offer is some(sell) and buy.price < sell.price
    :locked => bid is some(buy) and offer is some(sell) and buy.price == sell.price
    :crossed => bid is some(buy) and offer is some(sell) and buy.price > sell.price
    :one_sided => (bid is none) != (offer is none)
    :empty => bid is none and offer is none
  }
}

pub fn classify(bid: Best?, offer: Best?) -> Market {
  claim every market: Market { (result == market) == is_marked_right(market, bid, offer) }

  if bid is none and offer is none { return :empty }
  buy = bid else return :one_sided
  sell = offer else return :one_sided
  if buy.price < sell.price {
    :normal
  } else if buy.price == sell.price {
    :locked
  } else {
    :crossed
  }
}
