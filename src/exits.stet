// Works out what getting out of a holding would fetch.

import ./book { Entry, Side }
import ./ticks

// The shares that one venue would trade.
pub data Fill {
  venue: Text,
  // In ticks.
  price: Int,
  // At least 1, whether they're sold or bought.
  shares: Int,
}

// What getting out of a holding would fetch from the fresh quotes.
pub data Exit {
  // The best price first. At one price, venues are in the order that they were given.
  fills: List<Fill>,
  // In ticks. It's positive for selling, and negative for buying.
  cash: i128,
  // The shares that the fresh quotes can't take. It's never negative.
  uncovered: i128,
}

// Sells `size` shares into bids, or buys them from offers.
pub fn sweep(side: Side, entries: [Entry], size: i128) -> Exit {
  var fills = List<Fill>(), uncovered = size

  // The sort is stable, so venues at one price stay in their order.
  for entry in entries.sorted_by(entry => rank(side, entry.price)) {
    if uncovered == 0 { break }
    shares = Int(min(uncovered, entry.size))
    fills.push(Fill { venue: entry.venue, price: entry.price, shares })
    uncovered -= shares
  }

  Exit { cash: ticks.total(fills.map(fill => cash_for(side, fill))), fills, uncovered }
}

// A better price has a lower rank.
fn rank(side: Side, price: Int) -> i128 {
  if side is :bid { -i128(price) } else { price }
}

fn cash_for(side: Side, fill: Fill) -> i128 {
  ticks.worth(if side is :bid { fill.shares } else { -i128(fill.shares) }, fill.price)
}
