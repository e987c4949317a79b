// Works out what getting out of a holding would fetch.

part proofs/exits

import ./book { Entry, Side }
import ./names { has_no_repeats }
import ./ticks

// The shares that one venue would trade.
pub data Fill {
  venue: Text,
  // In ticks.
  price: Int,
  // At least 1, whether they're sold or bought.
  shares: Int,
}

// What getting out of a holding would fetch from the fresh quotes.
pub data Exit {
  // The best price first. At one price, venues are in the order that they were given.
  fills: List<Fill>,
  // In ticks. It's positive for selling, and negative for buying.
  cash: i128,
  // The shares that the fresh quotes can't take. It's never negative.
  uncovered: i128,
}

spec fn is_better(side: Side, price: Int, other: Int) -> Bool {
  if side is :bid { price > other } else { price < other }
}

spec fn is_from(fill: Fill, entry: Entry) -> Bool {
  fill.venue == entry.venue and fill.price == entry.price and 0 < fill.shares <= entry.size
}

spec fn is_used_up(entry: Entry, fills: [Fill]) -> Bool {
  any fill in fills { is_from(fill, entry) and fill.shares == entry.size }
}

// Each fill is within what its venue quotes, and no venue has two.
spec fn uses_no_share_twice(fills: [Fill], entries: [Entry]) -> Bool {
  has_no_repeats(fills.map(fill => fill.venue)) and every fill in fills {
    any entry in entries { is_from(fill, entry) }
  }
}

// While a quote has shares left, none are uncovered, and none are traded at a worse price.
spec fn passes_over_nothing(fills: [Fill], uncovered: Int, side: Side, entries: [Entry]) -> Bool {
  every entry in entries {
    is_used_up(entry, fills)
      or (uncovered == 0 and every fill in fills { not is_better(side, entry.price, fill.price) })
  }
}

spec fn goes_before(side: Side, entries: [Entry], first: Int, second: Int) -> Bool {
  require 0 <= first < entries.size and 0 <= second < entries.size

  is_better(side, entries[first].price, entries[second].price)
    or (entries[first].price == entries[second].price and first < second)
}

// A venue only gets its fill once those that go before it have given all that they quote.
spec fn takes_turns(fills: [Fill], side: Side, entries: [Entry]) -> Bool {
  every at, fill in fills {
    every own in 0..entries.size {
      every other in 0..entries.size {
        if entries[own].venue == fill.venue and goes_before(side, entries, other, own) {
          is_used_up(entries[other], fills[..at])
        }
      }
    }
  }
}

pub spec fn is_exit_of(exit: Exit, side: Side, entries: [Entry], size: Int) -> Bool {
  sign = if side is :bid { 1 } else { -1 }
  uses_no_share_twice(exit.fills, entries)
    and passes_over_nothing(exit.fills, exit.uncovered, side, entries)
    and takes_turns(exit.fills, side, entries)
    and exit.uncovered >= 0
    and exit.fills.sum(fill => fill.shares) + exit.uncovered == size
    and exit.cash == exit.fills.sum(fill => sign * fill.shares * fill.price)
}

// Sells `size` shares into bids, or buys them from offers.
pub fn sweep(side: Side, entries: [Entry], size: i128) -> Exit {
  proved require size >= 0 and entries.all(entry => entry.size > 0)
  proved require has_no_repeats(entries.map(entry => entry.venue))
  claim is_exit_of(result, side, entries, size)

  queue = best_first(side, entries)
  var fills = List<Fill>(), uncovered = size
  for at, entry in queue {
    invariant fills.size == at and uncovered >= 0
    invariant fills.sum(fill => fill.shares) + uncovered == size

    // This is what `front_of_queue_is_best` needs, to show that the exit keeps its rules.
    invariant is_taken_from_front(fills, queue, uncovered)

    if uncovered == 0 { break }
    shares = Int(min(uncovered, entry.size))
    fills.push(Fill { venue: entry.venue, price: entry.price, shares })
    uncovered -= shares
  }

  proof front_of_queue_is_best(fills, uncovered, queue, side, entries)
  Exit { cash: ticks.total(fills.map(fill => cash_for(side, fill))), fills, uncovered }
}

// The sort is stable, so venues at one price stay in their order.
fn best_first(side: Side, entries: [Entry]) -> List<Entry> {
  proved require has_no_repeats(entries.map(entry => entry.venue))
  claim is_queue_of(result, side, entries)

  entries.sorted_by(entry => rank(side, entry.price))
}

// A better price has a lower rank.
fn rank(side: Side, price: Int) -> i128 {
  if side is :bid { -i128(price) } else { price }
}

fn cash_for(side: Side, fill: Fill) -> i128 {
  ticks.worth(if side is :bid { fill.shares } else { -i128(fill.shares) }, fill.price)
}
