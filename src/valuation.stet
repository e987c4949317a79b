// Values each holding from its venues' answers, and adds up the portfolio.

import ./book { Side }
import ./consolidation { Nbbo, Reply }
import ./exits { Exit, Fill }
import ./names { has_no_repeats }
import ./netting { Holding }
import ./ticks

// What one holding is worth.
pub data ValuedHolding {
  symbol: Text,
  // The net of its positions: positive if long, and negative if short.
  shares: i128,
  view: Nbbo,
  // In ticks: `shares` times the best bid if long, or the best offer if short. It's none if that
  // side has no fresh quote, and 0 if `shares` is.
  mark: i128?,
  exit: Exit,
}

// What a portfolio is worth at one time. Every list is in the holdings' order.
pub data Valuation {
  holdings: List<ValuedHolding>,
  // The sum of the marks that exist, in ticks.
  total_mark: i128,
  // The sum of the exits' cash, in ticks.
  total_cash: i128,
  // The symbols that have no mark, and so are missing from `total_mark`.
  unmarked: List<Text>,
  // The symbols whose exits leave shares uncovered.
  uncovered: List<Text>,
  // The symbols whose markets are crossed, unless they net to zero. They count in both sums.
  crossed: List<Text>,
  // The time at which every quote's age was measured.
  as_of: Moment,
}

spec fn is_right_mark(mark: i128?, shares: Int, view: Nbbo) -> Bool {
  if shares == 0 { return mark == 0 }
  best = (if shares > 0 { view.bid } else { view.offer }) else return mark is none
  mark is some(amount) and amount == shares * best.price
}

// Whatever counts as fresh, this venue really quoted these shares at this price, and lately, at
// the host that the view names.
spec fn is_backed(
  fill: Fill,
  is_long: Bool,
  replies: [Reply],
  view: Nbbo,
  max_age: Duration,
) -> Bool {
  any reply in replies {
    reply.venue == fill.venue
      and consolidation.credited_quote(reply, view) is some(quote)
      and quote.unix_micros + max_age.micros() >= view.as_of.micros()
      and (if is_long { quote.bid } else { quote.offer }) is some(level)
      and level.price == fill.price
      and 0 < fill.shares <= level.size
  }
}

pub fn value_holding(
  holding: Holding,
  replies: [Reply],
  now: Moment,
  max_age: Duration,
) -> ValuedHolding {
  proved require has_no_repeats(replies.map(reply => reply.venue))

  spec bids = consolidation.fresh_entries(replies, :bid, now, max_age)
  spec offers = consolidation.fresh_entries(replies, :offer, now, max_age)

  claim result.symbol == holding.symbol and result.shares == holding.shares
  claim result.view == consolidation.consolidate(replies, now, max_age)
  claim is_right_mark(result.mark, holding.shares, result.view)
  claim if holding.shares > 0 { exits.is_exit_of(result.exit, :bid, bids, holding.shares) }
  claim if holding.shares < 0 {
    exits.is_exit_of(result.exit, :offer, offers, -holding.shares)
  }

  claim if holding.shares == 0 { result.exit == Exit { fills: [], cash: 0, uncovered: 0 } }

  // The desk never counts on a trade that no venue has offered lately.
  claim every fill in result.exit.fills {
    is_backed(fill, holding.shares > 0, replies, result.view, max_age)
  }

  Holding { symbol, shares } = holding
  view = consolidation.consolidate(replies, now, max_age)
  side: Side = if shares > 0 { :bid } else { :offer }
  best = if side is :bid { view.bid } else { view.offer }
  mark = if shares == 0 { 0 } else { best.map(quoted => ticks.worth(shares, quoted.price)) }
  exit = exits.sweep(side, consolidation.depth(replies, side, now, max_age), shares.abs())
  ValuedHolding { symbol, shares, view, mark, exit }
}

pub fn add_up(take holdings: List<ValuedHolding>, now: Moment) -> Valuation {
  spec given = old holdings

  claim result.holdings == given and result.as_of == now
  claim result.total_mark == given.sum(holding => holding.mark else 0)
  claim result.total_cash == given.sum(holding => holding.exit.cash)
  claim result.unmarked
    == given.filter(holding => holding.mark is none).map(holding => holding.symbol)
  claim result.uncovered
    == given.filter(holding => holding.exit.uncovered > 0).map(holding => holding.symbol)
  claim result.crossed
    == given
      .filter(holding => holding.shares != 0 and holding.view.market is :crossed)
      .map(holding => holding.symbol)

  Valuation {
    total_mark: ticks.total(holdings.filter_map(holding => holding.mark)),
    total_cash: ticks.total(holdings.map(holding => holding.exit.cash)),
    unmarked: symbols_where(holdings, holding => holding.mark is none),
    uncovered: symbols_where(holdings, holding => holding.exit.uncovered > 0),
    crossed: symbols_where(
      holdings,
      holding => holding.shares != 0 and holding.view.market is :crossed,
    ),
    holdings,
    as_of: now,
  }
}

fn symbols_where(
  holdings: [ValuedHolding],
  is_listed: pure fn(ValuedHolding) -> Bool,
) -> List<Text> {
  holdings.filter_map(holding => if is_listed(holding) { holding.symbol } else { none })
}
