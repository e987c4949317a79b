// Values each holding from its venues' answers, and adds up the portfolio.

import ./book { Side }
import ./consolidation { Nbbo, Reply }
import ./exits { Exit }
import ./netting { Holding }
import ./ticks

// What one holding is worth.
pub data ValuedHolding {
  symbol: Text,
  // The net of its positions: positive if long, and negative if short.
  shares: i128,
  view: Nbbo,
  // In ticks: `shares` times the best bid if long, or the best offer if short. It's none if that
  // side has no fresh quote, and 0 if `shares` is.
  mark: i128?,
  exit: Exit,
}

// What a portfolio is worth at one time. Every list is in the holdings' order.
pub data Valuation {
  holdings: List<ValuedHolding>,
  // The sum of the marks that exist, in ticks.
  total_mark: i128,
  // The sum of the exits' cash, in ticks.
  total_cash: i128,
  // The symbols that have no mark, and so are missing from `total_mark`.
  unmarked: List<Text>,
  // The symbols whose exits leave shares uncovered.
  uncovered: List<Text>,
  // The symbols whose markets are crossed, unless they net to zero. They count in both sums.
  crossed: List<Text>,
  // The time at which every quote's age was measured.
  as_of: Moment,
}

pub fn value_holding(
  holding: Holding,
  replies: [Reply],
  now: Moment,
  max_age: Duration,
) -> ValuedHolding {
  Holding { symbol, shares } = holding
  view = consolidation.consolidate(replies, now, max_age)
  side: Side = if shares > 0 { :bid } else { :offer }
  best = if side is :bid { view.bid } else { view.offer }
  mark = if shares == 0 { 0 } else { best.map(quoted => ticks.worth(shares, quoted.price)) }
  exit = exits.sweep(side, consolidation.depth(replies, side, now, max_age), shares.abs())
  ValuedHolding { symbol, shares, view, mark, exit }
}

pub fn add_up(take holdings: List<ValuedHolding>, now: Moment) -> Valuation {
  Valuation {
    total_mark: ticks.total(holdings.filter_map(holding => holding.mark)),
    total_cash: ticks.total(holdings.map(holding => holding.exit.cash)),
    unmarked: symbols_where(holdings, holding => holding.mark is none),
    uncovered: symbols_where(holdings, holding => holding.exit.uncovered > 0),
    crossed: symbols_where(
      holdings,
      holding => holding.shares != 0 and holding.view.market is :crossed,
    ),
    holdings,
    as_of: now,
  }
}

fn symbols_where(
  holdings: [ValuedHolding],
  is_listed: pure fn(ValuedHolding) -> Bool,
) -> List<Text> {
  holdings.filter_map(holding => if is_listed(holding) { holding.symbol } else { none })
}
