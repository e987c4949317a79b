// Nets a portfolio's positions into one holding for each symbol.

// Some shares of one symbol.
pub data Position {
  symbol: Text,
  // Positive if long and negative if short, by at most `max_position`.
  shares: Int,
}

// The most shares that a single position may have, long or short. A net may be larger.
export const max_position = 1_000_000_000_000

// All the positions in one symbol. Ten million of the largest would overflow an Int. The rule lets
// a short's size be taken with `abs`.
pub data Holding { symbol: Text, shares: i128 } where shares > i128.min_value()

pub fn Position.is_too_large(self) -> Bool { not (-max_position <= @shares <= max_position) }

spec fn first_place(positions: [Position], symbol: Str) -> Int? {
  positions.find_where(position => position.symbol == symbol)
}

spec fn net_shares(positions: [Position], symbol: Str) -> Int {
  positions.sum(position => if position.symbol == symbol { position.shares } else { 0 })
}

// Each symbol's first position is after those of the symbols before it, so none is repeated.
spec fn are_in_order(symbols: [Text], positions: [Position]) -> Bool {
  every later in 0..symbols.size {
    first_place(positions, symbols[later]) is some(second) and every earlier in 0..later {
      first_place(positions, symbols[earlier]) is some(first) and first < second
    }
  }
}

// There's one holding for each symbol, with all of its shares.
pub spec fn is_net_of(holdings: [Holding], positions: [Position]) -> Bool {
  symbols = holdings.map(holding => holding.symbol)
  are_in_order(symbols, positions)
    and positions.all(position => symbols.has(position.symbol))
    and holdings.all(holding => holding.shares == net_shares(positions, holding.symbol))
}

// Each holding keeps the place of its first position.
pub fn net(positions: [Position]) -> List<Holding> {
  claim is_net_of(result, positions)

  var totals = Map<Text, i128>()
  for at, position in positions {
    invariant every symbol: Text {
      totals.has(symbol) == (first_place(positions[..at], symbol) is not none)
    }

    invariant every symbol, shares in totals { shares == net_shares(positions[..at], symbol) }
    invariant every _, shares in totals { -at * (1 << 63) <= shares <= at * (1 << 63) }
    invariant are_in_order(totals.keys(), positions)

    totals.get_or_insert(position.symbol, 0) += position.shares
  }

  totals.map((symbol, shares) => Holding { symbol, shares })
}
