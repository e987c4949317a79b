// Nets a portfolio's positions into one holding for each symbol.

// Some shares of one symbol.
pub data Position {
  symbol: Text,
  // Positive if long and negative if short, by at most `max_position`.
  shares: Int,
}

// The most shares that a single position may have, long or short. A net may be larger.
export const max_position = 1_000_000_000_000

// All the positions in one symbol. Ten million of the largest would overflow an Int.
pub data Holding { symbol: Text, shares: i128 }

pub fn Position.is_too_large(self) -> Bool { not (-max_position <= @shares <= max_position) }

// Each holding keeps the place of its first position.
pub fn net(positions: [Position]) -> List<Holding> {
  positions.group_by(position => position.symbol).map((symbol, group) => {
    Holding { symbol, shares: group.sum(position => i128(position.shares)) }
  })
}
