const entries: List<Entry> = [
  Entry { venue: "ARCA", price: 101, size: 300 },
  Entry { venue: "BATS", price: 99, size: 40 },
  Entry { venue: "EDGX", price: 100, size: 5_000 },
  Entry { venue: "IEX", price: 101, size: 200 },
]

test "the best bid is the highest, and venues that tie add their sizes" {
  expect find_best(:bid, entries) == Best { price: 101, size: 500, venues: ["ARCA", "IEX"] }
}

test "the best offer is the lowest" {
  expect find_best(:offer, entries) == Best { price: 99, size: 40, venues: ["BATS"] }
}

test "a side that nobody quotes has no best price" { expect find_best(each(Side.all), []) is none }

test "sizes add up past 64 bits" {
  huge = ["A", "B", "C"].map(venue => Entry { venue, price: 7, size: Int.max_value() })
  expect find_best(:bid, huge)?.size == 27_670_116_110_564_327_421
}

fn market_at(bid: Int?, offer: Int?) -> Market { classify(bid.map(best_at), offer.map(best_at)) }
fn best_at(price: Int) -> Best { Best { price, size: 1, venues: ["IEX"] } }

test market_at {
  99, 100    => :normal
  100, 100   => :locked
  101, 100   => :crossed
  100, none  => :one_sided
  none, 100  => :one_sided
  none, none => :empty
}
