import ../tests/helpers { fill, numbered_names }

const entries: List<Entry> = [
  Entry { venue: "C", price: 100, size: 300 },
  Entry { venue: "B", price: 101, size: 100 },
  Entry { venue: "A", price: 100, size: 400 },
]

test "selling takes the highest bid first, and then venues in the order given" {
  expect sweep(:bid, entries, 500) == Exit {
    fills: [fill("B", 100, 101), fill("C", 300, 100), fill("A", 100, 100)],
    cash: 50_100,
    uncovered: 0,
  }
}

test "buying takes the lowest offer first, and leaves what isn't quoted uncovered" {
  expect sweep(:offer, entries, 1_000) == Exit {
    fills: [fill("C", 300, 100), fill("A", 400, 100), fill("B", 100, 101)],
    cash: -80_100,
    uncovered: 200,
  }
}

test "a venue that isn't needed gets no fill" {
  expect sweep(:bid, entries, 400).fills == [fill("B", 100, 101), fill("C", 300, 100)]
  expect sweep(each(Side.all), entries, 0) == Exit { fills: [], cash: 0, uncovered: 0 }
}

test "with no quotes, every share is uncovered" {
  expect sweep(each(Side.all), [], 50) == Exit { fills: [], cash: 0, uncovered: 50 }
}

test "a long list of venues at one price stays in its order" {
  names = numbered_names(500)
  many = List.filled_by(500, i => Entry { venue: names[i], price: 100 + i % 2, size: 1 })
  odd_then_even = many.filter(each => each.price == 101) + many.filter(each => each.price == 100)
  expect sweep(:bid, many, 500).fills == odd_then_even.map(each => fill(each.venue, 1, each.price))
}

test "shares and cash are exact past 64 bits" {
  huge = ["A", "B"].map(venue => Entry { venue, price: 1_000_000_000_000, size: Int.max_value() })
  exit = sweep(:offer, huge, 1 << 65)
  expect exit.cash == -18_446_744_073_709_551_614_000_000_000_000
  expect exit.uncovered == 18_446_744_073_709_551_618
}
