// Shows that filling from the front of the sorted quotes keeps the rules for an exit.

part of exits

// The queue has each entry once, in the order in which they should trade.
spec fn is_queue_of(queue: [Entry], side: Side, entries: [Entry]) -> Bool {
  is_in_order = every i in 0..queue.size {
    every j in 0..queue.size {
      every first in 0..entries.size {
        every second in 0..entries.size {
          if queue[i] == entries[first]
              and queue[j] == entries[second]
              and goes_before(side, entries, first, second) {
            i < j
          }
        }
      }
    }
  }

  is_in_order and is_permutation(queue, entries) and has_no_repeats(queue.map(entry => entry.venue))
}

// Each fill takes all of its entry, except for a last one that completes the exit.
spec fn is_taken_from_front(fills: [Fill], queue: [Entry], uncovered: Int) -> Bool {
  fills.size <= queue.size and every at, fill in fills {
    is_from(fill, queue[at])
      and (fill.shares == queue[at].size or (at == fills.size - 1 and uncovered == 0))
  }
}

proof fn front_of_queue_is_best(
  fills: [Fill],
  uncovered: Int,
  queue: [Entry],
  side: Side,
  entries: [Entry],
) {
  require has_no_repeats(entries.map(entry => entry.venue))
  require is_queue_of(queue, side, entries), is_taken_from_front(fills, queue, uncovered)
  require uncovered == 0 or fills.size == queue.size
  claim uses_no_share_twice(fills, entries)
  claim passes_over_nothing(fills, uncovered, side, entries)
  claim takes_turns(fills, side, entries)

  prove every at, fill in fills {
    every own in 0..entries.size {
      if entries[own].venue == fill.venue { entries[own] == queue[at] }
    }
  }
}
