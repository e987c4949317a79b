# Notes

## Open questions
- **How long is "in time"?** SPEC.md gives no figure, so the caller passes a timeout. It has to be shorter than the staleness limit, or waiting for one silent venue would make every other venue's quote stale.
- **What about a quote that's dated in the future?** Clocks differ, so it counts if it's ahead by no more than the staleness limit. Beyond that its venue is left out, but only until our clock catches up. So with a 1 s limit, a venue that's 0.95 s fast can set the price with a quote that's really 1.9 s old, and a frozen quote that's dated further ahead counts for 2 s when its time comes. A smaller allowance would narrow that, but lose venues whose clocks drift.
- **What's a sane price?** From 1 to 10^12 ticks. That refuses zero, negative prices, and the huge numbers that some feeds send to mean "no price".
- **Should every request run on a thread of its own?** Nothing can interrupt a feed that blocks the caller's thread, so rule 6 only holds in full for such a feed if it's wrapped in `OnThreads`. That isn't the default, since it costs a thread for each request, and an async client that needs its runtime's context wouldn't work there. Unwrapped, one feed that blocks past the timeout can get every venue listed as timed out, even one that had just answered. And 16 venues that each block for 200 ms take 3.2 s, which makes six of them stale under a 2 s limit.
- **Should the wait end early to save an aging quote?** It doesn't, so with a 1 s limit and a 250 ms timeout, a quote that's 800 ms old is lost whenever another venue is silent. Ending early would time out a venue that answers in time.
- **Should a timeout be refused if it rounds up to the staleness limit?** It's compared before rounding, so a 100 us timeout with a 900 us limit is accepted, and then one silent venue makes every other stale. Refusing would rule out any limit of 1 ms or less, even for feeds that answer at once.
- **Does a price or size of 0 mean that a side is empty?** It's taken as nonsense, so the quote's good side is lost too. A feed has to send no side in its place.
- **Is a venue that crosses itself sending nonsense?** It counts, so one such venue sets both best prices and marks the market crossed. Leaving it out would hide a cross that a venue really shows.
- **Will you have more than about 30,000 requests waiting at once?** Past that, calls end with an error (README.md, Limits). Queueing them would avoid it, but they'd take longer than the timeout.

## Rules that must always hold
1. A quote that's older than my limit never sets a price, adds to a size or puts its venue at the best price.
2. No fresh venue bids more than the best bid or offers less than the best offer, and some fresh venue really quotes each.
3. The size at a best price is the sum of the fresh sizes at that price, with no venue counted twice, and the venues named are the ones that quote it.
4. The market is marked locked exactly when the best bid equals the best offer, and crossed exactly when the bid is higher.
5. Every venue that's left out is listed with the reason, and no other venue is.
6. A venue that's silent, down or sending nonsense costs me only that venue, and no more time than my timeout. But rule 1 comes first, so a quote that passes my limit while such a venue is awaited is left out too. That only happens to a quote that had less time to spare than the wait took.

## Other rules
- A timeout is rounded up to a whole millisecond.
- Ages are measured once, after the last feed has answered or timed out.
- A quote whose age is exactly the limit is fresh.
- A venue may quote one side or neither. It isn't listed as left out for that.
- A feed that returns an error is listed as unavailable, with the error's text. One that panics is listed as unavailable too, unless it had already timed out.
- One bad side spoils the whole quote.
- A venue whose own bid is at or above its own offer still counts, so the market shows as locked or crossed.
- Venues are told apart by their exact names. Several may share a host.
- An empty list of venues gives an empty market, and isn't an error.
- Every venue is asked, and its timeout runs from then. An answer that's only seen after that timeout counts as timed out, even if the thread was held up by another feed.
- Under `OnThreads`, requests that wait for a thread go oldest first, except that the newest goes next after a caller has given up. One that's still waiting at its timeout is listed as timed out, and is never made.
