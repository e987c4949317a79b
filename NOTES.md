# Notes

## Open questions
- **Is it acceptable that the advised threads only fit up to about 6,000 requests?** You accepted 10,000, when the advice was a thread for each holding. Rule 12 needs two, since any symbol may hang, and each that does keeps two. A larger portfolio with a feed that blocks has to use fewer, and then enough symbols that hang at one host can time out its others.

## Rules that must always hold
1. A quote that's older than my limit never sets a price, adds to a size or puts its venue at the best price.
2. No fresh venue bids more than the best bid or offers less than the best offer, and some fresh venue really quotes each.
3. The size at a best price is the sum of the fresh sizes at that price, with no venue counted twice, and the venues named are the ones that quote it.
4. The market is marked locked exactly when the best bid equals the best offer, and crossed exactly when the bid is higher.
5. Every venue that's left out is listed with the reason, and no other venue is. One with a backup is only left out if neither host's answer counts, and then it's listed once, with the main host's reason.
6. A venue that's silent, down or sending nonsense costs me only that venue, and no more time than my timeout. But rule 1 comes first, so a quote that passes my limit while such a venue is awaited is left out too. That only happens to a quote that had less time to spare than the wait took. A feed that may block its thread needs `OnThreads` for this rule to hold, with the threads that README.md advises. In a portfolio, a venue that fails for one symbol is left out of that symbol alone, though waiting for it ages every quote. A venue with a backup still costs one timeout at most, and trouble at one of its hosts doesn't cost me the other. But a backup is awaited even if it isn't needed, so a silent one can age out a quote in the same way, whether that's another venue's or its own main host's.
7. An exit uses no quoted share twice, passes over no better fresh price, and leaves shares uncovered only when that side's fresh quotes are used up. Filled plus uncovered is exactly my holding's size.
8. Rules 1 to 6, 10, 11 and 14 hold for every symbol of a portfolio, at the result's one time. No mark or fill comes from a quote that's stale then, or from another symbol's.
9. Every figure in a valuation is exact, and a holding that's missing from the sum of marks is always listed.
10. A venue's prices and sizes for a symbol all come from one quote, and that's the main host's whenever it counts.
11. A venue is listed as on its backup exactly when its quote came from there.
12. With the threads that README.md advises, a symbol that hangs costs me only that symbol at that host, however often I ask.
13. A panic while one call is being woken costs no other call an answer or its timeout.
14. A backup is listed as failing exactly when its answer wouldn't count.

## Other rules
- A timeout is rounded up to a whole millisecond.
- Ages are measured once, after the last feed has answered or timed out.
- A quote whose age is exactly the limit is fresh.
- A venue may quote one side or neither. It isn't listed as left out for that, and a backup's quote with neither side still puts its venue on its backup.
- A feed that returns an error is listed as unavailable, with the error's text. One that panics is listed as unavailable too, unless it had already timed out.
- A panic in waking a call is caught, and isn't passed on to anyone. That call only goes on if its executor polls it again. Until it's polled or dropped, it's still under way, and its requests keep their threads and count toward the limits.
- One bad side spoils the whole quote.
- Venues are told apart by their exact names. Several may share a host. A backup may even be its venue's main host, which is then asked twice, and has one set of threads under `OnThreads`.
- An empty list of venues gives an empty market, and isn't an error.
- Every host is asked, and its timeout runs from then. An answer that's only seen after that timeout counts as timed out, even if the thread was held up by another feed.
- Under `OnThreads`, the limit on threads is for each venue at each host that it's given.
- Under `OnThreads`, requests that wait for a thread go oldest first, except that the newest goes next after a caller has given up. One that's still waiting at its timeout is listed as timed out, and is never made.
- A request that's held back because its symbol hangs keeps its place in that order, and giving up on it changes no other request's turn. The rule also holds back a request that was already waiting for a thread when its symbol hung.
- A position of 0 shares makes a holding like any other.
- A portfolio with several faults is refused for the first of these: what `best_bid_offer` refuses, the first position that's too large, and too many requests. A position that's too large is refused even if another cancels it.
- A portfolio with no venues makes no requests, so it may have any number of holdings. Each has an empty market.
- A locked market isn't listed as crossed.
- An empty portfolio's result has a time too, which is when it was valued.

The owner has decided these, which were open questions:
- The caller passes the timeout. It has to be shorter than the staleness limit, or waiting for one silent venue would make every other venue's quote stale.
- The timeout is compared with the limit before it's rounded. So 100 us with a 900 us limit is accepted, and then one silent venue makes every other stale.
- The wait never ends early to save an aging quote. With a 1 s limit and a 250 ms timeout, a quote that's 800 ms old is lost whenever another venue is silent.
- A call waits for a backup even if it turns out not to need it. So while a backup is silent, every call takes the whole timeout, even if every main host answers at once.
- A quote that's dated in the future counts if it's ahead by no more than the staleness limit. Beyond that its venue is left out, but only until our clock catches up. So with a 1 s limit, a venue that's 0.95 s fast can set the price with a quote that's really 1.9 s old, and a frozen quote that's dated further ahead counts for 2 s when its time comes.
- A sane price is from 1 to 10^12 ticks.
- A price or size of 0 is nonsense, and not an empty side, so the quote's good side is lost too. A feed has to send no side in its place.
- A venue whose own bid is at or above its own offer still counts, so it can set both best prices, and the market shows as locked or crossed.
- Requests run on the caller's thread unless the feed is wrapped in `OnThreads`. Unwrapped, one feed that blocks past the timeout can get every venue listed as timed out, even one that had just answered. And 16 venues that each block for 200 ms take 3.2 s, which makes six of them stale under a 2 s limit.
- One process has room for 30,000, counting each call under way as one, each of its requests as one, and each thread as two. Past that, calls can end with an error. They aren't queued.
- The limits that README.md gives for a feed that blocks are acceptable. The threads that it advises don't fit for the largest portfolios, and `OnThreads` adds no cap of its own, so with too many the process can abort. With fewer threads, symbols that hang at one host can time out its other symbols too.
