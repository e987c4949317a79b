# Notes

## Rules that must always hold
1. A quote that's older than my limit never sets a price, adds to a size or puts its venue at the best price.
2. No fresh venue bids more than the best bid or offers less than the best offer, and some fresh venue really quotes each.
3. The size at a best price is the sum of the fresh sizes at that price, with no venue counted twice, and the venues named are the ones that quote it.
4. The market is marked locked exactly when the best bid equals the best offer, and crossed exactly when the bid is higher.
5. A venue is left out only if none of its hosts' answers counts. Then it's listed once, with its main host's reason, and no other venue is listed.
6. A host that's silent, hung, down or sending nonsense costs me only its own answer for that symbol, however often I ask, and a call waits one timeout at most. A feed that may block its thread needs `OnThreads` for this, with the threads that README.md advises.
7. Rule 1 comes before rule 6. A call waits for every host, even a backup that it doesn't need, and never stops early to save an aging quote. So a silent host can cost me any quote that had less time to spare than the wait took, but no other.
8. A venue's prices and sizes for a symbol all come from one quote, and that's the main host's whenever it counts. The venue is listed as on its backup exactly when its quote came from there.
9. A backup is listed as failing exactly when its answer wouldn't count.
10. Rules 1 to 9 hold for every symbol of a portfolio, at the result's one time. No mark or fill comes from a quote that's stale then, or from another symbol's.
11. An exit uses no quoted share twice, passes over no better fresh price, and leaves shares uncovered only when that side's fresh quotes are used up. Filled plus uncovered is exactly my holding's size.
12. Every figure in a valuation is exact, and a holding that's missing from the sum of marks is always listed.
13. A panic while one call is being woken costs no other call an answer or its timeout.

## Other rules
### Quotes
- A quote whose age is exactly the limit is fresh.
- A quote may have one side or neither, and still counts. So a main host's empty quote is used in place of its backup's, and a backup's empty quote puts its venue on its backup.
- One bad side spoils the whole quote. A price or size of 0 is bad, so a feed has to send no side in its place.
- A quote whose bid is at or above its own offer still counts. It can set both best prices, and the market then shows as locked or crossed.
- A quote that's dated too far ahead is only left out until our clock catches up. So a frozen one counts for twice the limit when its time comes.
- A feed's error is listed with the error's text. A feed that panics after it has timed out is listed as timed out.

### Venues and calls
- Venues are told apart by their exact names, and several may share a host. A backup may even be its venue's main host, which is then asked twice.
- An empty list of venues gives an empty market.
- The timeout is compared with the limit before it's rounded up. So 100 us with a 900 us limit is accepted, and then one silent venue makes every other stale.
- A panic in waking a call isn't passed on to anyone, and that call only goes on if its executor polls it again. Until it's polled or dropped, it's still under way, and its requests keep their threads and count toward the limits.

### `OnThreads`
- Venues that share a host each have their own threads there. A backup that's its venue's main host shares that host's threads.
- Requests that wait for a thread go oldest first, except that the newest goes next after a caller has given up. One that's still waiting at its timeout is listed as timed out, and is never made.
- A request is held back while its symbol hangs, even if it was already waiting for a thread. It keeps its place in that order, and giving up on it changes no other request's turn.

### Portfolios
- A position of 0 shares makes a holding like any other.
- A portfolio with several faults is refused for the first of these: what `best_bid_offer` refuses, the first position that's too large, and too many requests. A position that's too large is refused even if another cancels it, but a net may be larger than a position can be.
- A portfolio with no venues makes no requests, so it may have any number of holdings. Each has an empty market.
- A locked market isn't listed as crossed.
- An empty portfolio's result has a time too, which is when it was valued.
