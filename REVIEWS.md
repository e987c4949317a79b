# Reviews

## 2027-01-07, after backup hosts (0f42d85)
**No bug found.**

### What was tried
All of it went through a release of the library, from a Rust caller that isn't committed.
- 18,000 random portfolios against a separate model, from three threads at once, a third of them under `OnThreads`. They had backups, many ties, errors, panics, silent hosts, quotes within 2 ms of the limit either way, extreme prices, sizes and times, and odd text (empty, NUL, look-alike or 70 KB). Every view, fill, sum, list and count of requests matched.
- A venue's two hosts slow, silent, blocking or waking themselves forever, with and without `OnThreads`. Also a feed that calls the library itself, and the shortest and longest durations.
- 20,000 requests in shapes from 1 by 20,000 to 20,000 by 1, with and without backups. None that waited for a silent host ran more than 0.3 s past its timeout without `OnThreads`. Five million positions took 0.5 s, and 400,000 venues that answer at once took 2 s. README.md's limits for threads held with every host hung.
- 12,000 calls dropped partway, and calls moved from thread to thread. Memory and threads didn't grow.
- Each sentence that README.md calls proved, against its claims. None was false. The prover caught three slips made in a copy: swapping the two hosts' answers, reading the clock alongside the requests, and refusing a valid quote. It passed a fourth, asking the hosts in turn, which README.md rightly calls only tested.

### Known gaps, for the owner to decide
README.md or NOTES.md names each of these, and each was seen. The limit is 2 s and the timeout 250 ms, unless it says otherwise.

Still open:
1. **A silent backup can cost a good price, even another venue's.** A bids 101 with a quote that's 1.9 s old, and B bids 100. Both answer at once, and the best bid is 101. Give B a backup that's silent, and the best bid is 100, with A left out as stale at 2.15 s. If the silent backup is A's own, A is lost too. This is the open question in NOTES.md, and an exception to the last sentence of its rule 6.
2. **Nothing in a view says that a backup is failing.** A backup that says "down" gives the same view as a healthy one, so the desk only finds out when the main host fails too. Nor does the view in 1 name the backup that held it up.

Already accepted in NOTES.md:

3. **Too many threads abort the process.** 1,250 symbols at 8 venues with backups, with every host hung, did so under `OnThreads::new(feed, 1250)`. With 300 it didn't. With too few, one hung symbol timed out all ten symbols at a one-thread host.
4. **Two of the largest portfolios at once can both fail.** With 20,000 waiting requests each, both ended with `Error::Call` in five runs of seven, and one did in the others. The next call worked.
5. **A short timeout loses a large portfolio's healthy answers.** With 20,000 requests that answer in 20 ms, 250 ms lost from a quarter to three quarters of them. README.md measured "up to two in five". The timeout that it advises lost none.
6. **Without `OnThreads`, a backup that blocks can cost its healthy main host.** With a main host that answers in 10 ms and a backup that blocks for 400 ms, the venue is left out as timed out.
7. **A main quote that's dated 1.9 s ahead counts,** in place of its backup's correctly dated one.
8. **A 100 us timeout with a 900 us limit is accepted,** and then one silent venue makes a new quote stale.
