# Reviews

## 2027-01-07, after backup hosts (0f42d85)
**No bug found.**

### What was tried
All of it went through a release of the library, from a Rust caller that isn't committed.
- 18,000 random portfolios against a separate model, from three threads at once, a third of them under `OnThreads`. They had backups, many ties, errors, panics, silent hosts, quotes within 2 ms of the limit either way, extreme prices, sizes and times, and odd text (empty, NUL, look-alike or 70 KB). Every view, fill, sum, list and count of requests matched.
- A venue's two hosts slow, silent, blocking or waking themselves forever, with and without `OnThreads`. Also a feed that calls the library itself, and the shortest and longest durations.
- 20,000 requests in shapes from 1 by 20,000 to 20,000 by 1, with and without backups. None that waited for a silent host ran more than 0.3 s past its timeout without `OnThreads`. Five million positions took 0.5 s, and 400,000 venues that answer at once took 2 s. README.md's limits for threads held with every host hung.
- 12,000 calls dropped partway, and calls moved from thread to thread. Memory and threads didn't grow.
- Each sentence that README.md calls proved, against its claims. None was false. The prover caught three slips made in a copy: swapping the two hosts' answers, reading the clock alongside the requests, and refusing a valid quote. It passed a fourth, asking the hosts in turn, which README.md rightly calls only tested.

### Known gaps, for the owner to decide
README.md or NOTES.md names each of these, and each was seen. The limit is 2 s and the timeout 250 ms, unless it says otherwise.

Still open:
1. **A silent backup can cost a good price, even another venue's.** A bids 101 with a quote that's 1.9 s old, and B bids 100. Both answer at once, and the best bid is 101. Give B a backup that's silent, and the best bid is 100, with A left out as stale at 2.15 s. If the silent backup is A's own, A is lost too. This is the open question in NOTES.md, and an exception to the last sentence of its rule 6.
2. **Nothing in a view says that a backup is failing.** A backup that says "down" gives the same view as a healthy one, so the desk only finds out when the main host fails too. Nor does the view in 1 name the backup that held it up.

Already accepted in NOTES.md:

3. **Too many threads abort the process.** 1,250 symbols at 8 venues with backups, with every host hung, did so under `OnThreads::new(feed, 1250)`. With 300 it didn't. With too few, one hung symbol timed out all ten symbols at a one-thread host.
4. **Two of the largest portfolios at once can both fail.** With 20,000 waiting requests each, both ended with `Error::Call` in five runs of seven, and one did in the others. The next call worked.
5. **A short timeout loses a large portfolio's healthy answers.** With 20,000 requests that answer in 20 ms, 250 ms lost from a quarter to three quarters of them. README.md measured "up to two in five". The timeout that it advises lost none.
6. **Without `OnThreads`, a backup that blocks can cost its healthy main host.** With a main host that answers in 10 ms and a backup that blocks for 400 ms, the venue is left out as timed out.
7. **A main quote that's dated 1.9 s ahead counts,** in place of its backup's correctly dated one.
8. **A 100 us timeout with a 900 us limit is accepted,** and then one silent venue makes a new quote stale.

## 2027-01-07, a second look (7cddcc6)
**Two bugs found.** Neither gave a wrong price or sum, and both need an unusual caller. As above, the limit is 2 s and the timeout 250 ms, unless it says otherwise.

### Bugs
1. **After one caller's waker panics, timeouts stop working for every other caller.**
   - Input: a hand-written executor whose waker requeues its task by `sender.send(task).unwrap()`. Start `best_bid_offer` on it, with one silent venue and one that answers at once. Stop the executor after 30 ms, so that its receiver is gone when the timeout wakes the call, and the waker panics. Drop that call 500 ms later. Then make the same call from three other threads, under the library's own `block_on`.
   - Right answer: each of the three returns after 250 ms, with the healthy venue's quote and the silent one as `TimedOut`. They do if the waker ignores the failed send. The first caller is at fault, but the others aren't. Rule 6 of NOTES.md says that a silent venue costs no more than the timeout, and README.md says "any executor".
   - What it did: none of the three had returned when I gave up after a minute. A call whose venues all answer still works, so the trouble stays hidden until a host goes silent. The only sign is one panic message on standard error, from the thread `stet waiter`.
   - It also harms `OnThreads`. Use `OnThreads::new(feed, 1)`, one venue that blocks for 100 ms and then quotes, and a 5 s timeout and 9 s limit for the first call. Stop the executor in the same way. The five later calls through that `OnThreads` should count the venue, and all listed it as `TimedOut`.
2. **With few venues, calls fail well short of the 30,000 waiting requests that README.md and NOTES.md allow.** This is minor, and it may be the figure that's wrong.
   - Input: 12,000 calls of `best_bid_offer` at once on one thread, as for a list of 12,000 symbols. Each has 2 venues without backups, which answer in 1 s. The timeout is 4 s and the limit 30 s, on a stock Linux.
   - Right answer: 12,000 views, since that's 24,000 requests. As 1,500 calls at 16 venues, the same number all succeed.
   - What it did: 1,086 calls ended with `Error::Call` ("a task couldn't get a stack"), with 21,828 requests waiting, in three runs of three. With one venue, the most that could wait was 16,371.

### What else was tried
All of it went through a release of the library, from a Rust caller that isn't committed, and all of it held.
- Real loopback connections under `OnThreads`, with main hosts that refuse, hang, close or send garbage. Each fell back on its backup with the right reason. A process with no file descriptors left still got its result on time.
- Timeouts from 1 us to 20 ms. None fired early, and an answer that was 0.2 ms late didn't count. Also the system clock stepped by a second and by an hour each way during a call, and 14,000 signals.
- 280,000 calls with 1 or 2 ms timeouts, from 1, 2 and 16 threads. None hung or got another's answer.
- 1,900 calls at 16 venues on one thread, an executor that rations each task's polls, and threads with 32 KB of stack. No real async runtime was at hand.
- The largest portfolio from six threads in turn, and dropped as it starts or waits. A drop took up to 0.25 s, and left no request running. Two or three at once gave errors, but no crash in 40 runs.
- README.md's two examples as they're written, `mirror!`, and a call that's spawned as `Send + 'static`.

### More known gaps, for the owner to decide
README.md or NOTES.md allows each of these, and each was seen.

9. **One symbol that hangs takes its whole host in the end, even with a thread for each holding.** With 10 symbols, 10 threads and one symbol that blocks for 30 s, the tenth valuation in a row lost nine symbols, and the next lost all ten. README.md doesn't tell a feed to give up by itself.
10. **A huge number that means "none" can count as real, with no warning.** Short 20 shares, against offers of 10 at 101 and 10 at 2,147,483,647, the cash is -21,474,837,480 with nothing uncovered. A size of 2^63 - 1 covers any exit.
11. **A main host that sends empty quotes hides a good backup.** A new quote with neither side gives an empty market, with no venue left out or on its backup.
12. **A main quote that's crossed with itself beats a sane backup.** A bid of 150 with an offer of 50 marked 10 shares at 1,500, where every other host bid 100. The symbol is listed as crossed.
13. **Two spellings use the same shares twice.** Venues "V0" and "V0 " at one host doubled the size. With a feed that ignores case, 10 "ACME" and 10 "acme" both sold into one bid for 10, with nothing uncovered.
14. **A large portfolio can empty another call's view on the same thread.** Beside each of ten 20,000-request valuations, a `best_bid_offer` with a 100 ms timeout lost all three of its healthy venues. With 250 ms it lost none.

## Since these reviews
Both bugs are mended, the second by a truer limit in README.md. So are gaps 2 and 9, and README.md's rule for the timeout now covers gap 14. The owner has accepted gap 1, and the other gaps stay as they are.
