//! Keeps a feed that blocks from holding up the call and the other venues.

use crate::panics::{with_contained_waker, ContainedFeed};
use crate::{Feed, FeedLatest};
use std::collections::{BTreeMap, HashMap, HashSet};
use std::future::{poll_fn, Future};
use std::io;
use std::mem;
use std::pin::pin;
use std::sync::{Arc, Mutex};
use std::task::{Context, Poll, Waker};
use std::thread;
use stet_nbbo::stet::{block_on, BoxError};

/// Runs a feed's requests on other threads, so that they may block.
///
/// Those threads are outside your executor, so the feed can't rely on an async runtime's context.
pub struct OnThreads<F> {
    feed: Arc<F>,
    max_threads_per_host: usize,
    pools: Mutex<HashMap<Route, Arc<Pool<F>>>>,
}

/// A venue and one of its hosts. If the two hosts shared threads, one that hung would cost the venue both.
type Route = (String, String);

/// What one route's threads share.
struct Pool<F> {
    feed: Arc<F>,
    venue: String,
    max_threads: usize,
    lane: Mutex<Lane>,
}

/// A symbol isn't asked for while this many of its requests are blocked with nobody waiting for them.
const ABANDONED_TO_HOLD: usize = 2;

/// Jobs by number, so oldest first. A portfolio may withdraw thousands at once, too many to search for each.
type Queue = BTreeMap<u64, Arc<Job>>;

/// One route's threads, and the requests that are waiting for them. A thread only ends if there are none.
#[derive(Default)]
struct Lane {
    threads: usize,
    waiting: Queue,
    /// The numbers of the jobs that have a thread, and whose callers haven't given up.
    awaited: HashSet<u64>,
    /// By symbol, for those that have abandoned jobs.
    hangs: HashMap<String, Hang>,
    next_number: u64,
    /// Whether a caller has given up since a thread last took a job. A held symbol's caller doesn't count.
    is_behind: bool,
}

#[derive(Default)]
struct Hang {
    /// How many of the symbol's jobs still have a thread, though their callers have given up.
    abandoned: usize,
    /// Its jobs that wait for there to be fewer.
    held: Queue,
}

struct Job {
    host: String,
    symbol: String,
    answer: Slot<Result<FeedLatest, BoxError>>,
    abandoned: Slot<()>,
}

impl<F> OnThreads<F> {
    /// A blocked thread can't be stopped, so a host that hangs would keep another on every call. Once a venue
    /// has `max_threads_per_host` at one of its hosts, its requests there wait for one, which counts toward
    /// their timeout. Its other host has as many again, and so does each venue that shares the host. Keep
    /// the same `OnThreads` from call to call.
    ///
    /// While two or more requests for a symbol are still blocked at a host after their callers gave up, new
    /// ones for it wait there without a thread. So the feed has to give up by itself in the end. For each
    /// symbol that you ever ask about, allow one thread more than the requests for it that a host can have
    /// at once. That's two for each symbol if you make one call at a time.
    ///
    /// A process that runs out of room for stacks may abort. On a stock Linux, keep its calls, plus their
    /// requests, plus twice its threads, within 30,000. README.md has figures for a large portfolio.
    ///
    /// # Panics
    /// If `max_threads_per_host` is 0, since no venue could ever be asked.
    pub fn new(feed: F, max_threads_per_host: usize) -> Self {
        assert!(max_threads_per_host > 0, "each venue needs at least one thread");
        Self { feed: Arc::new(feed), max_threads_per_host, pools: Mutex::default() }
    }

    fn pool(&self, venue: String, host: &str) -> Arc<Pool<F>> {
        let mut pools = self.pools.lock().unwrap();
        let pool = pools.entry((venue.clone(), host.into())).or_insert_with(|| {
            let (feed, max_threads) = (self.feed.clone(), self.max_threads_per_host);
            Arc::new(Pool { feed, venue, max_threads, lane: Mutex::default() })
        });
        pool.clone()
    }
}

impl<F: Feed + Send + Sync + 'static> Feed for OnThreads<F> {
    async fn latest(&self, venue: String, host: String, symbol: String) -> Result<FeedLatest, BoxError> {
        let pool = self.pool(venue, &host);
        let job = Job { host, symbol, answer: Slot::new(), abandoned: Slot::new() };
        let mut ticket = pool.submit(Arc::new(job))?;
        let answer = with_contained_waker(poll_fn(|context| ticket.job.answer.poll(context))).await;
        ticket.is_answered = true;
        answer
    }
}

/// A caller's interest in a job. Dropping it before the answer withdraws the job.
struct Ticket<'a> {
    lane: &'a Mutex<Lane>,
    number: u64,
    job: Arc<Job>,
    is_answered: bool,
}

impl Drop for Ticket<'_> {
    fn drop(&mut self) {
        if !self.is_answered {
            self.lane.lock().unwrap().give_up(self.number, &self.job.symbol);
            self.job.abandoned.fill(());
        }
    }
}

impl<F: Feed + Send + Sync + 'static> Pool<F> {
    /// Queues a job, and starts a thread for it unless it's held.
    fn submit(self: &Arc<Self>, job: Arc<Job>) -> io::Result<Ticket<'_>> {
        let mut lane = self.lane.lock().unwrap();
        let number = lane.next_number;
        lane.next_number += 1;
        if let Some(held) = lane.held(&job.symbol) {
            held.insert(number, job.clone());
        } else {
            self.add_thread(&mut lane)?;
            lane.waiting.insert(number, job.clone());
        }
        Ok(Ticket { lane: &self.lane, number, job, is_answered: false })
    }

    /// Starts a thread, if the lane may have another. Each job that joins `waiting` needs this, since the
    /// threads that are there may all hang.
    fn add_thread(self: &Arc<Self>, lane: &mut Lane) -> io::Result<()> {
        if lane.threads < self.max_threads {
            let pool = self.clone();
            thread::Builder::new().spawn(move || pool.serve())?;
            lane.threads += 1;
        }
        Ok(())
    }

    /// Runs the lane's requests on this thread, until none is waiting.
    fn serve(self: Arc<Self>) {
        let feed = ContainedFeed(&*self.feed);
        loop {
            let Some((number, job)) = self.lane.lock().unwrap().next_job() else { return };
            let request = feed.latest(self.venue.clone(), job.host.clone(), job.symbol.clone());
            let answer = run_until(&job.abandoned, request);

            let mut lane = self.lane.lock().unwrap();
            for (number, released) in lane.finish(number, &job.symbol) {
                _ = self.add_thread(&mut lane); // If none can be started, this thread is still there.
                lane.waiting.insert(number, released);
            }
            drop(lane);
            if let Some(answer) = answer {
                job.answer.fill(answer);
            }
        }
    }
}

impl Lane {
    /// Where the symbol's jobs are held, if it isn't to be asked for now.
    fn held(&mut self, symbol: &str) -> Option<&mut Queue> {
        let hang = self.hangs.get_mut(symbol)?;
        (hang.abandoned >= ABANDONED_TO_HOLD).then_some(&mut hang.held)
    }

    /// If there's no job, this stops counting the thread under the same lock, so that no job is left unserved.
    fn next_job(&mut self) -> Option<(u64, Arc<Job>)> {
        // When a host can't keep up, its oldest requests are about to time out. Taking only those would
        // answer none in time.
        let pop = if mem::take(&mut self.is_behind) { Queue::pop_last } else { Queue::pop_first };
        while let Some((number, job)) = pop(&mut self.waiting) {
            // Its symbol may have hung while it waited.
            if let Some(held) = self.held(&job.symbol) {
                held.insert(number, job);
            } else {
                self.awaited.insert(number);
                return Some((number, job));
            }
        }
        self.threads -= 1;
        None
    }

    fn give_up(&mut self, number: u64, symbol: &str) {
        self.waiting.remove(&number);
        if self.awaited.remove(&number) {
            self.hangs.entry(symbol.into()).or_default().abandoned += 1;
        } else if let Some(held) = self.held(symbol) {
            held.remove(&number);
            return;
        }
        self.is_behind = true;
    }

    /// Notes that a job has let go of its thread, and returns any jobs that are no longer held.
    fn finish(&mut self, number: u64, symbol: &str) -> Queue {
        if self.awaited.remove(&number) {
            return Queue::new();
        }
        let hang = self.hangs.get_mut(symbol).expect("a job that isn't awaited was abandoned");
        hang.abandoned -= 1;
        let released =
            if hang.abandoned < ABANDONED_TO_HOLD { mem::take(&mut hang.held) } else { Queue::new() };
        if hang.abandoned == 0 {
            self.hangs.remove(symbol);
        }
        released
    }
}

/// Runs a request on this thread, and drops it if `stop` is filled while it's waiting.
fn run_until<T>(stop: &Slot<()>, request: impl Future<Output = T>) -> Option<T> {
    let mut request = pin!(request);
    block_on(poll_fn(|context| match stop.poll(context) {
        Poll::Ready(()) => Poll::Ready(None),
        Poll::Pending => request.as_mut().poll(context).map(Some),
    }))
}

/// Passes one value to a future on another thread.
struct Slot<T>(Mutex<(Option<T>, Option<Waker>)>);

impl<T> Slot<T> {
    fn new() -> Self {
        Self(Mutex::new((None, None)))
    }

    fn fill(&self, value: T) {
        let (_, waker) = std::mem::replace(&mut *self.0.lock().unwrap(), (Some(value), None));
        if let Some(waker) = waker {
            waker.wake();
        }
    }

    fn poll(&self, context: &Context) -> Poll<T> {
        let (value, waker) = &mut *self.0.lock().unwrap();
        *waker = Some(context.waker().clone());
        value.take().map_or(Poll::Pending, Poll::Ready)
    }
}
