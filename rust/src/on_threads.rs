//! Keeps a feed that blocks from holding up the call and the other venues.

use crate::{Contained, Feed, FeedLatest};
use std::collections::{BTreeMap, HashMap};
use std::future::{poll_fn, Future};
use std::io;
use std::mem;
use std::pin::pin;
use std::sync::{Arc, Mutex};
use std::task::{Context, Poll, Waker};
use std::thread;
use stet_nbbo::stet::{block_on, BoxError};

/// Runs a feed's requests on other threads, so that they may block.
///
/// Those threads are outside your executor, so the feed can't rely on an async runtime's context.
pub struct OnThreads<F> {
    feed: Arc<F>,
    max_threads_per_host: usize,
    lanes: Mutex<HashMap<Route, Arc<Mutex<Lane>>>>,
}

/// A venue and one of its hosts. If the two hosts shared threads, one that hung would cost the venue both.
type Route = (String, String);

/// One route's threads, and the requests that are waiting for them. A thread only ends if there are none.
#[derive(Default)]
struct Lane {
    threads: usize,
    /// By number, so oldest first. A portfolio may withdraw thousands at once, too many to search for each.
    waiting: BTreeMap<u64, Arc<Job>>,
    next_number: u64,
    /// Whether a caller has given up since a thread last took a job.
    is_behind: bool,
}

struct Job {
    host: String,
    symbol: String,
    answer: Slot<Result<FeedLatest, BoxError>>,
    abandoned: Slot<()>,
}

impl<F> OnThreads<F> {
    /// A blocked thread can't be stopped, so a host that hangs would keep another on every call. Once a venue
    /// has `max_threads_per_host` at one of its hosts, its requests there wait for one, which counts toward
    /// their timeout. Its other host has as many again, and so does each venue that shares the host. Allow
    /// one for each symbol that you ask about at once, and keep the same `OnThreads` from call to call.
    ///
    /// A process that runs out of room for stacks may abort. On a stock Linux, keep the waiting requests plus
    /// twice the threads, over all hosts, under about 30,000. README.md has figures for a large portfolio.
    ///
    /// # Panics
    /// If `max_threads_per_host` is 0, since no venue could ever be asked.
    pub fn new(feed: F, max_threads_per_host: usize) -> Self {
        assert!(max_threads_per_host > 0, "each venue needs at least one thread");
        Self { feed: Arc::new(feed), max_threads_per_host, lanes: Mutex::default() }
    }
}

impl<F: Feed + Send + Sync + 'static> OnThreads<F> {
    /// Queues a job, and starts a thread for it if its route may have another.
    fn submit(&self, venue: String, job: Arc<Job>) -> io::Result<Ticket> {
        let lane = self.lanes.lock().unwrap().entry((venue.clone(), job.host.clone())).or_default().clone();
        let mut locked = lane.lock().unwrap();
        if locked.threads < self.max_threads_per_host {
            let (feed, lane) = (self.feed.clone(), lane.clone());
            thread::Builder::new().spawn(move || serve(&*feed, &venue, &lane))?;
            locked.threads += 1;
        }
        let number = locked.next_number;
        locked.next_number += 1;
        locked.waiting.insert(number, job.clone());
        Ok(Ticket { lane: lane.clone(), number, job, is_answered: false })
    }
}

impl<F: Feed + Send + Sync + 'static> Feed for OnThreads<F> {
    async fn latest(&self, venue: String, host: String, symbol: String) -> Result<FeedLatest, BoxError> {
        let job = Job { host, symbol, answer: Slot::new(), abandoned: Slot::new() };
        let mut ticket = self.submit(venue, Arc::new(job))?;
        let answer = poll_fn(|context| ticket.job.answer.poll(context)).await;
        ticket.is_answered = true;
        answer
    }
}

/// A caller's interest in a job. Dropping it before the answer withdraws the job.
struct Ticket {
    lane: Arc<Mutex<Lane>>,
    number: u64,
    job: Arc<Job>,
    is_answered: bool,
}

impl Drop for Ticket {
    fn drop(&mut self) {
        if !self.is_answered {
            let mut lane = self.lane.lock().unwrap();
            lane.waiting.remove(&self.number);
            lane.is_behind = true;
            self.job.abandoned.fill(());
        }
    }
}

/// Runs a lane's requests on this thread, until none is waiting.
fn serve(feed: &impl Feed, venue: &str, lane: &Mutex<Lane>) {
    let feed = Contained(feed);
    while let Some(job) = next_job(lane) {
        let request = feed.latest(venue.into(), job.host.clone(), job.symbol.clone());
        if let Some(answer) = run_until(&job.abandoned, request) {
            job.answer.fill(answer);
        }
    }
}

/// If there's no job, this stops counting the thread under the same lock, so that no job is left unserved.
fn next_job(lane: &Mutex<Lane>) -> Option<Arc<Job>> {
    let mut lane = lane.lock().unwrap();
    // When a host can't keep up, its oldest requests are about to time out. Taking only those would
    // answer none in time.
    let job = if mem::take(&mut lane.is_behind) { lane.waiting.pop_last() } else { lane.waiting.pop_first() };
    if job.is_none() {
        lane.threads -= 1;
    }
    job.map(|(_, job)| job)
}

/// Runs a request on this thread, and drops it if `stop` is filled while it's waiting.
fn run_until<T>(stop: &Slot<()>, request: impl Future<Output = T>) -> Option<T> {
    let mut request = pin!(request);
    block_on(poll_fn(|context| match stop.poll(context) {
        Poll::Ready(()) => Poll::Ready(None),
        Poll::Pending => request.as_mut().poll(context).map(Some),
    }))
}

/// Passes one value to a future on another thread.
struct Slot<T>(Mutex<(Option<T>, Option<Waker>)>);

impl<T> Slot<T> {
    fn new() -> Self {
        Self(Mutex::new((None, None)))
    }

    fn fill(&self, value: T) {
        let (_, waker) = std::mem::replace(&mut *self.0.lock().unwrap(), (Some(value), None));
        if let Some(waker) = waker {
            waker.wake();
        }
    }

    fn poll(&self, context: &Context) -> Poll<T> {
        let (value, waker) = &mut *self.0.lock().unwrap();
        *waker = Some(context.waker().clone());
        value.take().map_or(Poll::Pending, Poll::Ready)
    }
}
