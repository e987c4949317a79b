//! Keeps a feed that blocks from holding up the call and the other venues.
//!
//! A [`Request`] is always in one [`State`]. These are all the steps that it can take:
//!
//! | When                  | In                     | From                    | To                 |
//! |-----------------------|------------------------|-------------------------|--------------------|
//! | Its caller asks       | `Host::submit`         |                         | Waiting or Held    |
//! | Its turn comes        | `Schedule::start_next` | Waiting                 | Running or Held    |
//! | Its symbol recovers   | `Host::finish`         | Held                    | Waiting            |
//! | The feed answers      | `Host::finish`         | Running                 | Answered           |
//! | Its caller reads that | `Request::poll_answer` | Answered                | Ended              |
//! | Its caller gives up   | `Schedule::give_up`    | Waiting, Held, Answered | Ended              |
//! | Its caller gives up   | `Schedule::give_up`    | Running                 | Abandoned          |
//! | It frees its thread   | `Host::finish`         | Abandoned               | Ended              |
//!
//! A host's schedule is locked before any request's state, and nothing is woken while either is locked.

use crate::panics::{with_contained_waker, ContainedFeed};
use crate::{Feed, FeedLatest};
use std::collections::{BTreeMap, HashMap};
use std::future::{poll_fn, Future};
use std::io;
use std::mem;
use std::pin::pin;
use std::sync::{Arc, Mutex, MutexGuard};
use std::task::{Context, Poll, Waker};
use std::thread;
use stet_nbbo::stet::{block_on, BoxError};

/// A symbol is hung at a host while this many of its requests there are abandoned.
const ABANDONED_TO_HANG: usize = 2;

type Answer = Result<FeedLatest, BoxError>;

/// Runs a feed's requests on other threads, so that they may block.
///
/// Those threads are outside your executor, so the feed can't rely on an async runtime's context.
pub struct OnThreads<F> {
    feed: Arc<F>,
    max_threads_per_host: usize,
    /// By venue and host. If a venue's two hosts shared threads, one that hung would cost it both.
    hosts: Mutex<HashMap<(String, String), Arc<Host<F>>>>,
}

impl<F> OnThreads<F> {
    /// A blocked thread can't be stopped, so a host that hangs would keep another on every call. Once a venue
    /// has `max_threads_per_host` at one of its hosts, its requests there wait for one, which counts toward
    /// their timeout. Its other host has as many again, and so does each venue that shares the host. Keep
    /// the same `OnThreads` from call to call.
    ///
    /// While two or more requests for a symbol are still blocked at a host after their callers gave up, new
    /// ones for it wait there without a thread. So the feed has to give up by itself in the end. For each
    /// symbol that you ever ask about, allow one thread more than the requests for it that a host can have
    /// at once. That's two for each symbol if you make one call at a time.
    ///
    /// A process that runs out of room for stacks may abort. On a stock Linux, keep its calls, plus their
    /// requests, plus twice its threads, within 30,000. README.md has figures for a large portfolio.
    ///
    /// # Panics
    /// If `max_threads_per_host` is 0, since no venue could ever be asked.
    pub fn new(feed: F, max_threads_per_host: usize) -> Self {
        assert!(max_threads_per_host > 0, "each venue needs at least one thread");
        Self { feed: Arc::new(feed), max_threads_per_host, hosts: Mutex::default() }
    }

    fn host(&self, venue: String, name: String) -> Arc<Host<F>> {
        let mut hosts = self.hosts.lock().unwrap();
        let host = hosts.entry((venue, name)).or_insert_with_key(|key| {
            let ((venue, name), feed, max_threads) =
                (key.clone(), self.feed.clone(), self.max_threads_per_host);
            Arc::new(Host { venue, name, feed, max_threads, schedule: Mutex::default() })
        });
        host.clone()
    }
}

impl<F: Feed + Send + Sync + 'static> Feed for OnThreads<F> {
    async fn latest(&self, venue: String, host: String, symbol: String) -> Result<FeedLatest, BoxError> {
        let host = self.host(venue, host);
        let ticket = host.submit(symbol)?;
        with_contained_waker(poll_fn(|context| ticket.request.poll_answer(context))).await
    }
}

struct Request {
    /// Its place in line at its host.
    number: u64,
    symbol: String,
    state: Mutex<State>,
    /// Woken when it's answered.
    caller: WakerSlot,
    /// Woken when it's abandoned.
    thread: WakerSlot,
}

enum State {
    /// It's in line for a thread.
    Waiting,
    /// It's kept out of that line while its symbol is hung.
    Held,
    /// It has a thread, and its caller is waiting.
    Running,
    /// It still has a thread, though its caller has given up.
    Abandoned,
    /// Its caller has yet to read this.
    Answered(Answer),
    /// It has no thread and no caller.
    Ended,
}

impl Request {
    fn new(number: u64, symbol: String) -> Self {
        let (caller, thread) = Default::default();
        Self { number, symbol, state: Mutex::new(State::Waiting), caller, thread }
    }

    fn state(&self) -> MutexGuard<'_, State> {
        self.state.lock().unwrap()
    }

    /// Runs the feed's future on this thread. If the request is abandoned while that's waiting, it's dropped.
    fn run(&self, future: impl Future<Output = Answer>) -> Option<Answer> {
        let mut future = pin!(future);
        block_on(poll_fn(|context| {
            self.thread.register(context);
            if matches!(*self.state(), State::Abandoned) {
                return Poll::Ready(None);
            }
            future.as_mut().poll(context).map(Some)
        }))
    }

    fn poll_answer(&self, context: &Context) -> Poll<Answer> {
        self.caller.register(context);
        let mut state = self.state();
        match mem::replace(&mut *state, State::Ended) {
            State::Answered(answer) => Poll::Ready(answer),
            unanswered => {
                *state = unanswered;
                Poll::Pending
            }
        }
    }
}

/// A caller's interest in a request. Dropping it before the answer is read gives up on the request.
struct Ticket<'a> {
    request: Arc<Request>,
    schedule: &'a Mutex<Schedule>,
}

impl Drop for Ticket<'_> {
    fn drop(&mut self) {
        let was_read = matches!(*self.request.state(), State::Ended);
        if !was_read {
            self.schedule.lock().unwrap().give_up(&self.request);
            self.request.thread.wake();
        }
    }
}

/// One of a venue's hosts, with the threads that ask it.
struct Host<F> {
    venue: String,
    name: String,
    feed: Arc<F>,
    max_threads: usize,
    schedule: Mutex<Schedule>,
}

impl<F: Feed + Send + Sync + 'static> Host<F> {
    fn submit(self: &Arc<Self>, symbol: String) -> io::Result<Ticket<'_>> {
        let mut schedule = self.schedule.lock().unwrap();
        let request = Arc::new(Request::new(schedule.next_number, symbol));
        schedule.next_number += 1;
        if schedule.is_hung(&request.symbol) {
            schedule.hold(request.clone());
        } else {
            self.add_thread(&mut schedule)?;
            schedule.line_up(request.clone());
        }
        Ok(Ticket { request, schedule: &self.schedule })
    }

    /// Starts a thread, if the host may have another. Each request that lines up needs this, since the
    /// threads that are there may all hang.
    fn add_thread(self: &Arc<Self>, schedule: &mut Schedule) -> io::Result<()> {
        if schedule.threads < self.max_threads {
            let host = self.clone();
            thread::Builder::new().spawn(move || host.serve())?;
            schedule.threads += 1;
        }
        Ok(())
    }

    /// Runs requests on this thread, until none is waiting.
    fn serve(self: Arc<Self>) {
        let feed = ContainedFeed(&*self.feed);
        loop {
            let Some(request) = self.schedule.lock().unwrap().start_next() else { return };
            let answer =
                request.run(feed.latest(self.venue.clone(), self.name.clone(), request.symbol.clone()));
            self.finish(&request, answer);
        }
    }

    /// Notes that a request has let go of its thread.
    fn finish(self: &Arc<Self>, request: &Request, answer: Option<Answer>) {
        let mut schedule = self.schedule.lock().unwrap();
        let mut state = request.state();
        match (&*state, answer) {
            (State::Running, Some(answer)) => {
                *state = State::Answered(answer);
                drop((state, schedule));
                request.caller.wake();
            }
            (State::Abandoned, _) => {
                *state = State::Ended;
                drop(state);
                for released in schedule.end_abandoned(&request.symbol).into_values() {
                    _ = self.add_thread(&mut schedule); // If none can be started, this thread is still there.
                    schedule.line_up(released);
                }
            }
            _ => unreachable!("a request runs until it's answered or abandoned"),
        }
    }
}

/// By number, so oldest first. A portfolio may withdraw thousands at once, too many to search for each.
type Queue = BTreeMap<u64, Arc<Request>>;

/// Decides which of a host's requests goes next. Its queues and counts follow the requests' states.
#[derive(Default)]
struct Schedule {
    threads: usize,
    next_number: u64,
    waiting: Queue,
    /// For each symbol that has abandoned requests.
    hangs: HashMap<String, Hang>,
    /// Whether a caller has found the host too slow since a thread last took a request.
    is_behind: bool,
}

#[derive(Default)]
struct Hang {
    abandoned_count: usize,
    held: Queue,
}

impl Schedule {
    fn is_hung(&self, symbol: &str) -> bool {
        self.hangs.get(symbol).is_some_and(|hang| hang.abandoned_count >= ABANDONED_TO_HANG)
    }

    fn hang(&mut self, symbol: &str) -> &mut Hang {
        self.hangs.get_mut(symbol).expect("the symbol has an abandoned request")
    }

    fn line_up(&mut self, request: Arc<Request>) {
        *request.state() = State::Waiting;
        self.waiting.insert(request.number, request);
    }

    fn hold(&mut self, request: Arc<Request>) {
        *request.state() = State::Held;
        self.hang(&request.symbol).held.insert(request.number, request);
    }

    /// If no request can start, this stops counting the thread under the same lock, so none is left unserved.
    fn start_next(&mut self) -> Option<Arc<Request>> {
        // When a host can't keep up, its oldest requests are about to time out. Taking only those would
        // answer none in time.
        let pop = if mem::take(&mut self.is_behind) { Queue::pop_last } else { Queue::pop_first };
        while let Some((_, request)) = pop(&mut self.waiting) {
            // Its symbol may have hung while it waited.
            if self.is_hung(&request.symbol) {
                self.hold(request);
            } else {
                *request.state() = State::Running;
                return Some(request);
            }
        }
        self.threads -= 1;
        None
    }

    fn give_up(&mut self, request: &Request) {
        let mut state = request.state();

        // A hung symbol's request that has no thread says nothing about how well the host keeps up.
        if matches!(*state, State::Running) || !self.is_hung(&request.symbol) {
            self.is_behind = true;
        }

        *state = match *state {
            State::Waiting => {
                self.waiting.remove(&request.number);
                State::Ended
            }
            State::Held => {
                self.hang(&request.symbol).held.remove(&request.number);
                State::Ended
            }
            State::Running => {
                self.hangs.entry(request.symbol.clone()).or_default().abandoned_count += 1;
                State::Abandoned
            }
            State::Answered(_) => State::Ended,
            State::Abandoned | State::Ended => unreachable!("only a caller that's waiting gives up"),
        };
    }

    /// Counts one abandoned request fewer, and returns the symbol's held requests if it's no longer hung.
    fn end_abandoned(&mut self, symbol: &str) -> Queue {
        let hang = self.hang(symbol);
        hang.abandoned_count -= 1;
        let released =
            if hang.abandoned_count < ABANDONED_TO_HANG { mem::take(&mut hang.held) } else { Queue::new() };
        if hang.abandoned_count == 0 {
            self.hangs.remove(symbol);
        }
        released
    }
}

/// Wakes a future on another thread. That has to register before it reads a state, or it may miss a change.
#[derive(Default)]
struct WakerSlot(Mutex<Option<Waker>>);

impl WakerSlot {
    fn register(&self, context: &Context) {
        *self.0.lock().unwrap() = Some(context.waker().clone());
    }

    fn wake(&self) {
        let waker = self.0.lock().unwrap().take();
        if let Some(waker) = waker {
            waker.wake();
        }
    }
}
