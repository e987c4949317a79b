//! Tests that a panic while one call is being woken costs no other call.

mod support;

use desk::venue;
use nbbo::stet::{block_on, BoxError, Micros};
use nbbo::*;
use std::future::{pending, Future};
use std::panic::panic_any;
use std::pin::Pin;
use std::sync::atomic::{AtomicBool, Ordering::SeqCst};
use std::sync::{mpsc, Arc, Mutex};
use std::task::{Context, Wake, Waker};
use std::thread;
use std::time::{Duration, Instant};
use support::*;

const MAX_AGE: Micros = Micros::from_secs(2);
const TIMEOUT: Micros = Micros::from_millis(250);

/// The name of each thread that starts and stops an executor.
const CALLER: &str = "caller";

/// What happens when a stopped executor's call is woken.
#[derive(Clone, Copy, Debug, PartialEq)]
enum Fault {
    Panics,
    /// What the panic carries starts another as it's dropped.
    PanicsTwice,
    /// As when it can't put the call on its queue.
    DropsCallAndPanics,
    /// The panic only comes as the callback itself is dropped, on the thread that woke it.
    DropsCallAndPanicsLater,
}

/// An executor for one call.
struct Executor {
    fault: Fault,
    call: Mutex<Option<Pin<Box<dyn Future<Output = ()> + Send>>>>,
    is_woken: AtomicBool,
    is_stopped: AtomicBool,
}

impl Executor {
    /// Runs the call for 30 ms, and then stops.
    fn run_briefly(fault: Fault, call: impl Future<Output = ()> + Send + 'static) -> Arc<Self> {
        let executor = Arc::new(Self {
            fault,
            call: Mutex::new(Some(Box::pin(call))),
            is_woken: true.into(),
            is_stopped: false.into(),
        });
        let (waker, started) = (Waker::from(Arc::new(Callback(executor.clone()))), Instant::now());
        while started.elapsed() < Duration::from_millis(30) {
            if executor.is_woken.swap(false, SeqCst) {
                let mut call = executor.call.lock().unwrap();
                call.take_if(|call| call.as_mut().poll(&mut Context::from_waker(&waker)).is_ready());
            }
            thread::sleep(Duration::from_millis(1));
        }
        executor.is_stopped.store(true, SeqCst);
        executor
    }

    fn drop_call(&self) {
        let call = self.call.lock().unwrap().take();
        drop(call);
    }
}

/// Wakes an executor's call, or has its fault if it has stopped.
struct Callback(Arc<Executor>);

impl Wake for Callback {
    fn wake(self: Arc<Self>) {
        self.0.is_woken.store(true, SeqCst);
        if self.0.is_stopped.load(SeqCst) {
            match self.0.fault {
                Fault::Panics => panic!("the executor has stopped"),
                Fault::PanicsTwice => panic_any(PanicsOnDrop),
                Fault::DropsCallAndPanics => {
                    self.0.drop_call();
                    panic!("the executor has stopped");
                }
                Fault::DropsCallAndPanicsLater => self.0.drop_call(),
            }
        }
    }
}

impl Drop for Callback {
    fn drop(&mut self) {
        assert!(self.0.fault != Fault::DropsCallAndPanicsLater || thread::current().name() == Some(CALLER));
    }
}

struct PanicsOnDrop;

impl Drop for PanicsOnDrop {
    fn drop(&mut self) {
        panic!("it can't be dropped");
    }
}

/// Makes a call on another thread. What's returned waits for its view and its time, but not forever.
fn call_elsewhere(
    names: &[&str],
    max_age: Micros,
    timeout: Micros,
    feed: &Arc<impl Feed + Send + Sync + 'static>,
) -> impl FnOnce() -> (Nbbo, Duration) {
    let venues: Vec<_> = names.iter().map(|name| venue(name)).collect();
    let (feed, (sender, result)) = (feed.clone(), mpsc::channel());
    thread::spawn(move || {
        let started = Instant::now();
        let view = block_on(best_bid_offer("ACME", &venues, max_age, timeout, &*feed)).unwrap();
        _ = sender.send((view, started.elapsed()));
    });
    move || result.recv_timeout(Duration::from_secs(10)).expect("the call didn't return")
}

fn silent_at_b() -> FakeFeed {
    FakeFeed::new(|request| if request.venue == "B" { Reply::Silent } else { Reply::usual() })
}

#[test]
fn other_calls_still_time_out_after_an_executor_stops() {
    for is_portfolio in [false, true] {
        let executor = Executor::run_briefly(Fault::Panics, async move {
            let (venues, feed) = (["A", "B"].map(venue), silent_at_b());
            if is_portfolio {
                _ = value_portfolio(&[position("ACME", 1)], &venues, MAX_AGE, TIMEOUT, &feed).await;
            } else {
                _ = best_bid_offer("ACME", &venues, MAX_AGE, TIMEOUT, &feed).await;
            }
        });
        thread::sleep(Duration::from_millis(500));
        executor.drop_call();

        let feed = Arc::new(silent_at_b());
        for call in [(); 3].map(|_| call_elsewhere(&["A", "B"], MAX_AGE, TIMEOUT, &feed)) {
            let (view, took) = call();
            assert!((0.24..1.5).contains(&took.as_secs_f64()), "it took {took:?}");
            assert_eq!(view.bid, best(100, 10, &["A"]));
            assert_eq!(view.excluded, [Exclusion { venue: "B".into(), reason: Reason::TimedOut }]);
        }
    }
}

#[test]
fn a_hosts_only_thread_still_serves_other_calls_after_an_executor_stops() {
    let feed = Arc::new(OnThreads::new(FakeFeed::blocking_for(Duration::from_millis(100)), 1));
    let shared = feed.clone();
    let executor = Executor::run_briefly(Fault::Panics, async move {
        _ = best_bid_offer("ACME", &[venue("A")], Micros::from_secs(9), Micros::from_secs(5), &*shared).await;
    });
    thread::sleep(Duration::from_millis(500));
    executor.drop_call();

    for _ in 0..5 {
        let (view, _) = call_elsewhere(&["A"], MAX_AGE, TIMEOUT, &feed)();
        assert_eq!((view.bid, view.excluded), (best(100, 10, &["A"]), vec![]));
    }
}

/// What the stopped executor was awaiting. A's answer wakes a call for A, and its timeout wakes one for B.
#[derive(Clone, Copy, Debug)]
enum Awaited {
    View(&'static str),
    Valuation(&'static str),
    /// `OnThreads` can also be asked directly.
    Request,
}

/// Never answers for B. It answers for A after 100 ms, and wakes the call from a thread that others need too.
enum SharedThread {
    OfOnThreads(OnThreads<SteadyFeed>),
    OfFeed(SteadyFeed),
}

impl SharedThread {
    fn new(is_on_threads: bool) -> Self {
        let feed = SteadyFeed::new(Duration::from_millis(100));
        if is_on_threads {
            Self::OfOnThreads(OnThreads::new(feed, 1))
        } else {
            Self::OfFeed(feed)
        }
    }
}

impl Feed for SharedThread {
    async fn latest(&self, venue: String, host: String, symbol: String) -> Result<FeedLatest, BoxError> {
        match self {
            _ if venue == "B" => pending().await,
            Self::OfOnThreads(feed) => feed.latest(venue, host, symbol).await,
            Self::OfFeed(feed) => feed.latest(venue, host, symbol).await,
        }
    }
}

/// Checks a call that's under way when the stopped one is woken, and one that's made afterward.
fn check_other_calls(fault: Fault, awaited: Awaited, feed: SharedThread) {
    let (feed, max_age, timeout) = (Arc::new(feed), Micros::from_secs(600), Micros::from_millis(200));
    let shared = feed.clone();
    let executor = Executor::run_briefly(fault, async move {
        match awaited {
            Awaited::View(name) => {
                _ = best_bid_offer("ACME", &[venue(name)], max_age, timeout, &*shared).await
            }
            Awaited::Valuation(name) => {
                _ = value_portfolio(&[position("ACME", 1)], &[venue(name)], max_age, timeout, &*shared).await
            }
            Awaited::Request => _ = shared.latest("A".into(), venue("A").host, "ACME".into()).await,
        }
    });

    for _ in 0..2 {
        let (view, took) = call_elsewhere(&["A", "B"], max_age, Micros::from_secs(1), &feed)();
        assert!((0.9..5.0).contains(&took.as_secs_f64()), "it took {took:?}");
        assert_eq!(view.bid, best(100, 10, &["A"]));
        assert_eq!(view.excluded, [Exclusion { venue: "B".into(), reason: Reason::TimedOut }]);
    }
    executor.drop_call();
}

#[test]
fn no_panic_in_waking_a_call_costs_another_its_answer_or_its_timeout() {
    use {Awaited::*, Fault::*};
    let mut checks = Vec::new();
    for fault in [Panics, PanicsTwice, DropsCallAndPanics, DropsCallAndPanicsLater] {
        for awaited in [View("A"), View("B"), Valuation("A"), Valuation("B"), Request] {
            // Without OnThreads, the library would have no part in a bare request.
            for &is_on_threads in if matches!(awaited, Request) { &[true][..] } else { &[true, false] } {
                let check = move || check_other_calls(fault, awaited, SharedThread::new(is_on_threads));
                let thread = thread::Builder::new().name(CALLER.into()).spawn(check).unwrap();
                checks.push(((fault, awaited, is_on_threads), thread));
            }
        }
    }
    let failed: Vec<_> =
        checks.into_iter().filter_map(|(case, thread)| thread.join().is_err().then_some(case)).collect();
    assert!(failed.is_empty(), "{failed:?}");
}
