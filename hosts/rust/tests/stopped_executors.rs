//! Tests that a panic while one call is being woken costs no other call.

use desk::{quote, venue};
use nbbo::stet::{block_on, BoxError, Micros};
use nbbo::*;
use std::future::{pending, Future};
use std::pin::Pin;
use std::sync::atomic::{AtomicBool, Ordering::SeqCst};
use std::sync::{mpsc, Arc, Mutex};
use std::task::{Context, Wake, Waker};
use std::thread;
use std::time::{Duration, Instant};

const MAX_AGE: Micros = Micros::from_secs(2);
const TIMEOUT: Micros = Micros::from_millis(250);

/// An executor for one call.
struct Executor {
    call: Mutex<Option<Pin<Box<dyn Future<Output = ()> + Send>>>>,
    is_woken: AtomicBool,
    is_stopped: AtomicBool,
}

impl Executor {
    /// Runs the call for 30 ms, and then stops.
    fn run_briefly(call: impl Future<Output = ()> + Send + 'static) -> Arc<Self> {
        let executor = Arc::new(Self {
            call: Mutex::new(Some(Box::pin(call))),
            is_woken: true.into(),
            is_stopped: false.into(),
        });
        let (waker, started) = (Waker::from(Arc::new(Callback(executor.clone()))), Instant::now());
        while started.elapsed() < Duration::from_millis(30) {
            if executor.is_woken.swap(false, SeqCst) {
                let mut call = executor.call.lock().unwrap();
                call.take_if(|call| call.as_mut().poll(&mut Context::from_waker(&waker)).is_ready());
            }
            thread::sleep(Duration::from_millis(1));
        }
        executor.is_stopped.store(true, SeqCst);
        executor
    }

    fn drop_call(&self) {
        let call = self.call.lock().unwrap().take();
        drop(call);
    }
}

/// Wakes an executor's call, and panics if it has stopped.
struct Callback(Arc<Executor>);

impl Wake for Callback {
    fn wake(self: Arc<Self>) {
        assert!(!self.0.is_stopped.load(SeqCst), "the executor has stopped");
        self.0.is_woken.store(true, SeqCst);
    }
}

/// Makes a call on another thread. What's returned waits for its view and its time, but not forever.
fn call_elsewhere(
    names: &[&str],
    max_age: Micros,
    timeout: Micros,
    feed: &Arc<impl Feed + Send + Sync + 'static>,
) -> impl FnOnce() -> (Nbbo, Duration) {
    let venues: Vec<_> = names.iter().map(|name| venue(name)).collect();
    let (feed, (sender, result)) = (feed.clone(), mpsc::channel());
    thread::spawn(move || {
        let started = Instant::now();
        let view = block_on(best_bid_offer("ACME", &venues, max_age, timeout, &*feed)).unwrap();
        _ = sender.send((view, started.elapsed()));
    });
    move || result.recv_timeout(Duration::from_secs(10)).expect("the call didn't return")
}

/// Never answers for B. For any other venue, it blocks for this long and then bids 100 for 10 shares.
struct SilentAtB(Duration);

impl Feed for SilentAtB {
    async fn latest(&self, venue: String, _: String, _: String) -> Result<FeedLatest, BoxError> {
        if venue == "B" {
            return pending().await;
        }
        thread::sleep(self.0);
        Ok(quote((100, 10), (101, 10), Duration::ZERO))
    }
}

fn bid_at_a() -> Option<Best> {
    Some(Best { price: 100, size: 10, venues: vec!["A".into()] })
}

fn one_share() -> [Position; 1] {
    [Position { symbol: "ACME".into(), shares: 1 }]
}

#[test]
fn other_calls_still_time_out_after_an_executor_stops() {
    for is_portfolio in [false, true] {
        let executor = Executor::run_briefly(async move {
            let (venues, feed) = (["A", "B"].map(venue), SilentAtB(Duration::ZERO));
            if is_portfolio {
                _ = value_portfolio(&one_share(), &venues, MAX_AGE, TIMEOUT, &feed).await;
            } else {
                _ = best_bid_offer("ACME", &venues, MAX_AGE, TIMEOUT, &feed).await;
            }
        });
        thread::sleep(Duration::from_millis(500));
        executor.drop_call();

        let feed = Arc::new(SilentAtB(Duration::ZERO));
        for call in [(); 3].map(|_| call_elsewhere(&["A", "B"], MAX_AGE, TIMEOUT, &feed)) {
            let (view, took) = call();
            assert!((0.24..1.5).contains(&took.as_secs_f64()), "it took {took:?}");
            assert_eq!(view.bid, bid_at_a());
            assert_eq!(view.excluded, [Exclusion { venue: "B".into(), reason: Reason::TimedOut }]);
        }
    }
}

#[test]
fn a_hosts_only_thread_still_serves_other_calls_after_an_executor_stops() {
    let feed = Arc::new(OnThreads::new(SilentAtB(Duration::from_millis(100)), 1));
    let shared = feed.clone();
    let executor = Executor::run_briefly(async move {
        _ = best_bid_offer("ACME", &[venue("A")], Micros::from_secs(9), Micros::from_secs(5), &*shared).await;
    });
    thread::sleep(Duration::from_millis(500));
    executor.drop_call();

    for _ in 0..5 {
        let (view, _) = call_elsewhere(&["A"], MAX_AGE, TIMEOUT, &feed)();
        assert_eq!((view.bid, view.excluded), (bid_at_a(), vec![]));
    }
}
