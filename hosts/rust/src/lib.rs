//! Simulated quote feeds for the demo and the tests. A real `Feed` would connect to each host.

use nbbo::{stet::BoxError, Feed, FeedLatest, Level, Quote, Venue};
use std::collections::BTreeMap;
use std::future::{poll_fn, Future};
use std::pin::Pin;
use std::sync::atomic::{AtomicBool, Ordering::SeqCst};
use std::sync::{mpsc, Arc, Mutex, PoisonError};
use std::task::{Context, Poll, Wake, Waker};
use std::thread;
use std::time::{Duration, Instant, SystemTime, UNIX_EPOCH};

/// Gives each venue's prepared answer after that venue's delay.
#[derive(Default)]
pub struct SimulatedFeed {
    venues: Vec<Venue>,
    answers: BTreeMap<String, (Duration, FeedLatest)>,
}

impl SimulatedFeed {
    pub fn with(self, name: &str, answer: FeedLatest) -> Self {
        self.with_delayed(name, Duration::ZERO, answer)
    }

    pub fn with_delayed(mut self, name: &str, delay: Duration, answer: FeedLatest) -> Self {
        self.venues.push(venue(name));
        self.answers.insert(name.into(), (delay, answer));
        self
    }

    pub fn venues(&self) -> &[Venue] {
        &self.venues
    }
}

impl Feed for SimulatedFeed {
    async fn latest(&self, venue: String, _host: String, _symbol: String) -> Result<FeedLatest, BoxError> {
        let (delay, answer) = self.answers.get(&venue).ok_or("unknown venue")?;
        sleep(*delay).await;
        Ok(answer.clone())
    }
}

/// Bids 100 for 10 shares at every host, after the same delay. One thread wakes all of its requests, as an
/// async runtime's timer does.
pub struct SteadyFeed {
    delay: Duration,
    timer: mpsc::Sender<(Instant, Waker)>,
}

impl SteadyFeed {
    pub fn new(delay: Duration) -> Self {
        let (timer, alarms) = mpsc::channel::<(Instant, Waker)>();
        thread::spawn(move || {
            for (deadline, waker) in alarms {
                thread::sleep(deadline.saturating_duration_since(Instant::now()));
                waker.wake();
            }
        });
        Self { delay, timer }
    }
}

impl Feed for SteadyFeed {
    async fn latest(&self, _: String, _: String, _: String) -> Result<FeedLatest, BoxError> {
        let deadline = Instant::now() + self.delay;
        poll_fn(|context| {
            if Instant::now() >= deadline {
                return Poll::Ready(Ok(quote((100, 10), (101, 10), Duration::ZERO)));
            }
            self.timer.send((deadline, context.waker().clone()))?;
            Poll::Pending
        })
        .await
    }
}

pub fn venue(name: &str) -> Venue {
    Venue { name: name.into(), host: format!("{}.example", name.to_lowercase()), backup: None }
}

pub fn venue_with_backup(name: &str) -> Venue {
    let main = venue(name);
    Venue { backup: Some(format!("backup.{}", main.host)), ..main }
}

/// Makes a two-sided quote that's already `age` old. Each side is a price and a size.
pub fn quote(bid: (i64, i64), offer: (i64, i64), age: Duration) -> FeedLatest {
    let level = |(price, size)| Some(Level { price, size });
    let since_epoch = (SystemTime::now() - age).duration_since(UNIX_EPOCH).expect("it's after 1970");
    let unix_micros = since_epoch.as_micros().try_into().expect("the time fits in 64 bits");
    FeedLatest::Quote(Quote { bid: level(bid), offer: level(offer), unix_micros })
}

/// Starts a call, and leaves it waiting. On a busy machine it may yield first, and is then polled again.
pub fn start<T>(call: impl Future<Output = T>) -> Pin<Box<impl Future<Output = T>>> {
    struct Woken(AtomicBool);
    impl Wake for Woken {
        fn wake(self: Arc<Self>) {
            self.0.store(true, SeqCst);
        }
    }

    let (mut call, woken) = (Box::pin(call), Arc::new(Woken(true.into())));
    while woken.0.swap(false, SeqCst) {
        assert!(call.as_mut().poll(&mut Context::from_waker(&woken.clone().into())).is_pending());
    }
    call
}

/// Runs one large test at a time. Two at once could have more requests waiting than a process has room for.
pub fn alone<T>(work: impl FnOnce() -> T) -> T {
    static TURN: Mutex<()> = Mutex::new(());
    let _turn = TURN.lock().unwrap_or_else(PoisonError::into_inner);
    work()
}

/// Waits without blocking. It stands in for an async runtime's timer, to avoid a dependency.
async fn sleep(delay: Duration) {
    let deadline = Instant::now() + delay;
    poll_fn(|context| {
        let remaining = deadline.saturating_duration_since(Instant::now());
        if remaining.is_zero() {
            return Poll::Ready(());
        }
        let waker = context.waker().clone();
        thread::spawn(move || {
            thread::sleep(remaining);
            waker.wake();
        });
        Poll::Pending
    })
    .await
}
