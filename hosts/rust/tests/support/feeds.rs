//! The fake feeds that the tests share.

use desk::quote;
use nbbo::{stet::BoxError, Feed, FeedLatest};
use std::future::poll_fn;
use std::sync::mpsc;
use std::task::{Poll, Waker};
use std::thread;
use std::time::{Duration, Instant};

/// Bids 100 for 10 shares at every host, after the same delay. One thread wakes all of its requests, as an
/// async runtime's timer does.
pub struct SteadyFeed {
    delay: Duration,
    timer: mpsc::Sender<(Instant, Waker)>,
}

impl SteadyFeed {
    pub fn new(delay: Duration) -> Self {
        let (timer, alarms) = mpsc::channel::<(Instant, Waker)>();
        thread::spawn(move || {
            for (deadline, waker) in alarms {
                thread::sleep(deadline.saturating_duration_since(Instant::now()));
                waker.wake();
            }
        });
        Self { delay, timer }
    }
}

impl Feed for SteadyFeed {
    async fn latest(&self, _: String, _: String, _: String) -> Result<FeedLatest, BoxError> {
        let deadline = Instant::now() + self.delay;
        poll_fn(|context| {
            if Instant::now() >= deadline {
                return Poll::Ready(Ok(quote((100, 10), (101, 10), Duration::ZERO)));
            }
            self.timer.send((deadline, context.waker().clone()))?;
            Poll::Pending
        })
        .await
    }
}
