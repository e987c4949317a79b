//! A simulated quote feed for the demo. A real `Feed` would connect to each host.

use nbbo::{stet::BoxError, Feed, FeedLatest, Level, Quote, Venue};
use std::collections::BTreeMap;
use std::future::poll_fn;
use std::task::Poll;
use std::thread;
use std::time::{Duration, Instant, SystemTime, UNIX_EPOCH};

/// Gives each venue's prepared answer after that venue's delay.
#[derive(Default)]
pub struct SimulatedFeed {
    venues: Vec<Venue>,
    answers: BTreeMap<String, (Duration, FeedLatest)>,
}

impl SimulatedFeed {
    pub fn with(self, name: &str, answer: FeedLatest) -> Self {
        self.with_delayed(name, Duration::ZERO, answer)
    }

    pub fn with_delayed(mut self, name: &str, delay: Duration, answer: FeedLatest) -> Self {
        self.venues.push(venue(name));
        self.answers.insert(name.into(), (delay, answer));
        self
    }

    pub fn venues(&self) -> &[Venue] {
        &self.venues
    }
}

impl Feed for SimulatedFeed {
    async fn latest(&self, venue: String, _host: String, _symbol: String) -> Result<FeedLatest, BoxError> {
        let (delay, answer) = self.answers.get(&venue).ok_or("unknown venue")?;
        sleep(*delay).await;
        Ok(answer.clone())
    }
}

pub fn venue(name: &str) -> Venue {
    Venue { name: name.into(), host: format!("{}.example", name.to_lowercase()), backup: None }
}

/// Makes a two-sided quote that's already `age` old. Each side is a price and a size.
pub fn quote(bid: (i64, i64), offer: (i64, i64), age: Duration) -> FeedLatest {
    let level = |(price, size)| Some(Level { price, size });
    let since_epoch = (SystemTime::now() - age).duration_since(UNIX_EPOCH).expect("it's after 1970");
    let unix_micros = since_epoch.as_micros().try_into().expect("the time fits in 64 bits");
    FeedLatest::Quote(Quote { bid: level(bid), offer: level(offer), unix_micros })
}

/// Waits without blocking. It stands in for an async runtime's timer, to avoid a dependency.
pub async fn sleep(delay: Duration) {
    let deadline = Instant::now() + delay;
    poll_fn(|context| {
        let remaining = deadline.saturating_duration_since(Instant::now());
        if remaining.is_zero() {
            return Poll::Ready(());
        }
        let waker = context.waker().clone();
        thread::spawn(move || {
            thread::sleep(remaining);
            waker.wake();
        });
        Poll::Pending
    })
    .await
}

/// Has `cargo test` run README.md's examples.
#[cfg(doctest)]
#[doc = include_str!("../../../README.md")]
struct Readme;
