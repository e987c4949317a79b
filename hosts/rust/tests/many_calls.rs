//! Tests the figures that README.md gives for calls that are made at once.

use desk::{alone, venue, venue_with_backup, SteadyFeed};
use nbbo::stet::Micros;
use nbbo::*;
use std::future::Future;
use std::sync::{mpsc, Arc};
use std::task::{Context, Poll, Wake};
use std::time::Duration;

const MAX_AGE: Micros = Micros::from_secs(30);

/// README.md's limit.
const ROOM: usize = 30_000;

/// A call with so many venues, which all have backups or all don't.
#[derive(Clone, Copy, Debug)]
struct Call {
    venues: usize,
    has_backups: bool,
}

impl Call {
    fn at(venues: usize) -> Self {
        Self { venues, has_backups: false }
    }

    fn with_backups(self) -> Self {
        Self { has_backups: true, ..self }
    }

    fn requests(self) -> usize {
        self.venues * if self.has_backups { 2 } else { 1 }
    }

    /// What README.md says that it counts toward the limit.
    fn room(self) -> usize {
        self.requests()
    }

    /// Returns how many of its requests were lost, or nothing if it ended with an error.
    async fn make(self, timeout: Micros, feed: &impl Feed) -> Option<usize> {
        let named = if self.has_backups { venue_with_backup } else { venue };
        let venues: Vec<_> = (0..self.venues).map(|number| named(&format!("V{number}"))).collect();
        let view = best_bid_offer("ACME", &venues, MAX_AGE, timeout, feed).await.ok()?;
        Some(view.excluded.len() + view.on_backup.len() + view.failing_backups.len())
    }
}

/// Runs the futures at once on this thread, polling each when it's woken, as an executor would.
fn run_all<T>(futures: impl Iterator<Item = impl Future<Output = T>>) -> Vec<T> {
    struct Requeue(usize, mpsc::Sender<usize>);
    impl Wake for Requeue {
        fn wake(self: Arc<Self>) {
            _ = self.1.send(self.0);
        }
    }

    let mut futures: Vec<_> = futures.map(|future| Some(Box::pin(future))).collect();
    let ((sender, woken), mut results) = (mpsc::channel(), Vec::new());
    (0..futures.len()).for_each(|at| sender.send(at).unwrap());
    while results.len() < futures.len() {
        let at = woken.recv().unwrap();
        let Some(future) = &mut futures[at] else { continue };
        let waker = Arc::new(Requeue(at, sender.clone())).into();
        if let Poll::Ready(result) = future.as_mut().poll(&mut Context::from_waker(&waker)) {
            futures[at] = None;
            results.push(result);
        }
    }
    results
}

#[test]
fn as_many_calls_as_the_limit_allows_end_without_an_error() {
    let feed = SteadyFeed::new(Duration::from_secs(1));
    let errors = [Call::at(1), Call::at(2), Call::at(1).with_backups(), Call::at(16)].map(|call| {
        let calls = (0..ROOM / call.room()).map(|_| call.make(Micros::from_secs(4), &feed));
        alone(|| run_all(calls)).iter().filter(|lost| lost.is_none()).count()
    });
    assert_eq!(errors, [0; 4]);
}
