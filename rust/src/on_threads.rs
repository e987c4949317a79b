//! Keeps a feed that blocks from holding up the call and the other venues.

use crate::{Contained, Feed, FeedLatest};
use std::collections::HashMap;
use std::future::{poll_fn, Future};
use std::pin::pin;
use std::sync::{Arc, Mutex};
use std::task::{Context, Poll, Waker};
use std::thread;
use stet_nbbo::stet::{block_on, BoxError};

/// Runs each request of a feed on a thread of its own, so that it may block.
///
/// Those threads are outside your executor, so the feed can't rely on an async runtime's context.
pub struct OnThreads<F> {
    feed: Arc<F>,
    max_threads_per_venue: usize,
    /// Each thread holds a clone of its venue's `Arc`, whose count is therefore one more than theirs.
    permits: Mutex<HashMap<String, Arc<()>>>,
}

impl<F> OnThreads<F> {
    /// A blocked thread can't be stopped, so a venue that hangs would keep another on every call. A venue
    /// that already has `max_threads_per_venue` is left out as unavailable instead. Allow at least one for
    /// each call that you make at once, and keep the same `OnThreads` from call to call.
    pub fn new(feed: F, max_threads_per_venue: usize) -> Self {
        Self { feed: Arc::new(feed), max_threads_per_venue, permits: Mutex::default() }
    }

    fn permit(&self, venue: &str) -> Option<Arc<()>> {
        let mut permits = self.permits.lock().unwrap();
        let permit = permits.entry(venue.into()).or_default();
        (Arc::strong_count(permit) <= self.max_threads_per_venue).then(|| permit.clone())
    }
}

impl<F: Feed + Send + Sync + 'static> Feed for OnThreads<F> {
    async fn latest(&self, venue: String, host: String, symbol: String) -> Result<FeedLatest, BoxError> {
        let permit = self.permit(&venue).ok_or("too many of its requests are still running")?;
        let (answer, abandoned) = (Arc::new(Slot::new()), FillOnDrop(Arc::new(Slot::new())));

        let (feed, reply, stop) = (self.feed.clone(), answer.clone(), abandoned.0.clone());
        thread::Builder::new().spawn(move || {
            let outcome = run_until(&stop, Contained(&*feed).latest(venue, host, symbol));
            // This comes first, so that the caller's next call finds the permit free.
            drop(permit);
            if let Some(outcome) = outcome {
                reply.fill(outcome);
            }
        })?;

        poll_fn(|context| answer.poll(context)).await
    }
}

/// Runs a request on this thread, and drops it if `stop` is filled while it's waiting.
fn run_until<T>(stop: &Slot<()>, request: impl Future<Output = T>) -> Option<T> {
    let mut request = pin!(request);
    block_on(poll_fn(|context| match stop.poll(context) {
        Poll::Ready(()) => Poll::Ready(None),
        Poll::Pending => request.as_mut().poll(context).map(Some),
    }))
}

/// Passes one value to a future on another thread.
struct Slot<T>(Mutex<(Option<T>, Option<Waker>)>);

impl<T> Slot<T> {
    fn new() -> Self {
        Self(Mutex::new((None, None)))
    }

    fn fill(&self, value: T) {
        let (_, waker) = std::mem::replace(&mut *self.0.lock().unwrap(), (Some(value), None));
        if let Some(waker) = waker {
            waker.wake();
        }
    }

    fn poll(&self, context: &Context) -> Poll<T> {
        let (value, waker) = &mut *self.0.lock().unwrap();
        *waker = Some(context.waker().clone());
        value.take().map_or(Poll::Pending, Poll::Ready)
    }
}

struct FillOnDrop(Arc<Slot<()>>);

impl Drop for FillOnDrop {
    fn drop(&mut self) {
        self.0.fill(());
    }
}
