//! Catches panics in a caller's code, so that each costs as little as it can.
//!
//! The generated crate ends the whole call if a feed returns an error or panics, before any Stet code can see
//! it. And a panic in a caller's waker would end a thread that other calls need.

use std::future::{poll_fn, Future};
use std::mem;
use std::ops::{Deref, DerefMut};
use std::panic::{catch_unwind, AssertUnwindSafe};
use std::pin::pin;
use std::sync::Arc;
use std::task::{Context, Poll, Wake, Waker};
use stet_nbbo::stet::BoxError;
use stet_nbbo::{Feed, FeedLatest};

/// A feed that never returns an error or panics.
pub struct ContainedFeed<'a, F>(pub &'a F);

impl<F: Feed> Feed for ContainedFeed<'_, F> {
    async fn latest(&self, venue: String, host: String, symbol: String) -> Result<FeedLatest, BoxError> {
        // The call is inside the block, since a feed can also panic before it returns its future.
        let mut request = SafeToDrop::new(Box::pin(async {
            let answer = self.0.latest(venue, host, symbol).await;
            answer.unwrap_or_else(|error| FeedLatest::Unavailable(error.to_string()))
        }));
        let answer = poll_fn(|context| {
            unless_it_panics(|| request.as_mut().poll(context))
                .unwrap_or_else(|| Poll::Ready(FeedLatest::Unavailable("its feed panicked".into())))
        });
        Ok(answer.await)
    }
}

/// Awaits a future that's woken from a shared thread, such as the one that ends every call's timeouts.
pub async fn with_contained_waker<T>(future: impl Future<Output = T>) -> T {
    let mut future = pin!(future);
    poll_fn(|context| {
        let waker = Waker::from(Arc::new(ContainedWaker(SafeToDrop::new(context.waker().clone()))));
        future.as_mut().poll(&mut Context::from_waker(&waker))
    })
    .await
}

/// A caller's waker, which never panics as it's woken or dropped.
struct ContainedWaker(SafeToDrop<Waker>);

impl Wake for ContainedWaker {
    fn wake(self: Arc<Self>) {
        unless_it_panics(|| self.0.wake_by_ref());
    }
}

/// A value that never panics as it's dropped. It's only empty during the drop.
struct SafeToDrop<T>(Option<T>);

impl<T> SafeToDrop<T> {
    fn new(value: T) -> Self {
        Self(Some(value))
    }
}

impl<T> Deref for SafeToDrop<T> {
    type Target = T;

    fn deref(&self) -> &T {
        self.0.as_ref().expect("it hasn't been dropped")
    }
}

impl<T> DerefMut for SafeToDrop<T> {
    fn deref_mut(&mut self) -> &mut T {
        self.0.as_mut().expect("it hasn't been dropped")
    }
}

impl<T> Drop for SafeToDrop<T> {
    fn drop(&mut self) {
        unless_it_panics(|| drop(self.0.take()));
    }
}

fn unless_it_panics<T>(code: impl FnOnce() -> T) -> Option<T> {
    // What a panic carries is the caller's too, and dropping it may start another.
    let discard = |payload| catch_unwind(AssertUnwindSafe(|| drop(payload))).map_err(mem::forget);
    catch_unwind(AssertUnwindSafe(code)).map_err(discard).ok()
}
