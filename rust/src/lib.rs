//! Builds the best bid and offer from the quotes of several venues, and values portfolios by them.
//!
//! This is a thin layer over `stet_nbbo`, the crate that Stet generates. That crate ends the whole call
//! if a feed returns an error or panics, before any Stet code can see it, so those are caught here.
//! So is a panic in a caller's waker, which would end a thread that other calls need.

#![forbid(unsafe_code)]

mod on_threads;

use std::future::{poll_fn, Future};
use std::mem;
use std::panic::{catch_unwind, AssertUnwindSafe};
use std::pin::{pin, Pin};
use std::sync::Arc;
use std::task::{Context, Poll, Wake, Waker};
use stet_nbbo::stet::{BoxError, Error, Micros};

pub use on_threads::OnThreads;
pub use stet_nbbo::{mirror, stet, MAX_POSITION, MAX_PRICE, MAX_REQUESTS};
pub use stet_nbbo::{BadPortfolio, Exit, Fill, Position, Valuation, ValuedHolding};
pub use stet_nbbo::{BadRequest, Best, Exclusion, FailingBackup, Fallback, Market, Nbbo, Reason};
pub use stet_nbbo::{Feed, FeedLatest, Level, Quote, Venue};

/// Asks every venue for its quote at once, and returns the best bid and offer among the fresh ones.
///
/// `max_age` is the staleness limit, and `timeout` is how long each feed has to answer. Ages are
/// measured when the waiting is over, so keep the timeout well below the limit.
///
/// A venue's backup is asked at the same time, and is used if its main host's answer doesn't count. If
/// the backup's own answer wouldn't count, it's listed in [`Nbbo::failing_backups`], needed or not.
///
/// If `feed` returns an error or panics, just that host is passed over, as [`Reason::Unavailable`]. If it
/// may block its thread, wrap it in [`OnThreads`].
pub async fn best_bid_offer(
    symbol: &str,
    venues: &[Venue],
    max_age: Micros,
    timeout: Micros,
    feed: &impl Feed,
) -> Result<Nbbo, Error<BadRequest>> {
    with_contained_waker(stet_nbbo::best_bid_offer(symbol, venues, max_age, timeout, &Contained(feed))).await
}

/// Nets the positions, asks every venue about every holding at once, and returns each holding's view, mark
/// and exit, with the portfolio's sums.
///
/// The other arguments are as for [`best_bid_offer`], and a venue that fails for one symbol is left out of
/// that symbol alone. Every age is measured at one time, when all the waiting is over.
pub async fn value_portfolio(
    positions: &[Position],
    venues: &[Venue],
    max_age: Micros,
    timeout: Micros,
    feed: &impl Feed,
) -> Result<Valuation, Error<BadPortfolio>> {
    let feed = Contained(feed);
    with_contained_waker(stet_nbbo::value_portfolio(positions, venues, max_age, timeout, &feed)).await
}

/// A feed that never returns an error or panics.
struct Contained<'a, F>(&'a F);

impl<F: Feed> Feed for Contained<'_, F> {
    async fn latest(&self, venue: String, host: String, symbol: String) -> Result<FeedLatest, BoxError> {
        // The call is inside the block, since a feed can also panic before it returns its future.
        let mut request = Request(Some(Box::pin(async {
            let answer = self.0.latest(venue, host, symbol).await;
            answer.unwrap_or_else(|error| FeedLatest::Unavailable(error.to_string()))
        })));
        Ok(poll_fn(|context| request.poll(context)).await)
    }
}

/// A feed's request, which never panics as it's polled or dropped. It's only empty during the drop.
struct Request<F>(Option<Pin<Box<F>>>);

impl<F: Future<Output = FeedLatest>> Request<F> {
    fn poll(&mut self, context: &mut Context) -> Poll<FeedLatest> {
        let request = self.0.as_mut().expect("it hasn't been dropped");
        unless_it_panics(|| request.as_mut().poll(context))
            .unwrap_or_else(|| Poll::Ready(FeedLatest::Unavailable("its feed panicked".into())))
    }
}

impl<F> Drop for Request<F> {
    fn drop(&mut self) {
        unless_it_panics(|| drop(self.0.take()));
    }
}

/// Awaits a future that's woken from a shared thread, such as the one that ends every call's timeouts.
async fn with_contained_waker<T>(future: impl Future<Output = T>) -> T {
    let mut future = pin!(future);
    poll_fn(|context| {
        let waker = Waker::from(Arc::new(ContainedWaker(Some(context.waker().clone()))));
        future.as_mut().poll(&mut Context::from_waker(&waker))
    })
    .await
}

/// A caller's waker, which never panics as it's woken or dropped. It's only empty during the drop.
struct ContainedWaker(Option<Waker>);

impl Wake for ContainedWaker {
    fn wake(self: Arc<Self>) {
        unless_it_panics(|| self.0.as_ref().map(Waker::wake_by_ref));
    }
}

impl Drop for ContainedWaker {
    fn drop(&mut self) {
        unless_it_panics(|| drop(self.0.take()));
    }
}

fn unless_it_panics<T>(code: impl FnOnce() -> T) -> Option<T> {
    // What a panic carries is the caller's too, and dropping it may start another.
    let discard = |payload| catch_unwind(AssertUnwindSafe(|| drop(payload))).map_err(mem::forget);
    catch_unwind(AssertUnwindSafe(code)).map_err(discard).ok()
}
