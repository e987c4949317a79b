//! Builds the best bid and offer from the quotes of several venues, and values portfolios by them.
//!
//! This is a thin layer over `stet_nbbo`, the crate that Stet generates. It keeps an error or a panic in one
//! feed or executor from harming the rest, and adds [`OnThreads`] for feeds that block.

#![forbid(unsafe_code)]

mod on_threads;
mod panics;

use panics::{with_contained_waker, ContainedFeed};
use stet_nbbo::stet::{Error, Micros};

pub use on_threads::OnThreads;
pub use stet_nbbo::{mirror, stet, MAX_POSITION, MAX_PRICE, MAX_REQUESTS};
pub use stet_nbbo::{BadPortfolio, Exit, Fill, Position, Valuation, ValuedHolding};
pub use stet_nbbo::{BadRequest, Best, Exclusion, FailingBackup, Fallback, Market, Nbbo, Reason};
pub use stet_nbbo::{Feed, FeedLatest, Level, Quote, Venue};

/// Asks every venue for its quote at once, and returns the best bid and offer among the fresh ones.
///
/// `max_age` is the staleness limit, and `timeout` is how long each feed has to answer. Ages are
/// measured when the waiting is over, so keep the timeout well below the limit.
///
/// A venue's backup is asked at the same time, and is used if its main host's answer doesn't count. If
/// the backup's own answer wouldn't count, it's listed in [`Nbbo::failing_backups`], needed or not.
///
/// If `feed` returns an error or panics, just that host is passed over, as [`Reason::Unavailable`]. If it
/// may block its thread, wrap it in [`OnThreads`].
pub async fn best_bid_offer(
    symbol: &str,
    venues: &[Venue],
    max_age: Micros,
    timeout: Micros,
    feed: &impl Feed,
) -> Result<Nbbo, Error<BadRequest>> {
    let feed = ContainedFeed(feed);
    with_contained_waker(stet_nbbo::best_bid_offer(symbol, venues, max_age, timeout, &feed)).await
}

/// Nets the positions, asks every venue about every holding at once, and returns each holding's view, mark
/// and exit, with the portfolio's sums.
///
/// The other arguments are as for [`best_bid_offer`], and a venue that fails for one symbol is left out of
/// that symbol alone. Every age is measured at one time, when all the waiting is over.
pub async fn value_portfolio(
    positions: &[Position],
    venues: &[Venue],
    max_age: Micros,
    timeout: Micros,
    feed: &impl Feed,
) -> Result<Valuation, Error<BadPortfolio>> {
    let feed = ContainedFeed(feed);
    with_contained_waker(stet_nbbo::value_portfolio(positions, venues, max_age, timeout, &feed)).await
}
