//! Tests that a feed's panic costs only its venue.

mod support;

use desk::{quote, venue};
use nbbo::stet::{block_on, BoxError, Micros};
use nbbo::*;
use std::error::Error;
use std::fmt;
use std::future::{pending, Future};
use std::panic::{catch_unwind, panic_any, AssertUnwindSafe};
use std::pin::Pin;
use std::sync::Mutex;
use std::task::{Context, Poll};
use std::time::Duration;
use support::*;

const MAX_AGE: Micros = Micros::from_secs(600);
const TIMEOUT: Micros = Micros::from_millis(500);

/// Counts the requests that are under way. GARBLED panics while it holds the lock, which poisons it, so
/// SILENT panics in turn when its request is dropped.
#[derive(Default)]
struct PoisonsItsLock(Mutex<usize>);

struct UnderWay<'a>(&'a Mutex<usize>);

impl Drop for UnderWay<'_> {
    fn drop(&mut self) {
        *self.0.lock().unwrap() -= 1;
    }
}

impl Feed for PoisonsItsLock {
    async fn latest(&self, venue: String, _: String, _: String) -> Result<FeedLatest, BoxError> {
        match venue.as_str() {
            "SILENT" => {
                *self.0.lock().unwrap() += 1;
                let _request = UnderWay(&self.0);
                pending().await
            }
            "GARBLED" => {
                let _count = self.0.lock();
                panic!("can't parse the quote")
            }
            _ => Ok(quote((100, 1), (110, 2), Duration::ZERO)),
        }
    }
}

#[test]
fn a_request_that_panics_as_it_is_dropped_costs_only_its_venue() {
    let venues = ["SILENT", "GARBLED", "IEX"].map(venue);
    let view =
        block_on(best_bid_offer("ACME", &venues, MAX_AGE, TIMEOUT, &PoisonsItsLock::default())).unwrap();
    assert_eq!(view.bid.unwrap().venues, ["IEX"]);
    assert_eq!(
        view.excluded,
        [
            Exclusion { venue: "SILENT".into(), reason: Reason::TimedOut },
            Exclusion { venue: "GARBLED".into(), reason: Reason::Unavailable("its feed panicked".into()) },
        ]
    );
}

/// Each point at which the library runs a feed's code.
#[derive(Clone, Copy, Debug, PartialEq)]
enum Point {
    Asking,
    FirstPoll,
    LaterPoll,
    DroppingAnswered,
    DroppingUnanswered,
    ShowingError,
    DroppingError,
    DroppingPanic,
}

const POINTS: [Point; 8] = [
    Point::Asking,
    Point::FirstPoll,
    Point::LaterPoll,
    Point::DroppingAnswered,
    Point::DroppingUnanswered,
    Point::ShowingError,
    Point::DroppingError,
    Point::DroppingPanic,
];

/// Panics at this point for the venue BAD, and answers on the second poll for any other.
struct PanicsAt(Point);

impl Feed for PanicsAt {
    fn latest(
        &self,
        venue: String,
        _: String,
        _: String,
    ) -> impl Future<Output = Result<FeedLatest, BoxError>> {
        let panics_at = (venue == "BAD").then_some(self.0);
        assert_ne!(panics_at, Some(Point::Asking));
        Request { panics_at, was_polled: false }
    }
}

struct Request {
    panics_at: Option<Point>,
    was_polled: bool,
}

impl Future for Request {
    type Output = Result<FeedLatest, BoxError>;

    fn poll(mut self: Pin<&mut Self>, context: &mut Context) -> Poll<Self::Output> {
        if !self.was_polled {
            assert_ne!(self.panics_at, Some(Point::FirstPoll));
            self.was_polled = true;
            context.waker().wake_by_ref();
            return Poll::Pending;
        }
        match self.panics_at {
            Some(Point::LaterPoll) => panic!("can't parse the quote"),
            Some(Point::DroppingUnanswered) => Poll::Pending,
            Some(point @ (Point::ShowingError | Point::DroppingError)) => {
                Poll::Ready(Err(Fault(point).into()))
            }
            Some(point @ Point::DroppingPanic) => panic_any(Fault(point)),
            _ => Poll::Ready(Ok(quote((100, 1), (110, 2), Duration::ZERO))),
        }
    }
}

impl Drop for Request {
    fn drop(&mut self) {
        assert!(!matches!(self.panics_at, Some(Point::DroppingAnswered | Point::DroppingUnanswered)));
    }
}

/// An error, or what a panic carries.
#[derive(Debug)]
struct Fault(Point);

impl Error for Fault {}

impl fmt::Display for Fault {
    fn fmt(&self, formatter: &mut fmt::Formatter) -> fmt::Result {
        assert_ne!(self.0, Point::ShowingError);
        formatter.write_str("connection refused")
    }
}

impl Drop for Fault {
    fn drop(&mut self) {
        assert!(!matches!(self.0, Point::DroppingError | Point::DroppingPanic));
    }
}

/// The points at which `check` fails, so that one run reports them all.
fn points_that_fail(check: impl Fn(Point)) -> Vec<Point> {
    POINTS.into_iter().filter(|&point| catch_unwind(AssertUnwindSafe(|| check(point))).is_err()).collect()
}

/// Asks the same feed twice, so that the second call sees any damage from the first.
fn check_that_only_bad_is_lost(point: Point, feed: &impl Feed) {
    let reason = match point {
        Point::DroppingUnanswered => Reason::TimedOut,
        _ => Reason::Unavailable("its feed panicked".into()),
    };
    for order in [["BAD", "IEX"], ["IEX", "BAD"]] {
        let view = block_on(best_bid_offer("ACME", &order.map(venue), MAX_AGE, TIMEOUT, feed)).unwrap();
        assert_eq!(view.bid, best(100, 1, &["IEX"]));
        assert_eq!(view.excluded, [Exclusion { venue: "BAD".into(), reason: reason.clone() }]);
    }
}

#[test]
fn a_panic_at_any_point_costs_only_its_venue() {
    assert_eq!(points_that_fail(|point| check_that_only_bad_is_lost(point, &PanicsAt(point))), []);
}

#[test]
fn a_panic_at_any_point_on_a_thread_costs_only_its_venue() {
    let check = |point| check_that_only_bad_is_lost(point, &OnThreads::new(PanicsAt(point), 1));
    assert_eq!(points_that_fail(check), []);
}

#[test]
fn a_panic_at_any_point_does_not_reach_a_caller_who_drops_the_call() {
    let check = |point| {
        let (venues, feed) = (["BAD", "IEX"].map(venue), PanicsAt(point));
        assert!(drop_after_one_poll(best_bid_offer("ACME", &venues, MAX_AGE, TIMEOUT, &feed)).is_pending());
    };
    assert_eq!(points_that_fail(check), []);
}
