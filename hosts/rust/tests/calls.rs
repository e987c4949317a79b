//! Calls the built library as a risk tool would. These use the real clock, so the margins are wide.

mod support;

use desk::{quote, venue, SimulatedFeed};
use nbbo::stet::{block_on, BoxError, Error, ErrorKind, Micros};
use nbbo::*;
use std::future::Future;
use std::thread;
use std::time::{Duration, Instant};
use support::*;

const FRESH: Duration = Duration::ZERO;
const HOUR: Duration = Duration::from_secs(3600);
const MAX_AGE: Micros = Micros::from_secs(600);
const TIMEOUT: Micros = Micros::from_secs(60);

fn view_of(feed: &SimulatedFeed) -> Nbbo {
    block_on(best_bid_offer("ACME", feed.venues(), MAX_AGE, TIMEOUT, feed)).unwrap()
}

/// Checks that a venue with this answer doesn't affect a healthy one, and returns why it's left out.
fn reason_for(answer: FeedLatest) -> Reason {
    let view =
        view_of(&SimulatedFeed::default().with("BAD", answer).with("IEX", quote((100, 1), (110, 2), FRESH)));
    assert_eq!((view.bid, view.offer), (best(100, 1, &["IEX"]), best(110, 2, &["IEX"])));
    let [Exclusion { venue, reason }] = &view.excluded[..] else { panic!("{:?}", view.excluded) };
    assert_eq!(venue, "BAD");
    reason.clone()
}

#[test]
fn markets_are_marked_normal_locked_or_crossed() {
    for (bid, market) in [(100, Market::Normal), (101, Market::Locked), (102, Market::Crossed)] {
        let feed = SimulatedFeed::default()
            .with("ARCA", quote((bid, 10), (105, 20), FRESH))
            .with("IEX", quote((99, 30), (101, 40), FRESH));
        let view = view_of(&feed);
        assert_eq!((view.bid, view.offer), (best(bid, 10, &["ARCA"]), best(101, 40, &["IEX"])));
        assert_eq!(view.market, market);
    }
}

#[test]
fn a_stale_quote_is_left_out_with_its_age() {
    let Reason::Stale(age) = reason_for(quote((105, 1), (106, 1), HOUR)) else { panic!("not stale") };
    assert_eq!(Duration::try_from(age).unwrap().as_secs() / 60, 60);
}

#[test]
fn a_bad_price_or_size_costs_only_its_venue() {
    for level in
        [(105, 0), (105, -1), (0, 1), (-5, 1), (MAX_PRICE + 1, 1), (i64::MAX, 1), (i64::MIN, i64::MIN)]
    {
        assert_eq!(reason_for(quote(level, (106, 1), FRESH)), Reason::InvalidQuote);
        assert_eq!(reason_for(quote((104, 1), level, FRESH)), Reason::InvalidQuote);
    }
}

#[test]
fn a_bad_time_costs_only_its_venue() {
    let bid = Some(Level { price: 105, size: 1 });
    let dated = |unix_micros| FeedLatest::Quote(Quote { bid, offer: None, unix_micros });
    assert_eq!(reason_for(dated(i64::MAX)), Reason::InvalidQuote);
    assert_eq!(reason_for(dated(i64::MIN)), Reason::InvalidQuote);
    assert!(matches!(reason_for(dated(1 << 59)), Reason::FutureDated(_)));
    assert!(matches!(reason_for(dated(-(1 << 59))), Reason::Stale(_)));
}

#[test]
fn a_feed_can_report_its_own_trouble() {
    assert_eq!(reason_for(FeedLatest::Unavailable("halted".into())), Reason::Unavailable("halted".into()));
    assert_eq!(reason_for(FeedLatest::TimedOut), Reason::TimedOut);
    assert_eq!(reason_for(FeedLatest::Canceled), Reason::TimedOut);
    assert_eq!(reason_for(FeedLatest::Malformed), Reason::InvalidQuote);
}

#[test]
fn a_venue_that_is_listed_twice_is_refused() {
    let venues = [venue("IEX"), venue("IEX")];
    let result = block_on(best_bid_offer("ACME", &venues, MAX_AGE, TIMEOUT, &SimulatedFeed::default()));
    let Err(Error::Failed(refusal)) = result else { panic!("{result:?}") };
    assert_eq!(refusal, BadRequest::DuplicateVenue("IEX".into()));
    assert_eq!(refusal.to_string(), "the venue IEX is listed more than once");
}

/// After 10 ms, DOWN returns an error and GARBLED panics. IEX's request is still under way by then.
fn broken_beside_iex() -> FakeFeed {
    FakeFeed::new(|request| match request.venue.as_str() {
        "DOWN" => Reply::Errs("connection refused").after(Duration::from_millis(10)),
        "GARBLED" => Reply::Panics.after(Duration::from_millis(10)),
        _ => Reply::quote((100, 1), (110, 2)).after(Duration::from_millis(50)),
    })
}

/// Panics for EAGER before it has even returned a future, and asks the other feed about any other venue.
struct PanicsEarly(FakeFeed);

impl Feed for PanicsEarly {
    fn latest(
        &self,
        venue: String,
        host: String,
        symbol: String,
    ) -> impl Future<Output = Result<FeedLatest, BoxError>> {
        assert_ne!(venue, "EAGER");
        self.0.latest(venue, host, symbol)
    }
}

#[test]
fn an_error_or_a_panic_in_the_feed_costs_only_its_venue() {
    for (broken, why) in
        [("DOWN", "connection refused"), ("GARBLED", "its feed panicked"), ("EAGER", "its feed panicked")]
    {
        for order in [[broken, "IEX"], ["IEX", broken]] {
            let feed = PanicsEarly(broken_beside_iex());
            let view = block_on(best_bid_offer("ACME", &order.map(venue), MAX_AGE, TIMEOUT, &feed)).unwrap();
            assert_eq!((view.bid, view.offer), (best(100, 1, &["IEX"]), best(110, 2, &["IEX"])));
            let reason = Reason::Unavailable(why.into());
            assert_eq!(view.excluded, [Exclusion { venue: broken.into(), reason }]);
        }
    }
}

/// This is why callers use the crate in rust/, and not the generated one.
#[test]
fn an_error_from_the_feed_ends_a_call_of_the_generated_crate() {
    let (venues, feed) = (["DOWN", "IEX"].map(venue), broken_beside_iex());
    let result = block_on(stet_nbbo::best_bid_offer("ACME", &venues, MAX_AGE, TIMEOUT, &feed));
    let Err(Error::Call(error)) = result else { panic!("{result:?}") };
    assert_eq!(error.cause.unwrap().to_string(), "connection refused");
}

#[test]
fn an_answer_that_is_late_because_the_feed_blocked_is_left_out() {
    let (feed, timeout) = (FakeFeed::blocking_for(Duration::from_millis(600)), Micros::from_millis(300));
    let view = block_on(best_bid_offer("ACME", &[venue("IEX")], MAX_AGE, timeout, &feed)).unwrap();
    assert_eq!(view.excluded, [Exclusion { venue: "IEX".into(), reason: Reason::TimedOut }]);
}

#[test]
fn a_slow_answer_counts_if_it_is_within_the_timeout() {
    let answer = quote((100, 1), (101, 1), FRESH);
    let view = view_of(&SimulatedFeed::default().with_delayed("IEX", Duration::from_millis(1500), answer));
    assert_eq!((view.bid, view.excluded), (best(100, 1, &["IEX"]), vec![]));
}

/// A and C answer after `delay`, and B has the best bid but blocks.
fn blocking_on_b(blocks: Duration, delay: Duration) -> FakeFeed {
    FakeFeed::new(move |request| match request.venue.as_str() {
        "A" => Reply::quote((100, 1), (110, 1)).after(delay),
        "C" => Reply::quote((100, 2), (110, 1)).after(delay),
        _ => {
            thread::sleep(blocks);
            Reply::quote((105, 1), (110, 1))
        }
    })
}

#[test]
fn a_feed_that_blocks_does_not_keep_later_venues_from_being_asked() {
    let (at_once, soon) = (Duration::ZERO, Duration::from_millis(10));
    for (order, delay) in [
        (["B", "A", "C"], at_once),
        (["A", "B", "C"], at_once),
        (["A", "C", "B"], at_once),
        (["B", "A", "C"], soon),
    ] {
        let (feed, timeout) = (blocking_on_b(Duration::from_millis(750), delay), Micros::from_millis(500));
        let view = block_on(best_bid_offer("ACME", &order.map(venue), MAX_AGE, timeout, &feed)).unwrap();
        assert_eq!(view.bid, best(100, 3, &["A", "C"]), "{order:?}");
        assert_eq!(view.excluded, [Exclusion { venue: "B".into(), reason: Reason::TimedOut }]);
    }
}

fn numbered_venues(count: usize) -> Vec<Venue> {
    (0..count).map(|number| venue(&format!("V{number}"))).collect()
}

#[test]
fn silent_venues_share_one_timeout_and_their_requests_are_dropped() {
    let (feed, venues, started) = (FakeFeed::silent(), numbered_venues(50), Instant::now());
    let view = block_on(best_bid_offer("ACME", &venues, MAX_AGE, Micros::from_secs(1), &feed)).unwrap();

    assert!((0.9..10.0).contains(&started.elapsed().as_secs_f64()));
    assert_eq!((feed.asked(), feed.ended()), (50, 50));
    assert_eq!((view.market, view.excluded.len()), (Market::Empty, 50));
    assert!(view.excluded.iter().all(|exclusion| exclusion.reason == Reason::TimedOut));
}

#[test]
fn dropping_the_call_drops_its_requests() {
    let (feed, venues) = (FakeFeed::silent(), numbered_venues(3));
    let call = start(best_bid_offer("ACME", &venues, MAX_AGE, TIMEOUT, &feed));
    assert_eq!((feed.asked(), feed.ended()), (3, 0));
    drop(call);
    assert_eq!(feed.ended(), 3);
}

#[test]
fn several_threads_can_share_a_feed() {
    let feed = (0..8).fold(SimulatedFeed::default(), |feed, number| {
        let answer = quote((100 + number, 1), (200, 1), FRESH);
        feed.with_delayed(&format!("V{number}"), Duration::from_millis(20), answer)
    });

    thread::scope(|scope| {
        for last in 0..8 {
            // The call is made here and awaited there, as an executor with several threads may do.
            let call = best_bid_offer("ACME", &feed.venues()[..=last], MAX_AGE, TIMEOUT, &feed);
            scope.spawn(move || {
                let view = block_on(call).unwrap();
                assert_eq!(view.bid, best(100 + last as i64, 1, &[&format!("V{last}")]));
                assert_eq!(view.offer.unwrap().size, last as i128 + 1);
            });
        }
    });
}

#[test]
fn ten_thousand_venues_with_the_largest_quotes_add_up() {
    let feed = (0..10_000).fold(SimulatedFeed::default(), |feed, number| {
        feed.with(&format!("V{number}"), quote((MAX_PRICE, i64::MAX), (MAX_PRICE, i64::MAX), FRESH))
    });

    let view = view_of(&feed);
    assert_eq!((view.market, view.excluded), (Market::Locked, vec![]));
    assert_eq!(view.bid.unwrap().size, 10_000 * i128::from(i64::MAX));
}

#[test]
fn ten_thousand_venues_can_wait_at_once() {
    let (feed, venues) = (FakeFeed::silent(), numbered_venues(10_000));
    let view = block_on(best_bid_offer("ACME", &venues, MAX_AGE, Micros::from_secs(1), &feed)).unwrap();
    assert_eq!((feed.asked(), feed.ended()), (10_000, 10_000));
    assert_eq!(view.excluded.len(), 10_000);
    assert!(view.excluded.iter().all(|exclusion| exclusion.reason == Reason::TimedOut));
}

#[test]
fn a_limit_beyond_the_longest_duration_is_rejected() {
    let feed = SimulatedFeed::default().with("IEX", quote((100, 1), (110, 2), HOUR));
    let ask = |max_age| block_on(best_bid_offer("ACME", feed.venues(), max_age, TIMEOUT, &feed));
    assert_eq!(ask(Micros(1 << 60)).unwrap().bid, best(100, 1, &["IEX"]));
    for max_age in [Micros((1 << 60) + 1), Duration::MAX.into()] {
        let Err(Error::Call(error)) = ask(max_age) else { panic!("{max_age:?} wasn't rejected") };
        assert_eq!(error.kind, ErrorKind::InvalidArgument);
    }
}
