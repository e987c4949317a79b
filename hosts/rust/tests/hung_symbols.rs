//! Tests symbols that hang under `OnThreads`, and are asked for again and again.

use desk::{quote, venue};
use nbbo::stet::{block_on, BoxError, Micros};
use nbbo::*;
use std::sync::atomic::{AtomicUsize, Ordering::SeqCst};
use std::sync::Arc;
use std::thread;
use std::time::{Duration, Instant};

const MAX_AGE: Micros = Micros::from_secs(2);
const TIMEOUT: Micros = Micros::from_millis(250);

fn bidding_100() -> Result<FeedLatest, BoxError> {
    Ok(quote((100, 10), (101, 10), Duration::ZERO))
}

/// Blocks for `hang` on its first `hangs` requests for S0, which it counts, and for 20 ms on any other.
struct SlowForS0 {
    hang: Duration,
    hangs: usize,
    asked: Arc<AtomicUsize>,
}

impl Feed for SlowForS0 {
    async fn latest(&self, _: String, _: String, symbol: String) -> Result<FeedLatest, BoxError> {
        let is_hung = symbol == "S0" && self.asked.fetch_add(1, SeqCst) < self.hangs;
        thread::sleep(if is_hung { self.hang } else { Duration::from_millis(20) });
        bidding_100()
    }
}

fn timed_out() -> Vec<Exclusion> {
    vec![Exclusion { venue: "A".into(), reason: Reason::TimedOut }]
}

fn left_out_of_s0(feed: &impl Feed) -> Vec<Exclusion> {
    block_on(best_bid_offer("S0", &[venue("A")], MAX_AGE, TIMEOUT, feed)).unwrap().excluded
}

#[test]
fn a_symbol_that_hangs_is_the_only_one_unmarked_in_every_valuation() {
    let asked = Arc::<AtomicUsize>::default();
    let slow = SlowForS0 { hang: Duration::from_secs(30), hangs: usize::MAX, asked: asked.clone() };
    let (feed, venues) = (OnThreads::new(slow, 10), [venue("A")]);
    let positions: Vec<_> = (0..10).map(|at| Position { symbol: format!("S{at}"), shares: 1 }).collect();
    for round in 1..=13 {
        let valuation = block_on(value_portfolio(&positions, &venues, MAX_AGE, TIMEOUT, &feed)).unwrap();
        assert_eq!(valuation.unmarked, ["S0"], "valuation {round}");
        assert_eq!(valuation.total_mark, 900);
        assert_eq!(valuation.holdings[0].view.excluded, timed_out());
        assert!(valuation.holdings[1..].iter().all(|holding| holding.view.excluded.is_empty()));
    }
    assert_eq!(asked.load(SeqCst), 2);
}

#[test]
fn one_request_that_hangs_does_not_keep_its_symbol_from_being_asked() {
    let slow = SlowForS0 { hang: Duration::from_secs(30), hangs: 1, asked: Arc::default() };
    let feed = OnThreads::new(slow, 4);
    assert_eq!(left_out_of_s0(&feed), timed_out());
    assert_eq!(left_out_of_s0(&feed), []);
}

#[test]
fn after_two_requests_hang_their_symbol_is_not_asked_for_until_they_end() {
    let asked = Arc::<AtomicUsize>::default();
    let slow = SlowForS0 { hang: Duration::from_millis(1_500), hangs: 2, asked: asked.clone() };
    let (feed, started) = (OnThreads::new(slow, 4), Instant::now());
    for call in 1..=3 {
        assert_eq!(left_out_of_s0(&feed), timed_out(), "call {call}");
    }

    thread::sleep(Duration::from_secs(2).saturating_sub(started.elapsed()));
    assert_eq!(asked.load(SeqCst), 2);
    assert_eq!(left_out_of_s0(&feed), []);
    assert_eq!(asked.load(SeqCst), 3);
}
