//! Values the largest portfolios. These use the real clock, so the margins are wide.

mod support;

use desk::{quote, venue, SimulatedFeed};
use nbbo::stet::{block_on, Error, Micros};
use nbbo::*;
use std::time::{Duration, Instant};
use support::*;

const MAX_AGE: Micros = Micros::from_secs(10);
const TIMEOUT: Micros = Micros::from_secs(2);

/// The last of them is called SILENT.
fn venues(count: usize) -> Vec<Venue> {
    (1..count).map(|number| venue(&format!("V{number}"))).chain([venue("SILENT")]).collect()
}

/// Never answers for SILENT, and bids 100 for 10 shares at any other venue.
fn one_silent_venue() -> FakeFeed {
    FakeFeed::new(|request| if request.venue == "SILENT" { Reply::Silent } else { Reply::usual() })
}

/// Checks that the call takes about one timeout, and that each symbol leaves out just SILENT.
fn value_despite_silence(positions: &[Position], venues: &[Venue], feed: &impl Feed) -> Valuation {
    let (valuation, seconds) = alone(|| {
        let started = Instant::now();
        let valuation = block_on(value_portfolio(positions, venues, MAX_AGE, TIMEOUT, feed)).unwrap();
        (valuation, started.elapsed().as_secs_f64())
    });

    assert!((1.9..8.0).contains(&seconds), "it took {seconds} s");
    for holding in &valuation.holdings {
        assert_eq!(holding.view.excluded, [Exclusion { venue: "SILENT".into(), reason: Reason::TimedOut }]);
        assert_eq!(holding.view.as_of, valuation.as_of);
    }
    valuation
}

#[test]
fn twenty_thousand_requests_take_about_one_timeout_and_no_more_are_allowed() {
    let (mut positions, venues, feed) = (long_one_of_each(1_250), venues(16), one_silent_venue());
    let valuation = value_despite_silence(&positions, &venues, &feed);
    assert_eq!((valuation.total_mark, valuation.total_cash), (125_000, 125_000));
    assert_eq!(feed.asked(), 20_000);

    positions.push(position("S7", 1));
    let feed = one_silent_venue();
    let valuation = value_despite_silence(&positions, &venues, &feed);
    assert_eq!((valuation.total_mark, valuation.total_cash), (125_100, 125_100));
    assert_eq!(feed.asked(), 20_000);

    positions.push(position("NEW", 1));
    let result = block_on(value_portfolio(&positions, &venues, MAX_AGE, TIMEOUT, &feed));
    let Err(Error::Failed(refusal)) = result else { panic!("it wasn't refused") };
    assert_eq!(refusal, BadPortfolio::TooManyRequests { holdings: 1_251, venues: 16 });
    assert_eq!(feed.asked(), 20_000, "the refused call asked a feed");
}

#[test]
fn twenty_thousand_holdings_can_wait_for_one_venue() {
    let feed = one_silent_venue();
    let valuation = value_despite_silence(&long_one_of_each(20_000), &venues(1), &feed);
    assert_eq!((feed.asked(), valuation.unmarked.len()), (20_000, 20_000));
}

#[test]
fn twenty_thousand_requests_that_wait_for_a_thread_take_about_one_timeout() {
    let feed = OnThreads::new(one_silent_venue(), 4);
    assert_eq!(value_despite_silence(&long_one_of_each(20_000), &venues(1), &feed).unmarked.len(), 20_000);
}

#[test]
fn twenty_thousand_requests_that_block_can_share_fewer_threads() {
    let (positions, venues) = (long_one_of_each(1_250), venues(16));
    let feed = OnThreads::new(FakeFeed::blocking_for(Duration::from_millis(20)), 32);
    let call = value_portfolio(&positions, &venues, Micros::from_secs(600), Micros::from_secs(60), &feed);
    let valuation = alone(|| block_on(call)).unwrap();
    assert!(valuation.holdings.iter().all(|holding| holding.view.excluded.is_empty()));
    assert_eq!((valuation.total_mark, valuation.total_cash), (125_000, 125_000));
}

/// Every main host says "down", and every backup bids 100 for 10 shares.
fn mains_down() -> FakeFeed {
    FakeFeed::new(|request| if request.host.starts_with("backup.") { Reply::usual() } else { Reply::down() })
}

#[test]
fn eight_venues_can_be_on_their_backups_for_1250_symbols_and_no_more() {
    let venues: Vec<_> = (0..8).map(|number| venue_with_backup(&format!("V{number}"))).collect();
    let (mut positions, feed) = (long_one_of_each(1_250), mains_down());
    let valuation =
        alone(|| block_on(value_portfolio(&positions, &venues, MAX_AGE, TIMEOUT, &feed))).unwrap();
    assert_eq!((valuation.total_mark, valuation.total_cash), (125_000, 125_000));
    assert_eq!(feed.asked(), 20_000);

    let down =
        |venue: &Venue| Fallback { venue: venue.name.clone(), reason: Reason::Unavailable("down".into()) };
    let all_eight: Vec<_> = venues.iter().map(down).collect();
    for holding in &valuation.holdings {
        assert_eq!((&holding.view.on_backup, &holding.view.excluded), (&all_eight, &vec![]));
    }

    positions.push(position("NEW", 1));
    let result = block_on(value_portfolio(&positions, &venues, MAX_AGE, TIMEOUT, &feed));
    let Err(Error::Failed(refusal)) = result else { panic!("it wasn't refused") };
    assert_eq!(refusal, BadPortfolio::TooManyRequests { holdings: 1_251, venues: 16 });
    assert_eq!(feed.asked(), 20_000, "the refused call asked a feed");
}

#[test]
fn ten_thousand_holdings_can_wait_for_both_of_a_venues_hosts() {
    let feed = one_silent_venue();
    let valuation = value_despite_silence(&long_one_of_each(10_000), &[venue_with_backup("SILENT")], &feed);
    assert_eq!((feed.asked(), valuation.unmarked.len()), (20_000, 10_000));
    let silent = [FailingBackup { venue: "SILENT".into(), reason: Reason::TimedOut }];
    assert!(valuation.holdings.iter().all(|holding| holding.view.failing_backups == silent));
}

#[test]
fn a_net_beyond_64_bits_is_exact() {
    let feed = SimulatedFeed::default().with("A", quote((1, 1), (MAX_PRICE, i64::MAX), Duration::ZERO));
    let positions = vec![Position { symbol: String::new(), shares: -MAX_POSITION }; 10_000_000];
    let call = value_portfolio(&positions, feed.venues(), Micros::from_secs(600), TIMEOUT, &feed);
    let valuation = alone(|| block_on(call)).unwrap();

    let (size, quoted) = (10_i128.pow(19), i128::from(i64::MAX));
    assert_eq!((valuation.holdings[0].shares, valuation.holdings[0].exit.uncovered), (-size, size - quoted));
    assert_eq!((valuation.total_mark, valuation.total_cash), (-10_i128.pow(31), -quoted * 10_i128.pow(12)));
}
