//! Values portfolios through the built library, as a risk tool would.

mod support;

use desk::{quote, venue, SimulatedFeed};
use nbbo::stet::{block_on, Error, Micros};
use nbbo::*;
use std::thread;
use std::time::Duration;
use support::*;

const MAX_AGE: Micros = Micros::from_secs(600);
const SHORT: Micros = Micros::from_millis(500);
const LONG: Micros = Micros::from_secs(60);

fn fill(venue: &str, shares: i64, price: i64) -> Fill {
    Fill { venue: venue.into(), price, shares }
}

#[test]
fn a_long_and_a_short_are_marked_and_exited() {
    let feed = SimulatedFeed::default()
        .with("A", quote((100, 300), (103, 200), Duration::ZERO))
        .with("B", quote((101, 100), (104, 500), Duration::ZERO))
        .with("C", quote((100, 400), (103, 100), Duration::ZERO));
    let positions = [position("ACME", 700), position("BOLT", -1_000), position("ACME", -200)];
    let valuation = block_on(value_portfolio(&positions, feed.venues(), MAX_AGE, LONG, &feed)).unwrap();

    let [long, short] = &valuation.holdings[..] else { panic!("{valuation:?}") };
    assert_eq!((long.symbol.as_str(), long.shares, long.mark), ("ACME", 500, Some(50_500)));
    let fills = vec![fill("B", 100, 101), fill("A", 300, 100), fill("C", 100, 100)];
    assert_eq!(long.exit, Exit { fills, cash: 50_100, uncovered: 0 });

    assert_eq!((short.symbol.as_str(), short.shares, short.mark), ("BOLT", -1_000, Some(-103_000)));
    let fills = vec![fill("A", 200, 103), fill("C", 100, 103), fill("B", 500, 104)];
    assert_eq!(short.exit, Exit { fills, cash: -82_900, uncovered: 200 });

    assert_eq!((valuation.total_mark, valuation.total_cash), (-52_500, -32_800));
    assert_eq!([valuation.unmarked, valuation.uncovered, valuation.crossed], [vec![], vec!["BOLT"], vec![]]);
    assert_eq!([long.view.as_of, short.view.as_of], [valuation.as_of; 2]);
}

#[test]
fn a_refusal_says_why() {
    let refusal = |positions: &[Position], names: &[&str]| {
        let venues: Vec<_> = names.iter().map(|name| venue(name)).collect();
        let result = block_on(value_portfolio(positions, &venues, MAX_AGE, LONG, &SimulatedFeed::default()));
        let Err(Error::Failed(refusal)) = result else { panic!("{result:?}") };
        refusal
    };

    let repeated = refusal(&[], &["A", "A"]);
    assert_eq!(repeated, BadPortfolio::BadRequest(BadRequest::DuplicateVenue("A".into())));
    assert_eq!(repeated.to_string(), "the venue A is listed more than once");
    for shares in [MAX_POSITION + 1, -MAX_POSITION - 1, i64::MAX, i64::MIN] {
        assert_eq!(
            refusal(&[position("ACME", shares)], &["A"]),
            BadPortfolio::PositionTooLarge("ACME".into())
        );
    }
}

/// Bids 100 for a share of anything, except that venue B has the trouble that a symbol names. For BLOCKS, it
/// blocks at the gate.
fn troubled_at_b(gate: Gate) -> FakeFeed {
    FakeFeed::new(move |request| {
        if request.venue == "B" {
            if let Some(trouble) = trouble_named(&request.symbol) {
                return trouble;
            }
            if request.symbol == "BLOCKS" {
                gate.pass();
            }
        }
        Reply::quote((100, 1), (110, 1))
    })
}

/// Values two shares of each troubled symbol, and then of a healthy one.
fn check_that_b_is_lost_only_for(troubles: &[(&str, Reason)], feed: &impl Feed) {
    let symbols = troubles.iter().map(|(symbol, _)| *symbol).chain(["ACME"]);
    let positions: Vec<_> = symbols.map(|symbol| position(symbol, 2)).collect();
    let venues = ["A", "B"].map(venue);
    let valuation = block_on(value_portfolio(&positions, &venues, MAX_AGE, SHORT, feed)).unwrap();

    for (holding, (_, reason)) in valuation.holdings.iter().zip(troubles) {
        assert_eq!(holding.view.excluded, [Exclusion { venue: "B".into(), reason: reason.clone() }]);
        assert_eq!(holding.exit.fills, [fill("A", 1, 100)]);
    }
    assert_eq!(valuation.holdings[troubles.len()].exit.fills, [fill("A", 1, 100), fill("B", 1, 100)]);
}

#[test]
fn a_venue_that_fails_for_one_symbol_is_left_out_of_that_symbol_alone() {
    let feed = troubled_at_b(Gate::default());
    check_that_b_is_lost_only_for(&troubles(), &feed);
    check_that_b_is_lost_only_for(&troubles(), &OnThreads::new(feed, 5));
}

#[test]
fn under_on_threads_a_feed_that_blocks_for_one_symbol_costs_only_that_symbol() {
    let gate = Gate::default();
    let (feed, _closed) = (OnThreads::new(troubled_at_b(gate.clone()), 3), gate.close());
    check_that_b_is_lost_only_for(&[("BLOCKS", Reason::TimedOut), ("SILENT", Reason::TimedOut)], &feed);
}

#[test]
fn portfolios_that_are_valued_at_once_each_get_their_own_prices() {
    let fake = FakeFeed::new(|request| block_and_bid_symbol(Duration::from_millis(2), request));
    let (feed, venues) = (&OnThreads::new(fake, 4), &["A", "B"].map(venue));
    thread::scope(|scope| {
        for first in [100, 200, 300, 400] {
            scope.spawn(move || {
                let prices = first..first + 25;
                let positions: Vec<_> = prices.clone().map(|price| position(&price.to_string(), 2)).collect();
                let valuation = block_on(value_portfolio(&positions, venues, MAX_AGE, LONG, feed)).unwrap();
                let cash: Vec<_> = valuation.holdings.iter().map(|holding| holding.exit.cash).collect();
                assert_eq!(cash, prices.map(|price| 2 * price).collect::<Vec<_>>());
            });
        }
    });
}
