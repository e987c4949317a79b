//! Tests venues that have a backup host, through the built library.

use desk::{quote, venue, venue_with_backup};
use nbbo::stet::{block_on, BoxError, Micros};
use nbbo::*;
use std::future::pending;
use std::time::Duration;

const MAX_AGE: Micros = Micros::from_secs(600);
const TIMEOUT: Micros = Micros::from_millis(500);

/// Gives the ticket's quotes, except that B's main host has the trouble that a symbol names.
struct TroubledFeed;

impl Feed for TroubledFeed {
    async fn latest(&self, venue: String, host: String, symbol: String) -> Result<FeedLatest, BoxError> {
        let (bid, offer) = match (venue.as_str(), host.as_str(), symbol.as_str()) {
            ("A", "a.example", _) => ((100, 300), (103, 200)),
            ("B", "b.example", "DOWN") => return Ok(FeedLatest::Unavailable("down".into())),
            ("B", "b.example", "ERRS") => return Err("connection refused".into()),
            ("B", "b.example", "PANICS") => panic!("can't parse the quote"),
            ("B", "b.example", "SILENT") => return pending().await,
            ("B", "b.example", "GARBLED") => ((101, 0), (104, 500)),
            ("B", "b.example", _) => ((101, 100), (104, 500)),
            ("B", "backup.b.example", _) => ((102, 80), (105, 60)),
            ("C", "c.example", _) => ((100, 400), (103, 100)),
            _ => return Err("unknown host".into()),
        };
        Ok(quote(bid, offer, Duration::ZERO))
    }
}

fn troubles() -> [(&'static str, Reason); 5] {
    [
        ("DOWN", Reason::Unavailable("down".into())),
        ("ERRS", Reason::Unavailable("connection refused".into())),
        ("PANICS", Reason::Unavailable("its feed panicked".into())),
        ("SILENT", Reason::TimedOut),
        ("GARBLED", Reason::InvalidQuote),
    ]
}

fn usual_venues() -> [Venue; 3] {
    [venue("A"), venue_with_backup("B"), venue("C")]
}

fn best(price: i64, size: i128, venues: &[&str]) -> Option<Best> {
    Some(Best { price, size, venues: venues.iter().map(|name| name.to_string()).collect() })
}

#[test]
fn any_trouble_at_the_main_host_puts_its_venue_on_its_backup() {
    for (symbol, reason) in troubles() {
        let view =
            block_on(best_bid_offer(symbol, &usual_venues(), MAX_AGE, TIMEOUT, &TroubledFeed)).unwrap();
        assert_eq!((view.bid, view.offer), (best(102, 80, &["B"]), best(103, 300, &["A", "C"])));
        assert_eq!((view.market, view.excluded), (Market::Normal, vec![]));
        assert_eq!(view.on_backup, [Fallback { venue: "B".into(), reason }]);
    }
}

#[test]
fn trouble_at_the_backup_costs_nothing_but_the_wait() {
    let swapped =
        [Venue { name: "B".into(), host: "backup.b.example".into(), backup: Some("b.example".into()) }];
    for (symbol, _) in troubles() {
        let view = block_on(best_bid_offer(symbol, &swapped, MAX_AGE, TIMEOUT, &TroubledFeed)).unwrap();
        assert_eq!((view.bid, view.excluded, view.on_backup), (best(102, 80, &["B"]), vec![], vec![]));
    }
}

#[test]
fn a_portfolio_falls_back_for_just_the_symbols_in_trouble() {
    let symbols = troubles().map(|(symbol, _)| symbol).into_iter().chain(["ACME"]);
    let positions: Vec<_> = symbols.map(|symbol| Position { symbol: symbol.into(), shares: 500 }).collect();
    let valuation =
        block_on(value_portfolio(&positions, &usual_venues(), MAX_AGE, TIMEOUT, &TroubledFeed)).unwrap();

    let (healthy, troubled) = valuation.holdings.split_last().unwrap();
    assert_eq!((healthy.exit.cash, &healthy.view.on_backup), (50_100, &vec![]));
    for (holding, (_, reason)) in troubled.iter().zip(troubles()) {
        assert_eq!((holding.mark, holding.exit.cash), (Some(51_000), 50_160));
        assert_eq!(holding.view.on_backup, [Fallback { venue: "B".into(), reason }]);
    }
}
