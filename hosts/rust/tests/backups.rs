//! Tests venues that have a backup host, through the built library.

mod support;

use desk::{quote, venue};
use nbbo::stet::{block_on, BoxError, Micros};
use nbbo::*;
use std::future::pending;
use std::sync::atomic::{AtomicUsize, Ordering::SeqCst};
use std::sync::{Arc, RwLock};
use std::thread;
use std::time::Duration;
use support::*;

const MAX_AGE: Micros = Micros::from_secs(600);
const TIMEOUT: Micros = Micros::from_millis(500);

/// Gives the ticket's quotes, except that B's main host has the trouble that a symbol names.
struct TroubledFeed;

impl Feed for TroubledFeed {
    async fn latest(&self, venue: String, host: String, symbol: String) -> Result<FeedLatest, BoxError> {
        let (bid, offer) = match (venue.as_str(), host.as_str(), symbol.as_str()) {
            ("A", "a.example", _) => ((100, 300), (103, 200)),
            ("B", "b.example", "DOWN") => return Ok(FeedLatest::Unavailable("down".into())),
            ("B", "b.example", "ERRS") => return Err("connection refused".into()),
            ("B", "b.example", "PANICS") => panic!("can't parse the quote"),
            ("B", "b.example", "SILENT") => return pending().await,
            ("B", "b.example", "GARBLED") => ((101, 0), (104, 500)),
            ("B", "b.example", _) => ((101, 100), (104, 500)),
            ("B", "backup.b.example", _) => ((102, 80), (105, 60)),
            ("C", "c.example", _) => ((100, 400), (103, 100)),
            _ => return Err("unknown host".into()),
        };
        Ok(quote(bid, offer, Duration::ZERO))
    }
}

fn troubles() -> [(&'static str, Reason); 5] {
    [
        ("DOWN", Reason::Unavailable("down".into())),
        ("ERRS", Reason::Unavailable("connection refused".into())),
        ("PANICS", Reason::Unavailable("its feed panicked".into())),
        ("SILENT", Reason::TimedOut),
        ("GARBLED", Reason::InvalidQuote),
    ]
}

fn usual_venues() -> [Venue; 3] {
    [venue("A"), venue_with_backup("B"), venue("C")]
}

#[test]
fn any_trouble_at_the_main_host_puts_its_venue_on_its_backup() {
    for (symbol, reason) in troubles() {
        let view =
            block_on(best_bid_offer(symbol, &usual_venues(), MAX_AGE, TIMEOUT, &TroubledFeed)).unwrap();
        assert_eq!((view.bid, view.offer), (best(102, 80, &["B"]), best(103, 300, &["A", "C"])));
        assert_eq!((view.market, view.excluded), (Market::Normal, vec![]));
        assert_eq!(view.on_backup, [Fallback { venue: "B".into(), reason }]);
        assert_eq!(view.failing_backups, []);
    }
}

#[test]
fn trouble_at_the_backup_is_listed_and_costs_nothing_but_the_wait() {
    let swapped =
        [Venue { name: "B".into(), host: "backup.b.example".into(), backup: Some("b.example".into()) }];
    for (symbol, reason) in troubles() {
        let view = block_on(best_bid_offer(symbol, &swapped, MAX_AGE, TIMEOUT, &TroubledFeed)).unwrap();
        assert_eq!((view.bid, view.excluded, view.on_backup), (best(102, 80, &["B"]), vec![], vec![]));
        assert_eq!(view.failing_backups, [FailingBackup { venue: "B".into(), reason }]);
    }
}

#[test]
fn a_portfolio_falls_back_for_just_the_symbols_in_trouble() {
    let symbols = troubles().map(|(symbol, _)| symbol).into_iter().chain(["ACME"]);
    let positions: Vec<_> = symbols.map(|symbol| position(symbol, 500)).collect();
    let valuation =
        block_on(value_portfolio(&positions, &usual_venues(), MAX_AGE, TIMEOUT, &TroubledFeed)).unwrap();

    let (healthy, troubled) = valuation.holdings.split_last().unwrap();
    assert_eq!((healthy.exit.cash, &healthy.view.on_backup), (50_100, &vec![]));
    for (holding, (_, reason)) in troubled.iter().zip(troubles()) {
        assert_eq!((holding.mark, holding.exit.cash), (Some(51_000), 50_160));
        assert_eq!(holding.view.on_backup, [Fallback { venue: "B".into(), reason }]);
    }
}

#[derive(Default)]
struct Gate {
    lock: RwLock<()>,
    arrivals: AtomicUsize,
}

/// Answers as `TroubledFeed` does, except that one host blocks while the test holds the gate's lock.
struct HangsAt(&'static str, Arc<Gate>);

impl Feed for HangsAt {
    async fn latest(&self, venue: String, host: String, symbol: String) -> Result<FeedLatest, BoxError> {
        if host == self.0 {
            self.1.arrivals.fetch_add(1, SeqCst);
            drop(self.1.lock.read());
        }
        TroubledFeed.latest(venue, host, symbol).await
    }
}

/// Three callers share one thread for each host. Each calls twice, so it finds the hung host's thread taken.
fn check_while_hung(host: &'static str, bid: Option<Best>, on_backup: &[Fallback]) {
    let gate = Arc::<Gate>::default();
    let (feed, _closed) = (OnThreads::new(HangsAt(host, gate.clone()), 1), gate.lock.write().unwrap());
    thread::scope(|scope| {
        for _ in 0..3 {
            scope.spawn(|| {
                for _ in 0..2 {
                    let view =
                        block_on(best_bid_offer("ACME", &usual_venues(), MAX_AGE, TIMEOUT, &feed)).unwrap();
                    assert_eq!((&view.bid, &view.on_backup[..], view.excluded), (&bid, on_backup, vec![]));
                }
            });
        }
    });
    assert_eq!(gate.arrivals.load(SeqCst), 1);
}

#[test]
fn a_main_host_that_hangs_does_not_take_its_backups_threads() {
    let timed_out = Fallback { venue: "B".into(), reason: Reason::TimedOut };
    check_while_hung("b.example", best(102, 80, &["B"]), &[timed_out]);
}

#[test]
fn a_backup_that_hangs_does_not_take_its_main_hosts_threads() {
    check_while_hung("backup.b.example", best(101, 100, &["B"]), &[]);
}

#[test]
fn a_thread_for_each_holding_is_enough_when_the_main_host_hangs_for_all_of_them() {
    let gate = Arc::<Gate>::default();
    let (feed, _closed) = (OnThreads::new(HangsAt("b.example", gate.clone()), 3), gate.lock.write().unwrap());
    let positions = ["ACME", "BOLT", "CORK"].map(|symbol| position(symbol, 500));
    let valuation = block_on(value_portfolio(&positions, &usual_venues(), MAX_AGE, TIMEOUT, &feed)).unwrap();
    assert_eq!((valuation.total_mark, valuation.total_cash), (3 * 51_000, 3 * 50_160));
}
