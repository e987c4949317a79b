//! Tests venues that have a backup host, through the built library.

mod support;

use desk::venue;
use nbbo::stet::{block_on, Micros};
use nbbo::*;
use std::thread;
use support::*;

const MAX_AGE: Micros = Micros::from_secs(600);
const TIMEOUT: Micros = Micros::from_millis(500);

/// B's main host has the trouble that a symbol names, if any.
fn usual_reply(request: &Request) -> Reply {
    match (request.venue.as_str(), request.host.as_str()) {
        ("A", "a.example") => Reply::quote((100, 300), (103, 200)),
        ("B", "b.example") => trouble_named(&request.symbol).unwrap_or(Reply::quote((101, 100), (104, 500))),
        ("B", "backup.b.example") => Reply::quote((102, 80), (105, 60)),
        ("C", "c.example") => Reply::quote((100, 400), (103, 100)),
        _ => Reply::Errs("unknown host"),
    }
}

fn usual_feed() -> FakeFeed {
    FakeFeed::new(usual_reply)
}

fn usual_venues() -> [Venue; 3] {
    [venue("A"), venue_with_backup("B"), venue("C")]
}

#[test]
fn any_trouble_at_the_main_host_puts_its_venue_on_its_backup() {
    for (symbol, reason) in troubles() {
        let view =
            block_on(best_bid_offer(symbol, &usual_venues(), MAX_AGE, TIMEOUT, &usual_feed())).unwrap();
        assert_eq!((view.bid, view.offer), (best(102, 80, &["B"]), best(103, 300, &["A", "C"])));
        assert_eq!((view.market, view.excluded), (Market::Normal, vec![]));
        assert_eq!(view.on_backup, [Fallback { venue: "B".into(), reason }]);
        assert_eq!(view.failing_backups, []);
    }
}

#[test]
fn trouble_at_the_backup_is_listed_and_costs_nothing_but_the_wait() {
    let swapped =
        [Venue { name: "B".into(), host: "backup.b.example".into(), backup: Some("b.example".into()) }];
    for (symbol, reason) in troubles() {
        let view = block_on(best_bid_offer(symbol, &swapped, MAX_AGE, TIMEOUT, &usual_feed())).unwrap();
        assert_eq!((view.bid, view.excluded, view.on_backup), (best(102, 80, &["B"]), vec![], vec![]));
        assert_eq!(view.failing_backups, [FailingBackup { venue: "B".into(), reason }]);
    }
}

#[test]
fn a_backup_with_one_bad_side_does_not_stand_in_for_a_main_host_that_is_down() {
    let feed = FakeFeed::new(|request| match request.host.as_str() {
        "a.example" => Reply::down(),
        "backup.a.example" => Reply::quote((105, 10), (106, 0)),
        _ => Reply::bid(100, 10),
    });
    let (venues, max_age) = ([venue_with_backup("A"), venue("B")], Micros::from_secs(2));
    let view = block_on(best_bid_offer("ACME", &venues, max_age, Micros::from_millis(250), &feed)).unwrap();
    assert_eq!(view.bid, best(100, 10, &["B"]));
    assert_eq!(view.excluded, [Exclusion { venue: "A".into(), reason: Reason::Unavailable("down".into()) }]);
    assert_eq!(view.failing_backups, [FailingBackup { venue: "A".into(), reason: Reason::InvalidQuote }]);
}

#[test]
fn a_portfolio_falls_back_for_just_the_symbols_in_trouble() {
    let symbols = troubles().map(|(symbol, _)| symbol).into_iter().chain(["ACME"]);
    let positions: Vec<_> = symbols.map(|symbol| position(symbol, 500)).collect();
    let valuation =
        block_on(value_portfolio(&positions, &usual_venues(), MAX_AGE, TIMEOUT, &usual_feed())).unwrap();

    let (healthy, troubled) = valuation.holdings.split_last().unwrap();
    assert_eq!((healthy.exit.cash, &healthy.view.on_backup), (50_100, &vec![]));
    for (holding, (_, reason)) in troubled.iter().zip(troubles()) {
        assert_eq!((holding.mark, holding.exit.cash), (Some(51_000), 50_160));
        assert_eq!(holding.view.on_backup, [Fallback { venue: "B".into(), reason }]);
    }
}

/// Replies as usual, except that this host blocks at the gate.
fn gated_at(host: &'static str, gate: Gate) -> FakeFeed {
    FakeFeed::new(move |request| {
        if request.host == host {
            gate.pass();
        }
        usual_reply(request)
    })
}

/// Three callers share one thread for each host. Each calls twice, so it finds the hung host's thread taken.
fn check_while_hung(host: &'static str, bid: Option<Best>, on_backup: &[Fallback]) {
    let gate = Gate::default();
    let fake = gated_at(host, gate.clone());
    let (feed, _closed) = (OnThreads::new(fake.clone(), 1), gate.close());
    thread::scope(|scope| {
        for _ in 0..3 {
            scope.spawn(|| {
                for _ in 0..2 {
                    let view =
                        block_on(best_bid_offer("ACME", &usual_venues(), MAX_AGE, TIMEOUT, &feed)).unwrap();
                    assert_eq!((&view.bid, &view.on_backup[..], view.excluded), (&bid, on_backup, vec![]));
                }
            });
        }
    });
    assert_eq!(fake.requests_where(|request| request.host == host).len(), 1);
}

#[test]
fn a_main_host_that_hangs_does_not_take_its_backups_threads() {
    let timed_out = Fallback { venue: "B".into(), reason: Reason::TimedOut };
    check_while_hung("b.example", best(102, 80, &["B"]), &[timed_out]);
}

#[test]
fn a_backup_that_hangs_does_not_take_its_main_hosts_threads() {
    check_while_hung("backup.b.example", best(101, 100, &["B"]), &[]);
}

#[test]
fn a_main_host_that_hangs_for_every_holding_leaves_them_all_on_the_backup() {
    let gate = Gate::default();
    let (feed, _closed) = (OnThreads::new(gated_at("b.example", gate.clone()), 3), gate.close());
    let positions = ["ACME", "BOLT", "CORK"].map(|symbol| position(symbol, 500));
    let valuation = block_on(value_portfolio(&positions, &usual_venues(), MAX_AGE, TIMEOUT, &feed)).unwrap();
    assert_eq!((valuation.total_mark, valuation.total_cash), (3 * 51_000, 3 * 50_160));
}
