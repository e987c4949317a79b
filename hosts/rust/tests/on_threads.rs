//! Tests feeds that block, when they're run through `OnThreads`.

mod support;

use desk::venue;
use nbbo::stet::{block_on, Micros};
use nbbo::*;
use std::sync::atomic::{AtomicUsize, Ordering::SeqCst};
use std::sync::Arc;
use std::thread;
use std::time::{Duration, Instant};
use support::*;

const MAX_AGE: Micros = Micros::from_secs(600);
const SHORT: Micros = Micros::from_millis(500);
const LONG: Micros = Micros::from_secs(60);

/// A and C answer after 10 ms. B has the best bid, but blocks at the gate.
fn gated_at_b(gate: &Gate) -> FakeFeed {
    let gate = gate.clone();
    FakeFeed::new(move |request| match request.venue.as_str() {
        "A" | "C" => Reply::quote((100, 1), (110, 1)).after(Duration::from_millis(10)),
        "B" => {
            gate.pass();
            Reply::quote((105, 1), (110, 1))
        }
        "GARBLED" => Reply::Panics,
        _ => Reply::Errs("unknown venue"),
    })
}

/// The symbols that B has been asked for, in order.
fn asked_of_b(fake: &FakeFeed) -> Vec<String> {
    fake.requests_where(|request| request.venue == "B").into_iter().map(|request| request.symbol).collect()
}

fn view_of(names: &[&str], timeout: Micros, feed: &impl Feed) -> Nbbo {
    let venues: Vec<_> = names.iter().map(|name| venue(name)).collect();
    block_on(best_bid_offer("ACME", &venues, MAX_AGE, timeout, feed)).unwrap()
}

fn reasons(view: &Nbbo) -> Vec<(&str, Reason)> {
    view.excluded.iter().map(|exclusion| (exclusion.venue.as_str(), exclusion.reason.clone())).collect()
}

#[test]
fn a_feed_that_blocks_costs_only_its_venue_and_the_timeout_in_any_order() {
    let gate = Gate::default();
    let (feed, _closed) = (OnThreads::new(gated_at_b(&gate), 3), gate.close());
    for order in [["B", "A", "C"], ["A", "B", "C"], ["A", "C", "B"]] {
        let started = Instant::now();
        let view = view_of(&order, SHORT, &feed);
        assert!((0.45..5.0).contains(&started.elapsed().as_secs_f64()));
        assert_eq!(reasons(&view), [("B", Reason::TimedOut)]);
        assert_eq!(view.bid.unwrap().venues, ["A", "C"]);
    }
}

#[test]
fn a_venue_that_hangs_keeps_only_so_many_threads_and_counts_again_when_it_recovers() {
    let gate = Gate::default();
    let fake = gated_at_b(&gate);
    let (feed, closed) = (OnThreads::new(fake.clone(), 2), gate.close());
    for _ in 0..3 {
        assert_eq!(reasons(&view_of(&["B", "A"], SHORT, &feed)), [("B", Reason::TimedOut)]);
    }
    assert_eq!(asked_of_b(&fake).len(), 2);

    // The third request timed out as it waited for a thread, so it's never made.
    drop(closed);
    assert_eq!(reasons(&view_of(&["B", "A"], LONG, &feed)), []);
    assert_eq!(asked_of_b(&fake).len(), 3);
}

#[test]
fn waiting_requests_take_turns_but_the_newest_goes_first_after_a_caller_gives_up() {
    for (gives_up, order) in [(false, ["1", "2", "3", "4"]), (true, ["1", "4", "2", "3"])] {
        let (gate, venues) = (Gate::default(), [venue("B")]);
        let fake = gated_at_b(&gate);
        let (feed, closed) = (OnThreads::new(fake.clone(), 1), gate.close());
        let ask = |symbol| start(best_bid_offer(symbol, &venues, MAX_AGE, LONG, &feed));

        let first = ask("1");
        assert!(eventually(|| fake.asked() > 0), "B was never asked");
        let calls = [first, ask("2"), ask("3"), ask("4")];
        if gives_up {
            drop(ask("5"));
        }

        drop(closed);
        for call in calls {
            assert_eq!(reasons(&block_on(call).unwrap()), []);
        }
        assert_eq!(asked_of_b(&fake), order);
    }
}

/// Every host blocks for 600 ms, so one thread can answer one request within the timeout, but not two.
fn view_when_one_request_fits(venues: &[Venue], max_threads_per_host: usize) -> Nbbo {
    let slow = FakeFeed::new(|_| {
        thread::sleep(Duration::from_millis(600));
        Reply::bid(100, 10)
    });
    let feed = OnThreads::new(slow, max_threads_per_host);
    block_on(best_bid_offer("ACME", venues, Micros::from_secs(10), Micros::from_secs(1), &feed)).unwrap()
}

#[test]
fn venues_that_share_a_host_each_have_their_own_threads() {
    let venues = ["A", "B"].map(|name| Venue { host: "vendor.example".into(), ..venue(name) });
    let view = view_when_one_request_fits(&venues, 1);
    assert_eq!((view.bid, view.excluded), (best(100, 20, &["A", "B"]), vec![]));
}

#[test]
fn a_backup_that_is_also_the_main_host_shares_its_threads() {
    let venues = [Venue { backup: Some(venue("A").host), ..venue("A") }];
    let timed_out = FailingBackup { venue: "A".into(), reason: Reason::TimedOut };
    for (threads, failing) in [(1, vec![timed_out]), (2, vec![])] {
        let view = view_when_one_request_fits(&venues, threads);
        assert_eq!(
            (view.bid, view.on_backup, view.failing_backups),
            (best(100, 10, &["A"]), vec![], failing)
        );
    }
}

#[test]
#[should_panic(expected = "at least one thread")]
fn a_limit_of_no_threads_is_refused() {
    OnThreads::new(gated_at_b(&Gate::default()), 0);
}

#[test]
fn an_error_or_a_panic_on_a_thread_is_reported_without_waiting_for_the_timeout() {
    let view = view_of(&["GARBLED", "A", "NYSE"], LONG, &OnThreads::new(gated_at_b(&Gate::default()), 1));
    let unavailable = |why: &str| Reason::Unavailable(why.into());
    assert_eq!(
        reasons(&view),
        [("GARBLED", unavailable("its feed panicked")), ("NYSE", unavailable("unknown venue"))]
    );
    assert_eq!(view.bid.unwrap().venues, ["A"]);
}

#[test]
fn a_request_that_times_out_is_dropped_on_its_thread() {
    let fake = FakeFeed::silent();
    let feed = OnThreads::new(fake.clone(), 1);
    assert_eq!(reasons(&view_of(&["A"], SHORT, &feed)), [("A", Reason::TimedOut)]);
    assert!(eventually(|| fake.ended() == 1));
}

#[test]
fn callers_on_several_threads_get_every_answer_call_after_call() {
    let (feed, venues) = (OnThreads::new(gated_at_b(&Gate::default()), 4), ["A", "B", "C"].map(venue));
    thread::scope(|scope| {
        for _ in 0..4 {
            // The calls are made here and awaited there, so their futures have to be Send.
            let calls = [(); 25].map(|_| best_bid_offer("ACME", &venues, MAX_AGE, LONG, &feed));
            scope.spawn(move || {
                for call in calls {
                    let view = block_on(call).unwrap();
                    assert_eq!(reasons(&view), []);
                    assert_eq!((view.bid.unwrap().price, view.offer.unwrap().size), (105, 3));
                }
            });
        }
    });
}

/// Never answers for the symbol HALTED. For a symbol that's a number, it blocks for 20 ms and bids that.
fn number_or_halted(request: &Request) -> Reply {
    if request.symbol == "HALTED" {
        return Reply::Silent;
    }
    block_and_bid_symbol(Duration::from_millis(20), request)
}

#[test]
fn a_venue_that_has_just_timed_out_counts_in_the_next_call() {
    let (feed, venues) = (OnThreads::new(FakeFeed::new(number_or_halted), 1), [venue("A")]);
    for _ in 0..20 {
        let silent = block_on(best_bid_offer("HALTED", &venues, MAX_AGE, Micros::from_millis(5), &feed));
        let next = block_on(best_bid_offer("100", &venues, MAX_AGE, LONG, &feed));
        assert_eq!(reasons(&silent.unwrap()), [("A", Reason::TimedOut)]);
        assert_eq!(reasons(&next.unwrap()), []);
    }
}

#[test]
fn a_healthy_venue_counts_when_there_are_more_calls_than_threads() {
    let (feed, venues) = (OnThreads::new(FakeFeed::new(number_or_halted), 4), [venue("A")]);
    thread::scope(|scope| {
        for _ in 0..6 {
            let call = best_bid_offer("100", &venues, MAX_AGE, LONG, &feed);
            scope.spawn(move || assert_eq!(reasons(&block_on(call).unwrap()), []));
        }
    });
}

/// Replies as `number_or_halted` does, and keeps in `peak` the most requests that have blocked at once for A.
fn watching_a(peak: Arc<AtomicUsize>) -> FakeFeed {
    let running = AtomicUsize::new(0);
    FakeFeed::new(move |request| {
        let weight = usize::from(request.venue == "A" && request.symbol != "HALTED");
        peak.fetch_max(running.fetch_add(weight, SeqCst) + weight, SeqCst);
        let reply = number_or_halted(request);
        running.fetch_sub(weight, SeqCst);
        reply
    })
}

/// What a caller does before the call that's checked.
#[derive(Clone, Copy, Debug)]
enum Earlier {
    Nothing,
    TimesOut(&'static str),
    DropsCall(&'static str),
}

fn check_caller(earlier: Earlier, price: i64, feed: &impl Feed) {
    let venues = ["A", "B"].map(venue);
    match earlier {
        Earlier::Nothing => {}
        Earlier::TimesOut(symbol) => {
            block_on(best_bid_offer(symbol, &venues, MAX_AGE, Micros::from_millis(5), feed)).unwrap();
        }
        Earlier::DropsCall(symbol) => {
            _ = drop_after_one_poll(best_bid_offer(symbol, &venues, MAX_AGE, LONG, feed));
        }
    }
    let view = block_on(best_bid_offer(&price.to_string(), &venues, MAX_AGE, LONG, feed)).unwrap();
    assert_eq!(reasons(&view), [], "after {earlier:?}");
    assert_eq!(view.bid, best(price, 2, &["A", "B"]));
}

#[test]
fn a_venue_that_can_answer_in_time_counts_whatever_other_calls_have_done() {
    use Earlier::*;
    for earlier in [Nothing, TimesOut("HALTED"), TimesOut("999"), DropsCall("HALTED"), DropsCall("999")] {
        for limit in [1, 2, 4] {
            for callers in [1, limit, limit + 1, 3 * limit] {
                let peak = Arc::new(AtomicUsize::new(0));
                let feed = &OnThreads::new(watching_a(peak.clone()), limit);
                thread::scope(|scope| {
                    // Each caller asks for a different symbol, so it would notice another's answer.
                    for price in 1..=callers as i64 {
                        scope.spawn(move || check_caller(earlier, price, feed));
                    }
                });
                assert!(peak.load(SeqCst) <= limit, "{callers} callers, after {earlier:?}");
            }
        }
    }
}
