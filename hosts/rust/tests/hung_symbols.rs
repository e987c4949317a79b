//! Tests symbols that hang under `OnThreads`, and are asked for again and again.

mod support;

use desk::{quote, venue};
use nbbo::stet::{block_on, BoxError, Micros};
use nbbo::*;
use std::collections::HashMap;
use std::future::Future;
use std::sync::atomic::{AtomicUsize, Ordering::SeqCst};
use std::sync::{Arc, Condvar, Mutex};
use std::thread;
use std::time::{Duration, Instant};
use support::*;

const MAX_AGE: Micros = Micros::from_secs(2);
const TIMEOUT: Micros = Micros::from_millis(250);

/// Blocks for `hang` on its first `hangs` requests for S0, and for 20 ms on any other.
fn slow_for_s0(hang: Duration, hangs: usize) -> FakeFeed {
    let asked = AtomicUsize::new(0);
    FakeFeed::new(move |request| {
        let is_hung = request.symbol == "S0" && asked.fetch_add(1, SeqCst) < hangs;
        thread::sleep(if is_hung { hang } else { Duration::from_millis(20) });
        Reply::usual()
    })
}

fn asked_for_s0(fake: &FakeFeed) -> usize {
    fake.requests_where(|request| request.symbol == "S0").len()
}

fn timed_out() -> Vec<Exclusion> {
    vec![Exclusion { venue: "A".into(), reason: Reason::TimedOut }]
}

fn left_out_of_s0(feed: &impl Feed) -> Vec<Exclusion> {
    block_on(best_bid_offer("S0", &[venue("A")], MAX_AGE, TIMEOUT, feed)).unwrap().excluded
}

#[test]
fn a_symbol_that_hangs_is_the_only_one_unmarked_in_every_valuation() {
    let slow = slow_for_s0(Duration::from_secs(30), usize::MAX);
    let (feed, venues) = (OnThreads::new(slow.clone(), 10), [venue("A")]);
    let positions = long_one_of_each(10);
    for round in 1..=13 {
        let valuation = block_on(value_portfolio(&positions, &venues, MAX_AGE, TIMEOUT, &feed)).unwrap();
        assert_eq!(valuation.unmarked, ["S0"], "valuation {round}");
        assert_eq!(valuation.total_mark, 900);
        assert_eq!(valuation.holdings[0].view.excluded, timed_out());
        assert!(valuation.holdings[1..].iter().all(|holding| holding.view.excluded.is_empty()));
    }
    assert_eq!(asked_for_s0(&slow), 2);
}

#[test]
fn one_request_that_hangs_does_not_keep_its_symbol_from_being_asked() {
    let slow = slow_for_s0(Duration::from_secs(30), 1);
    let feed = OnThreads::new(slow, 4);
    assert_eq!(left_out_of_s0(&feed), timed_out());
    assert_eq!(left_out_of_s0(&feed), []);
}

#[test]
fn after_two_requests_hang_their_symbol_is_not_asked_for_until_they_end() {
    let slow = slow_for_s0(Duration::from_millis(1_500), 2);
    let (feed, started) = (OnThreads::new(slow.clone(), 4), Instant::now());
    for call in 1..=3 {
        assert_eq!(left_out_of_s0(&feed), timed_out(), "call {call}");
    }

    thread::sleep(Duration::from_secs(2).saturating_sub(started.elapsed()));
    assert_eq!(asked_for_s0(&slow), 2);
    assert_eq!(left_out_of_s0(&feed), []);
    assert_eq!(asked_for_s0(&slow), 3);
}

#[test]
fn a_symbol_that_hangs_at_the_main_host_is_still_asked_for_at_the_backup() {
    let is_main = |request: &Request| request.host == venue("A").host;
    let fake = FakeFeed::new(move |request| {
        if !is_main(request) {
            return Reply::bid(99, 10);
        }
        thread::sleep(Duration::from_secs(30));
        Reply::bid(100, 10)
    });
    let (feed, venues) = (OnThreads::new(fake.clone(), 4), [venue_with_backup("A")]);
    for call in 1..=4 {
        let view = block_on(best_bid_offer("ACME", &venues, MAX_AGE, TIMEOUT, &feed)).unwrap();
        assert_eq!(view.bid, best(99, 10, &["A"]), "call {call}");
        assert_eq!(view.on_backup, [Fallback { venue: "A".into(), reason: Reason::TimedOut }]);
    }
    let at_backup = fake.requests_where(|request| !is_main(request));
    assert_eq!((fake.requests_where(is_main).len(), at_backup.len()), (2, 4));
}

/// A host of venue A, and a symbol.
type Target = (&'static str, &'static str);

#[derive(Default)]
struct Counts {
    asked: usize,
    ended: usize,
}

/// Answers for FINE at once. Any other request blocks until the test ends it, oldest first for each target.
#[derive(Clone, Default)]
struct Stalls {
    counts: Arc<Mutex<HashMap<[String; 2], Counts>>>,
    changed: Arc<Condvar>,
}

impl Feed for Stalls {
    async fn latest(&self, _: String, host: String, symbol: String) -> Result<FeedLatest, BoxError> {
        if symbol != "FINE" {
            let (mut counts, target) = (self.counts.lock().unwrap(), [host, symbol]);
            let own = counts.entry(target.clone()).or_default();
            own.asked += 1;
            let number = own.asked;
            drop(self.changed.wait_while(counts, |counts| counts[&target].ended < number));
        }
        Ok(quote((100, 10), (101, 10), Duration::ZERO))
    }
}

impl Stalls {
    fn with_counts<T>(&self, (host, symbol): Target, code: impl FnOnce(&mut Counts) -> T) -> T {
        code(self.counts.lock().unwrap().entry([host.into(), symbol.into()]).or_default())
    }

    fn end(&self, target: Target, requests: usize) {
        self.with_counts(target, |counts| counts.ended += requests);
        self.changed.notify_all();
    }

    /// How many requests for the target are blocked, once that's at least `expected` or it never will be.
    fn blocked(&self, target: Target, expected: usize) -> usize {
        let blocked = || self.with_counts(target, |counts| counts.asked - counts.ended);
        eventually(|| blocked() >= expected);
        blocked()
    }
}

/// Returns who's left out. Its timeout is so long that a caller gives up by dropping it.
fn ask(feed: &OnThreads<Stalls>, (host, symbol): Target) -> impl Future<Output = Vec<Exclusion>> + '_ {
    let venues = [Venue { name: "A".into(), host: host.into(), backup: None }];
    let (max_age, timeout) = (Micros::from_secs(600), Micros::from_secs(20));
    async move { best_bid_offer(symbol, &venues, max_age, timeout, feed).await.unwrap().excluded }
}

/// The requests for one target, by README.md's rule for symbols that hang.
#[derive(Clone, Copy, Default)]
struct Model {
    /// Blocked, though their callers gave up.
    abandoned: usize,
    /// Blocked, with their callers still waiting.
    awaited: usize,
    not_yet_made: usize,
}

/// Takes random steps with the threads that README.md advises, and compares each with the model.
fn check_steps(calls_at_once: usize, seed: u64) {
    const TARGETS: [Target; 4] = [("main", "X"), ("main", "Y"), ("backup", "X"), ("backup", "Y")];
    let stalls = Stalls::default();
    let feed = OnThreads::new(stalls.clone(), 2 * (calls_at_once + 1) + 2); // For X and Y, and for FINE.
    let (mut models, mut calls) = ([Model::default(); 4], TARGETS.map(|_| Vec::new()));

    let mut state = seed;
    let mut draw = |below: usize| {
        state = state.wrapping_mul(6_364_136_223_846_793_005).wrapping_add(1_442_695_040_888_963_407);
        (state >> 33) as usize % below
    };
    for step in 0..200 {
        let place = format!("at step {step} of seed {seed}, with {calls_at_once} calls at once");
        let at = draw(TARGETS.len());
        let (target, model, calls) = (TARGETS[at], &mut models[at], &mut calls[at]);
        match draw(6) {
            0..=3 if calls.len() < calls_at_once => {
                calls.push(start(ask(&feed, target)));
                model.not_yet_made += 1;
            }
            2..=4 => {
                calls.clear();
                *model = Model { abandoned: model.abandoned + model.awaited, ..Model::default() };
            }
            _ if model.abandoned > 0 => {
                stalls.end(target, 1);
                model.abandoned -= 1;
            }
            _ => {
                stalls.end(target, model.awaited);
                model.awaited = 0;
                calls.drain(..).for_each(|call| assert_eq!(block_on(call), [], "{place}"));
            }
        }
        if model.abandoned < 2 {
            model.awaited += std::mem::take(&mut model.not_yet_made);
        }

        // Whatever has hung so far, a healthy symbol at the same host still counts.
        assert_eq!(block_on(ask(&feed, (target.0, "FINE"))), [], "{place}");
        for (target, model) in TARGETS.into_iter().zip(models) {
            let expected = model.abandoned + model.awaited;
            assert_eq!(stalls.blocked(target, expected), expected, "{target:?} {place}");
        }
    }
    for (target, model) in TARGETS.into_iter().zip(models) {
        stalls.end(target, model.abandoned + model.awaited);
    }
}

#[test]
fn with_the_advised_threads_a_symbol_that_hangs_costs_only_itself_at_that_host() {
    thread::scope(|scope| {
        for calls_at_once in 1..=3 {
            scope.spawn(move || (0..10).for_each(|seed| check_steps(calls_at_once, seed)));
        }
    });
}

const HUNG: Target = ("main", "HUNG");

/// Starts this many calls for the target, and waits until they're all blocked.
fn block<'a>(
    count: usize,
    target: Target,
    stalls: &Stalls,
    feed: &'a OnThreads<Stalls>,
) -> Vec<impl Future + 'a> {
    let calls = (0..count).map(|_| start(ask(feed, target))).collect();
    assert_eq!(stalls.blocked(target, count), count);
    calls
}

#[test]
fn a_request_that_was_already_waiting_for_a_thread_lets_other_symbols_by() {
    let (stalls, slow) = (Stalls::default(), ("main", "SLOW"));
    let feed = OnThreads::new(stalls.clone(), 3);
    let (hung, _slow) = (block(2, HUNG, &stalls, &feed), block(1, slow, &stalls, &feed));
    let [early, fine, late] = [HUNG, ("main", "FINE"), HUNG].map(|target| start(ask(&feed, target)));

    drop(hung);
    stalls.end(slow, 1);
    assert_eq!(block_on(fine), []);
    assert_eq!(stalls.blocked(HUNG, 2), 2);

    stalls.end(HUNG, 4);
    assert_eq!([block_on(early), block_on(late)], [[], []]);
}

#[test]
fn giving_up_on_a_hung_symbol_costs_no_other_request_its_turn() {
    let (stalls, targets) = (Stalls::default(), ["1", "2", "3"].map(|symbol| ("main", symbol)));
    let feed = OnThreads::new(stalls.clone(), 3);
    drop(block(2, HUNG, &stalls, &feed));
    let _first = block(1, targets[0], &stalls, &feed);
    let _others = [targets[1], targets[2]].map(|target| start(ask(&feed, target)));

    drop(start(ask(&feed, HUNG)));
    stalls.end(targets[0], 1);
    assert_eq!([stalls.blocked(targets[1], 1), stalls.blocked(targets[2], 0)], [1, 0]);
}

#[test]
fn giving_up_on_a_request_whose_symbol_hung_while_it_waited_costs_no_other_its_turn() {
    let (stalls, targets) = (Stalls::default(), ["1", "2", "3", "4"].map(|symbol| ("main", symbol)));
    let feed = OnThreads::new(stalls.clone(), 3);
    let (hung, _first) = (block(2, HUNG, &stalls, &feed), block(1, targets[0], &stalls, &feed));
    let early = start(ask(&feed, HUNG));
    let _others = [targets[1], targets[2], targets[3]].map(|target| start(ask(&feed, target)));

    // These two had threads, so giving up on them does let the newest go next.
    drop(hung);
    stalls.end(targets[0], 1);
    assert_eq!(stalls.blocked(targets[3], 1), 1);

    drop(early);
    stalls.end(targets[3], 1);
    assert_eq!([stalls.blocked(targets[1], 1), stalls.blocked(targets[2], 0)], [1, 0]);
}

#[test]
fn the_limit_on_threads_holds_when_a_symbol_may_be_asked_for_again() {
    let stalls = Stalls::default();
    let feed = OnThreads::new(stalls.clone(), 4);
    drop(block(2, HUNG, &stalls, &feed));
    let calls = [HUNG; 6].map(|target| start(ask(&feed, target)));

    stalls.end(HUNG, 1);
    assert_eq!(stalls.blocked(HUNG, 4), 4);
    thread::sleep(Duration::from_millis(100));
    assert_eq!(stalls.blocked(HUNG, 4), 4);

    stalls.end(HUNG, 7);
    calls.into_iter().for_each(|call| assert_eq!(block_on(call), []));
}
