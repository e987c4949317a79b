//! Tests the figures that README.md gives for calls that are made at once.

mod support;

use desk::venue;
use nbbo::stet::Micros;
use nbbo::*;
use std::thread;
use std::time::Duration;
use support::*;

const MAX_AGE: Micros = Micros::from_secs(30);

/// README.md's limit.
const ROOM: usize = 30_000;

/// A call with so many venues, which all have backups or all don't.
#[derive(Clone, Copy, Debug)]
struct Call {
    /// If there are any, it values a portfolio.
    holdings: Option<usize>,
    venues: usize,
    has_backups: bool,
}

impl Call {
    fn at(venues: usize) -> Self {
        Self { holdings: None, venues, has_backups: false }
    }

    fn valuing(self, holdings: usize) -> Self {
        Self { holdings: Some(holdings), ..self }
    }

    fn with_backups(self) -> Self {
        Self { has_backups: true, ..self }
    }

    fn requests(self) -> usize {
        self.holdings.unwrap_or(1) * self.venues * if self.has_backups { 2 } else { 1 }
    }

    /// What README.md says that it counts toward the limit.
    fn room(self) -> usize {
        self.requests() + 1
    }

    /// Returns how many of its requests were lost, or nothing if it ended with an error.
    async fn make(self, timeout: Micros, feed: &impl Feed) -> Option<usize> {
        let named = if self.has_backups { venue_with_backup } else { venue };
        let venues: Vec<_> = (0..self.venues).map(|number| named(&format!("V{number}"))).collect();
        let lost = |view: &Nbbo| view.excluded.len() + view.on_backup.len() + view.failing_backups.len();
        let Some(holdings) = self.holdings else {
            return Some(lost(&best_bid_offer("ACME", &venues, MAX_AGE, timeout, feed).await.ok()?));
        };
        let positions = long_one_of_each(holdings);
        let valuation = value_portfolio(&positions, &venues, MAX_AGE, timeout, feed).await.ok()?;
        Some(valuation.holdings.iter().map(|holding| lost(&holding.view)).sum())
    }
}

#[test]
fn as_many_calls_as_the_limit_allows_end_without_an_error() {
    let feed = SteadyFeed::new(Duration::from_secs(1));
    let errors = [Call::at(1), Call::at(2), Call::at(1).with_backups(), Call::at(16)].map(|call| {
        let calls = (0..ROOM / call.room()).map(|_| call.make(Micros::from_secs(4), &feed));
        alone(|| run_all(calls)).iter().filter(|lost| lost.is_none()).count()
    });
    assert_eq!(errors, [0; 4]);
}

/// Repeats the calls in turn, for as long as the limit has room for the next.
fn up_to_the_limit(mix: &[Call]) -> Vec<Call> {
    let mut taken = 0;
    let fits = |call: &Call| {
        taken += call.room();
        taken <= ROOM
    };
    mix.iter().copied().cycle().take_while(fits).collect()
}

/// Whether all of the calls' requests can be waiting at the same time, when three threads make the calls.
fn can_all_wait(calls: &[Call]) -> bool {
    let feed = &FakeFeed::silent();
    let start_all = |calls: &[Call]| -> Vec<_> {
        calls.iter().map(|call| start(call.make(Micros::from_secs(29), feed))).collect()
    };
    thread::scope(|scope| {
        let threads: Vec<_> = calls
            .chunks(calls.len().div_ceil(3))
            .map(|share| scope.spawn(move || start_all(share)))
            .collect();
        let waiting: Vec<_> = threads.into_iter().map(|thread| thread.join()).collect();
        waiting.iter().all(Result::is_ok) && feed.asked() == calls.iter().map(|call| call.requests()).sum()
    })
}

#[test]
#[ignore = "slow/mixes.sh runs it"]
fn any_mix_of_calls_within_the_limit_can_wait_at_once() {
    let mut kinds = Vec::new();
    for call in [Call::at(1), Call::at(1).with_backups(), Call::at(3), Call::at(8).with_backups()] {
        kinds.extend([call, call.valuing(1), call.valuing(5)]);
    }
    let mut mixes: Vec<_> = kinds.iter().map(|&call| up_to_the_limit(&[call])).collect();
    mixes.push(up_to_the_limit(&kinds));
    mixes.push(up_to_the_limit(&[&[Call::at(16).valuing(1_250)], &[Call::at(1); ROOM][..]].concat()));

    let failed: Vec<_> = (0..mixes.len()).filter(|&at| !alone(|| can_all_wait(&mixes[at]))).collect();
    assert_eq!(failed, [], "these of the {} mixes didn't fit", mixes.len());
}

/// Makes the calls at once on this thread, with the timeout that README.md advises for hosts that answer in
/// 20 ms. Returns how many answers they lost.
fn lost_on_one_thread(calls: &[Call]) -> usize {
    let feed = SteadyFeed::new(Duration::from_millis(20));
    let calls_and_requests = calls.len() + calls.iter().map(|call| call.requests()).sum::<usize>();
    let timeout = Micros(20_000 + 100 * calls_and_requests as i64);
    let results = alone(|| run_all(calls.iter().map(|call| call.make(timeout, &feed))));
    results.into_iter().map(|lost| lost.expect("it ended with an error")).sum()
}

#[test]
fn with_the_advised_timeout_a_call_loses_nothing_beside_the_largest_portfolio() {
    let (small, large) = (Call::at(3), Call::at(16).valuing(1_250));
    assert_eq!([lost_on_one_thread(&[small, large]), lost_on_one_thread(&[large, small])], [0, 0]);
}

#[test]
#[ignore = "slow/mixes.sh runs it"]
fn with_the_advised_timeout_no_mix_of_calls_on_one_thread_loses_an_answer() {
    let (tiny, backed_up) = (Call::at(1), Call::at(2).with_backups());
    let mixes = [
        up_to_the_limit(&[tiny]),
        up_to_the_limit(&[tiny.valuing(1), backed_up]),
        up_to_the_limit(&[Call::at(16).valuing(100), tiny]),
        vec![backed_up, tiny.valuing(20_000), backed_up.valuing(2_000)],
    ];
    assert_eq!(mixes.map(|calls| lost_on_one_thread(&calls)), [0; 4]);
}
