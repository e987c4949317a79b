//! Tests that a feed's panic costs only its venue.

use desk::{quote, venue};
use nbbo::stet::{block_on, BoxError, Micros};
use nbbo::*;
use std::future::pending;
use std::sync::Mutex;
use std::time::Duration;

const MAX_AGE: Micros = Micros::from_secs(600);
const TIMEOUT: Micros = Micros::from_millis(500);

/// Counts the requests that are under way. GARBLED panics while it holds the lock, which poisons it, so
/// SILENT panics in turn when its request is dropped.
#[derive(Default)]
struct CountingFeed(Mutex<usize>);

struct UnderWay<'a>(&'a Mutex<usize>);

impl Drop for UnderWay<'_> {
    fn drop(&mut self) {
        *self.0.lock().unwrap() -= 1;
    }
}

impl Feed for CountingFeed {
    async fn latest(&self, venue: String, _: String, _: String) -> Result<FeedLatest, BoxError> {
        match venue.as_str() {
            "SILENT" => {
                *self.0.lock().unwrap() += 1;
                let _request = UnderWay(&self.0);
                pending().await
            }
            "GARBLED" => {
                let _count = self.0.lock();
                panic!("can't parse the quote")
            }
            _ => Ok(quote((100, 1), (110, 2), Duration::ZERO)),
        }
    }
}

#[test]
fn a_request_that_panics_as_it_is_dropped_costs_only_its_venue() {
    let venues = ["SILENT", "GARBLED", "IEX"].map(venue);
    let view = block_on(best_bid_offer("ACME", &venues, MAX_AGE, TIMEOUT, &CountingFeed::default())).unwrap();
    assert_eq!(view.bid.unwrap().venues, ["IEX"]);
    assert_eq!(
        view.excluded,
        [
            Exclusion { venue: "SILENT".into(), reason: Reason::TimedOut },
            Exclusion { venue: "GARBLED".into(), reason: Reason::Unavailable("its feed panicked".into()) },
        ]
    );
}
