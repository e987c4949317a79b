//! Prints the best bid and offer across six simulated venues, three of which are in trouble.

use desk::{quote, SimulatedFeed};
use nbbo::stet::{block_on, Micros};
use nbbo::{best_bid_offer, Best, Reason};
use std::{error::Error, time::Duration};

fn main() -> Result<(), Box<dyn Error>> {
    let fresh = Duration::ZERO;
    let feed = SimulatedFeed::default()
        .with("NYSE", quote((10_001, 300), (10_003, 500), fresh))
        .with("ARCA", quote((10_001, 200), (10_002, 100), fresh))
        .with("IEX", quote((10_000, 900), (10_004, 400), fresh))
        .with("BATS", quote((10_005, 700), (10_006, 700), Duration::from_secs(90)))
        .with("EDGX", quote((10_002, 0), (10_003, 100), fresh))
        .with_delayed("MEMX", Duration::from_secs(60), quote((10_002, 100), (10_003, 100), fresh));

    let (max_age, timeout) = (Micros::from_secs(10), Micros::from_millis(500));
    let nbbo = block_on(best_bid_offer("ACME", feed.venues(), max_age, timeout, &feed))?;

    println!("bid     {}", describe_side(&nbbo.bid));
    println!("offer   {}", describe_side(&nbbo.offer));
    println!("market  {:?}", nbbo.market);
    for exclusion in &nbbo.excluded {
        println!("left out {}: {}", exclusion.venue, describe_reason(&exclusion.reason));
    }
    Ok(())
}

fn describe_side(side: &Option<Best>) -> String {
    match side {
        Some(best) => format!("{} shares at {} on {}", best.size, best.price, best.venues.join(", ")),
        None => "none".into(),
    }
}

fn describe_reason(reason: &Reason) -> String {
    match reason {
        Reason::Stale(Micros(age)) => format!("its quote is {} ms old", age / 1000),
        Reason::FutureDated(Micros(lead)) => format!("its quote is dated {} ms ahead", lead / 1000),
        Reason::TimedOut => "it didn't answer in time".into(),
        Reason::InvalidQuote => "its quote is invalid".into(),
        Reason::Unavailable(why) => why.clone(),
    }
}
