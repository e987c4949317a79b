//! What the tests share.

// Each test file is a crate of its own, and uses only some of this.
#![allow(dead_code, unused_imports)]

mod feeds;
mod polling;

pub use feeds::*;
pub use polling::*;

use desk::venue;
use nbbo::{Best, Position, Venue};
use std::sync::{Mutex, PoisonError};
use std::thread;
use std::time::{Duration, Instant};

pub fn venue_with_backup(name: &str) -> Venue {
    let main = venue(name);
    Venue { backup: Some(format!("backup.{}", main.host)), ..main }
}

pub fn position(symbol: &str, shares: i64) -> Position {
    Position { symbol: symbol.into(), shares }
}

pub fn long_one_of_each(count: usize) -> Vec<Position> {
    (0..count).map(|number| position(&format!("S{number}"), 1)).collect()
}

pub fn best(price: i64, size: i128, venues: &[&str]) -> Option<Best> {
    Some(Best { price, size, venues: venues.iter().map(|name| name.to_string()).collect() })
}

/// Runs one large test at a time. Two at once could have more requests waiting than a process has room for.
pub fn alone<T>(work: impl FnOnce() -> T) -> T {
    static TURN: Mutex<()> = Mutex::new(());
    let _turn = TURN.lock().unwrap_or_else(PoisonError::into_inner);
    work()
}

/// Waits for something that another thread is about to do, and returns false if it never does.
pub fn eventually(has_happened: impl Fn() -> bool) -> bool {
    let started = Instant::now();
    while !has_happened() {
        if started.elapsed() > Duration::from_secs(30) {
            return false;
        }
        thread::yield_now();
    }
    true
}
