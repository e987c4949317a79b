//! The fake feeds that the tests share.

use desk::{quote, sleep};
use nbbo::{stet::BoxError, Feed, FeedLatest, Quote, Reason};
use std::future::{pending, poll_fn};
use std::sync::atomic::{AtomicUsize, Ordering::SeqCst};
use std::sync::{mpsc, Arc, Mutex, RwLock, RwLockWriteGuard};
use std::task::{Poll, Waker};
use std::thread;
use std::time::{Duration, Instant};

/// What a feed is asked.
#[derive(Clone, Debug)]
pub struct Request {
    pub venue: String,
    pub host: String,
    pub symbol: String,
}

/// How `FakeFeed` ends a request.
pub enum Reply {
    Says(FeedLatest),
    Errs(&'static str),
    Panics,
    Silent,
    /// It waits this long first, without blocking.
    After(Duration, Box<Reply>),
}

impl Reply {
    /// A new quote. Each side is a price and a size.
    pub fn quote(bid: (i64, i64), offer: (i64, i64)) -> Self {
        Self::Says(quote(bid, offer, Duration::ZERO))
    }

    /// A new quote that has no offer.
    pub fn bid(price: i64, size: i64) -> Self {
        let FeedLatest::Quote(both) = quote((price, size), (price, size), Duration::ZERO) else {
            unreachable!()
        };
        Self::Says(FeedLatest::Quote(Quote { offer: None, ..both }))
    }

    /// Bids 100 for 10 shares, and offers 10 at 101.
    pub fn usual() -> Self {
        Self::quote((100, 10), (101, 10))
    }

    pub fn down() -> Self {
        Self::Says(FeedLatest::Unavailable("down".into()))
    }

    pub fn after(self, delay: Duration) -> Self {
        Self::After(delay, Box::new(self))
    }
}

/// Replies to each request as a script says, and records it. Clones share their records, so a test can keep
/// one and give another to `OnThreads`.
#[derive(Clone)]
pub struct FakeFeed {
    script: Arc<dyn Fn(&Request) -> Reply + Send + Sync>,
    requests: Arc<Mutex<Vec<Request>>>,
    ended: Arc<AtomicUsize>,
}

impl FakeFeed {
    /// The script runs when a request is first polled, so if it blocks, the feed does.
    pub fn new(script: impl Fn(&Request) -> Reply + Send + Sync + 'static) -> Self {
        Self { script: Arc::new(script), requests: Arc::default(), ended: Arc::default() }
    }

    pub fn silent() -> Self {
        Self::new(|_| Reply::Silent)
    }

    /// Blocks its thread for this long, and then gives the usual quote.
    pub fn blocking_for(time: Duration) -> Self {
        Self::new(move |_| {
            thread::sleep(time);
            Reply::usual()
        })
    }

    /// How many requests have been made.
    pub fn asked(&self) -> usize {
        self.requests.lock().unwrap().len()
    }

    /// The requests that have been made and that pass the test, oldest first.
    pub fn requests_where(&self, test: impl Fn(&Request) -> bool) -> Vec<Request> {
        self.requests.lock().unwrap().iter().filter(|request| test(request)).cloned().collect()
    }

    /// How many requests have finished or been dropped.
    pub fn ended(&self) -> usize {
        self.ended.load(SeqCst)
    }
}

impl Feed for FakeFeed {
    async fn latest(&self, venue: String, host: String, symbol: String) -> Result<FeedLatest, BoxError> {
        let (request, _under_way) = (Request { venue, host, symbol }, CountOnDrop(&self.ended));
        self.requests.lock().unwrap().push(request.clone());
        let mut reply = (self.script)(&request);
        loop {
            match reply {
                Reply::Says(answer) => return Ok(answer),
                Reply::Errs(text) => return Err(text.into()),
                Reply::Panics => panic!("can't parse the quote"),
                Reply::Silent => return pending().await,
                Reply::After(delay, later) => {
                    sleep(delay).await;
                    reply = *later;
                }
            }
        }
    }
}

struct CountOnDrop<'a>(&'a AtomicUsize);

impl Drop for CountOnDrop<'_> {
    fn drop(&mut self) {
        self.0.fetch_add(1, SeqCst);
    }
}

/// Lets a script block its thread until the test is ready. It starts out open.
#[derive(Clone, Default)]
pub struct Gate(Arc<RwLock<()>>);

impl Gate {
    /// It opens again when the result is dropped.
    pub fn close(&self) -> RwLockWriteGuard<'_, ()> {
        self.0.write().unwrap()
    }

    /// Blocks while it's closed.
    pub fn pass(&self) {
        drop(self.0.read());
    }
}

/// Symbols that each name a trouble, with the reason that the library gives for it.
pub fn troubles() -> [(&'static str, Reason); 5] {
    [
        ("DOWN", Reason::Unavailable("down".into())),
        ("ERRS", Reason::Unavailable("connection refused".into())),
        ("PANICS", Reason::Unavailable("its feed panicked".into())),
        ("SILENT", Reason::TimedOut),
        ("GARBLED", Reason::InvalidQuote),
    ]
}

/// The reply of a host that has the trouble that this symbol names, if it names one.
pub fn trouble_named(symbol: &str) -> Option<Reply> {
    match symbol {
        "DOWN" => Some(Reply::down()),
        "ERRS" => Some(Reply::Errs("connection refused")),
        "PANICS" => Some(Reply::Panics),
        "SILENT" => Some(Reply::Silent),
        "GARBLED" => Some(Reply::quote((105, 0), (110, 1))),
        _ => None,
    }
}

/// Blocks for this long, and then bids the number that the symbol spells. So a caller that has its own
/// symbol would notice another's answer.
pub fn block_and_bid_symbol(time: Duration, request: &Request) -> Reply {
    thread::sleep(time);
    Reply::quote((request.symbol.parse().expect("the symbol is a number"), 1), (1_000, 1))
}

/// Bids 100 for 10 shares at every host, after the same delay. One thread wakes all of its requests, as an
/// async runtime's timer does.
pub struct SteadyFeed {
    delay: Duration,
    timer: mpsc::Sender<(Instant, Waker)>,
}

impl SteadyFeed {
    pub fn new(delay: Duration) -> Self {
        let (timer, alarms) = mpsc::channel::<(Instant, Waker)>();
        thread::spawn(move || {
            for (deadline, waker) in alarms {
                thread::sleep(deadline.saturating_duration_since(Instant::now()));
                waker.wake();
            }
        });
        Self { delay, timer }
    }
}

impl Feed for SteadyFeed {
    async fn latest(&self, _: String, _: String, _: String) -> Result<FeedLatest, BoxError> {
        let deadline = Instant::now() + self.delay;
        poll_fn(|context| {
            if Instant::now() >= deadline {
                return Poll::Ready(Ok(quote((100, 10), (101, 10), Duration::ZERO)));
            }
            self.timer.send((deadline, context.waker().clone()))?;
            Poll::Pending
        })
        .await
    }
}
