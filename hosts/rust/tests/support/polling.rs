//! Ways to drive a call other than `block_on`.

use nbbo::stet::block_on;
use std::future::{poll_fn, Future};
use std::pin::{pin, Pin};
use std::sync::atomic::{AtomicBool, Ordering::SeqCst};
use std::sync::{mpsc, Arc};
use std::task::{Context, Poll, Wake};

/// Starts a call, and leaves it waiting. On a busy machine it may yield first, and is then polled again.
pub fn start<T>(call: impl Future<Output = T>) -> Pin<Box<impl Future<Output = T>>> {
    struct Woken(AtomicBool);
    impl Wake for Woken {
        fn wake(self: Arc<Self>) {
            self.0.store(true, SeqCst);
        }
    }

    let (mut call, woken) = (Box::pin(call), Arc::new(Woken(true.into())));
    while woken.0.swap(false, SeqCst) {
        assert!(call.as_mut().poll(&mut Context::from_waker(&woken.clone().into())).is_pending());
    }
    call
}

/// Drops a call after its first poll, even if it could already go on, and returns what that poll gave.
pub fn drop_after_one_poll<T>(call: impl Future<Output = T>) -> Poll<T> {
    let mut call = pin!(call);
    block_on(poll_fn(|context| Poll::Ready(call.as_mut().poll(context))))
}

/// Runs the futures at once on this thread, polling each when it's woken, as an executor would.
pub fn run_all<T>(futures: impl Iterator<Item = impl Future<Output = T>>) -> Vec<T> {
    struct Requeue(usize, mpsc::Sender<usize>);
    impl Wake for Requeue {
        fn wake(self: Arc<Self>) {
            _ = self.1.send(self.0);
        }
    }

    let mut futures: Vec<_> = futures.map(|future| Some(Box::pin(future))).collect();
    let ((sender, woken), mut results) = (mpsc::channel(), Vec::new());
    (0..futures.len()).for_each(|at| sender.send(at).unwrap());
    while results.len() < futures.len() {
        let at = woken.recv().unwrap();
        let Some(future) = &mut futures[at] else { continue };
        let waker = Arc::new(Requeue(at, sender.clone())).into();
        if let Poll::Ready(result) = future.as_mut().poll(&mut Context::from_waker(&waker)) {
            futures[at] = None;
            results.push(result);
        }
    }
    results
}
