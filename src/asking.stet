// Asks the venues' hosts for their quotes, each under its own deadline.

part proofs/asking

import tasks
import ./consolidation { Reply }
import ./feed { Feed, Venue }
import ./netting { Holding }
import ./refusals { max_requests }
import ./screening { Answer }

// Returns a list of replies for each holding. Only the requests get tasks, since with one for each
// holding too, 20,000 holdings at one venue would need more stacks than a process can have.
pub fn ask_about_each(
  holdings: [Holding],
  venues: [Venue],
  timeout: Duration,
) -> List<List<Reply>> {
  proved require timeout > 0s and holdings.size * venues.size <= max_requests
  claim result.size == holdings.size
  claim if succeeds { Feed.latest.calls.size == holdings.size * host_count(venues) }
  claim every at, replies in result { are_answers_of(replies, venues, holdings[at].symbol) }

  width = venues.size
  requests = List.filled_by(holdings.size * width, at => (at / width, at % width))
  replies =
    tasks.map(requests, ((row, column)) => ask(venues[column], holdings[row].symbol, timeout))
  prove every at, reply in replies { reply.venue == venues[requests[at].1].name }
  prove every at, reply in replies {
    any ask(venue, symbol, _) returned answered {
      venue == venues[requests[at].1]
        and symbol == holdings[requests[at].0].symbol
        and answered == reply
    }
  }

  // Reading the replies back row by row finds each one's own request.
  prove every row in 0..holdings.size {
    every column in 0..width {
      row * width + column < requests.size and requests[row * width + column] == (row, column)
    }
  }

  // Each of `requests` has asked its venue's hosts, and the lemma adds those up.
  prove Feed.latest.calls.size == requests.sum(request => hosts_at(venues[request.1]))
  proof hosts_in_rows(requests, holdings.size, venues)

  List.filled_by(
    holdings.size,
    row => List.filled_by(width, column => copy replies[row * width + column]),
  )
}

// The backup is asked at once, and not when it's needed. By then a silent main host would have used
// up the timeout, and a main quote may only turn out to be stale when all the waiting is over.
pub fn ask(venue: Venue, symbol: Str, timeout: Duration) -> Reply {
  proved require timeout > 0s
  claim result.venue == venue.name
  claim Feed.latest.calls.size == hosts_at(venue)
  claim before ask_host(name, _, asked_for, time_allowed) {
    name == venue.name and asked_for == symbol and time_allowed == timeout
  }

  // Each answer is from its own host.
  claim ask_host(host: venue.host) returned result.main
  claim (result.backup is none) == (venue.backup is none)
  claim if result.backup is some(answer) {
    any ask_host(_, host, _, _) returned answered { venue.backup == host and answered == answer }
  }

  backup_host = venue.backup
    else return Reply { venue: venue.name, main: ask_host(venue.name, venue.host, symbol, timeout) }

  // The last of these starts first, and the other runs in this task, so each request has one stack.
  (backup, main) = tasks.all(
    () => ask_host(venue.name, backup_host, symbol, timeout),
    () => ask_host(venue.name, venue.host, symbol, timeout),
  )
  Reply { venue: venue.name, main, backup }
}

// Each request has a deadline of its own. Under a shared one, a feed that blocked its thread would
// use up the time of the hosts after it, and they would never be asked.
pub fn ask_host(venue: Str, host: Str, symbol: Str, timeout: Duration) -> Answer {
  proved require timeout > 0s
  claim Feed.latest.calls.size == 1 and Feed.latest(venue, host, symbol) called

  // The feed is asked under one deadline, which is `timeout` away. A claim can't name
  // `tasks.limit_waits`, so these name the operations that it makes.
  claim before tasks.Tasks.enter_scope(kind, ms) {
    kind is :limit and ms == deadline_in_ms(timeout)
  }

  claim before Feed.latest(_, _, _) {
    tasks.Tasks.enter_scope called and tasks.Tasks.leave_scope never called
  }

  claim never uses tasks except [tasks.limit_waits, tasks.is_canceled, Feed]

  // Its answer is passed on as it is, unless that deadline had passed when it came.
  claim before tasks.Tasks.canceled() {
    Feed.latest returned _ and tasks.Tasks.leave_scope never called
  }

  claim any Feed.latest(_, _, _) returned answer {
    any tasks.Tasks.canceled() returned is_late {
      if is_late { result is :timed_out } else { result == answer }
    }
  }

  tasks.limit_waits(timeout, () => {
    answer = Feed.latest(venue, host, symbol)

    // The deadline can't interrupt a feed that blocks its thread, so an answer may still be late.
    if tasks.is_canceled() { :timed_out } else { answer }
  })
}

// The runtime counts in whole milliseconds, and no further than 557 years.
spec fn deadline_in_ms(timeout: Duration) -> Int { min(timeout.micros().ceil_div(1000), 1 << 44) }

spec fn hosts_at(venue: Venue) -> Int {
  if venue.backup is none { 1 } else { 2 }
}

pub spec fn host_count(venues: [Venue]) -> Int { venues.sum(venue => hosts_at(venue)) }

pub spec fn are_answers_of(replies: [Reply], venues: [Venue], symbol: Str) -> Bool {
  replies.size == venues.size and every at, reply in replies {
    reply.venue == venues[at].name and any ask(venue, asked_for, _) returned answered {
      venue == venues[at] and asked_for == symbol and answered == reply
    }
  }
}
