// The fake feed that the tests share, and short ways to write their inputs.

import tasks
import ../src/exits { Fill }
import ../src/feed { Feed, Level, Quote, Venue }
import ../src/netting { Position }

// What a feed is asked.
pub data Request { venue: Text, host: Text, symbol: Text }

// How the fake answers one request. It blocks the thread for `blocks`, and then waits for `delay`.
// It makes its quote `age` before it answers.
pub data Script {
  bid: Level? = none,
  offer: Level? = none,
  blocks: Duration = 0s,
  delay: Duration = 0s,
  age: Duration = 0s,
  is_down: Bool = false,
}

pub const down = Script { is_down: true }
pub const silent = Script { delay: 1h }

// A request that has no script is unavailable, as "not listed".
pub data FakeFeed { scripts: Map<Request, Script> = Map() }

pub FakeFeed is Feed {
  fn latest(self, venue: Str, host: Str, symbol: Str) -> Feed.latest {
    script = @scripts.get(Request { venue, host, symbol }) else return :unavailable("not listed")
    if script.blocks > 0s { Timer.block_core(script.blocks) }
    if script.delay > 0s and tasks.sleep(script.delay) is not :woke { return :canceled }
    if script.is_down { return :unavailable("down") }
    unix_micros = (Clock.now() - script.age).micros()
    :quote(Quote { bid: script.bid, offer: script.offer, unix_micros })
  }
}

// If a request is given twice, its later script is the one that's used.
pub fn fake_feed(scripts: [(Request, Script)]) -> FakeFeed {
  FakeFeed { scripts: Map.of_pairs(scripts) }
}

pub fn at_main(venue: Str, symbol: Str = "ACME") -> Request {
  Request { venue, host: main_host(venue), symbol }
}

pub fn at_backup(venue: Str, symbol: Str = "ACME") -> Request {
  Request { venue, host: backup_host(venue), symbol }
}

fn main_host(venue: Str) -> Text { "{venue}.example" }
fn backup_host(venue: Str) -> Text { "backup.{venue}.example" }

// Those in `with_backups` have a backup host too.
pub fn venues_named(names: [Text], with_backups: [Text] = []) -> List<Venue> {
  names.map(name => {
    backup = if with_backups.has(name) { backup_host(name) } else { none }
    Venue { name, host: main_host(name), backup }
  })
}

pub fn numbered_names(count: Size) -> List<Text> { List.filled_by(count, i => "V{i}") }

pub fn long_one_of_each(count: Size) -> List<Position> {
  List.filled_by(count, i => position("S{i}", 1))
}

pub fn level(price: Int, size: Int) -> Level { Level { price, size } }
pub fn position(symbol: Str, shares: Int) -> Position { Position { symbol, shares } }
pub fn fill(venue: Str, shares: Int, price: Int) -> Fill { Fill { venue, price, shares } }
