// Keeps a scoreboard up to date. Nothing is queued for it: it's sent each changed game or match as
// that now stands, so a slow one skips ahead and holds nobody up.
import server/listener
import server/saved_state
import server/store
import ./protocol
import ./state { Feed, State, Subject, database }

const recent_count = 50  // How many of a lane's games or matches a new follower is sent.
const batch_size = 20    // How many are read from the store at a time.

// How many calls of `send_batches` it takes to be sure that a FOLLOW has had all of its lines.
pub const batches_per_follow = recent_count.ceil_div(batch_size)

// For each feed that a client follows, the latest of its updates that the client has been sent.
pub type Follower { last_sent: Map<Feed, Int> = Map() }

pub fn Follower.new() -> Follower { Follower {} }

pub fn Follower.follow(edit self, feed: Feed) {
  recent = store.read_state(database.state(), state => update_before_recent(state, feed))

  // A client that follows the feed already may be further behind, and is still owed those lines.
  @last_sent[feed] = min(recent, @last_sent.get(feed) else recent)
}

pub fn Follower.follows_nothing(self) -> Bool { @last_sent.is_empty() }

// Sends the next batch of each feed, and returns whether the client may still be behind.
pub fn Follower.send_batches(edit self, edit connection: listener.Connection) -> Bool {
  var may_be_behind = false
  for feed, edit sent in @last_sent {
    if send_batch(edit connection, feed, edit sent) == batch_size { may_be_behind = true }
  }

  may_be_behind
}

// The watch is due once a feed has an update that the client hasn't been sent.
pub fn Follower.watch(self) -> saved_state.Watch {
  database.watch(state => @last_sent.any((feed, sent) => has_news(state, feed, sent)))
}

// Returns how many lines it sent.
fn send_batch(edit connection: listener.Connection, feed: Feed, edit sent: Int) -> Size {
  lines = store.read_state(database.state(), state => lines_after(state, feed, sent))
  for (update, line) in lines {
    connection.send("{line}\n")
    sent = update
  }

  lines.size
}

// Returns the update after which just a feed's recent games or matches have changed.
fn update_before_recent(state: State, feed: Feed) -> Int {
  [oldest] = state.updates(feed, :oldest_of_latest(recent_count)) else return 0
  oldest.number - 1
}

fn has_news(state: State, feed: Feed, sent: Int) -> Bool {
  not state.updates(feed, :after(sent, 1)).is_empty()
}

// Returns the next batch of lines, each with its update.
fn lines_after(state: State, feed: Feed, sent: Int) -> List<(Int, Text)> {
  state.updates(feed, :after(sent, batch_size))
    .map(update => (update.number, line_of(state, update.subject)))
}

fn line_of(state: State, subject: Subject) -> Text {
  match subject {
    :game(key, game) => protocol.game_line(key, game)
    :league_match(key, league_match) =>
      protocol.match_line(key, league_match, state.rounds(league_match))
  }
}
