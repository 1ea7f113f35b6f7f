// Keeps a scoreboard up to date. Nothing is queued for it: it's sent each changed game or match as
// that now stands, so a slow one skips ahead and holds nobody up.
import server/listener
import server/store
import ./admission { Admission }
import ./protocol
import ./state { Feed, State, Subject, database }

const recent_count = 50  // How many of a lane's games or matches a new follower is sent.
const batch_size = 20    // How many are read from the store at a time.

// For each feed that a client follows, the latest of its updates that the client has been sent.
pub type Follower { last_sent: Map<Feed, Int> = Map() }

pub fn Follower.new() -> Follower { Follower {} }

pub fn Follower.follow(edit self, feed: Feed) {
  recent = store.read_state(database.state(), state => update_before_recent(state, feed))

  // A client that follows the feed already may be further behind, and is still owed those lines.
  @last_sent[feed] = min(recent, @last_sent.get(feed) else recent)
}

// Returns the client's next line, and sends it the games and matches that change meanwhile. A
// client that has signed in has a pass, and this fails once that has been displaced.
pub fn Follower.next_line(
  edit self,
  edit connection: listener.Connection,
  max_size: Int,
  admission: Admission,
) -> List<u8> {
  if @last_sent.is_empty() {
    :signed_in(held) = admission else return connection.read_line(max_size)
    return held.read_line(edit connection, max_size)
  }

  var batches = 0
  loop {
    // A read may end the connection, so it comes only once the client has all that it's owed. One
    // that has been displaced is owed just the rest of its FOLLOW, or it might never catch up.
    var may_have_more = false
    for feed in @last_sent.keys() {
      if @send_batch(edit connection, feed) == batch_size { may_have_more = true }
    }

    batches += 1
    must_go = batches * batch_size >= recent_count and admission.is_displaced()
    if may_have_more and not must_go { continue }

    last_sent = @last_sent
    news = database.watch(state => last_sent.any((feed, sent) => has_news(state, feed, sent)))
    connection.mark_idle()
    line = match admission {
      :signed_in(held) =>
        held.read_line_or(edit connection, max_size, news.key, () => news.is_due())
      :newcomer | :seated(_) => connection.read_line_or(max_size, news.key, () => news.is_due())
    }

    return line else continue
  }
}

// Returns how many lines it sent.
fn Follower.send_batch(edit self, edit connection: listener.Connection, feed: Feed) -> Size {
  sent = @last_sent[feed]
  lines = store.read_state(database.state(), state => lines_after(state, feed, sent))
  for (update, line) in lines {
    connection.send("{line}\n")
    @last_sent[feed] = update
  }

  lines.size
}

// Returns the update after which just a feed's recent games or matches have changed.
fn update_before_recent(state: State, feed: Feed) -> Int {
  [oldest] = state.updates(feed, :oldest_of_latest(recent_count)) else return 0
  oldest.number - 1
}

fn has_news(state: State, feed: Feed, sent: Int) -> Bool {
  not state.updates(feed, :after(sent, 1)).is_empty()
}

// Returns the next batch of lines, each with its update.
fn lines_after(state: State, feed: Feed, sent: Int) -> List<(Int, Text)> {
  state.updates(feed, :after(sent, batch_size))
    .map(update => (update.number, line_of(state, update.subject)))
}

fn line_of(state: State, subject: Subject) -> Text {
  match subject {
    :game(key, game) => protocol.game_line(key, game)
    :league_match(key, league_match) =>
      protocol.match_line(key, league_match, state.rounds(league_match))
  }
}
