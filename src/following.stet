// Keeps a scoreboard up to date. Nothing is queued for it: it's sent each changed game as that now
// stands, so a slow one skips ahead and holds nobody up.
import server/listener
import server/store
import ./names { Name }
import ./protocol
import ./state { database }

const recent_games = 50  // How many of a lane's games a new follower is sent.
const batch_size = 20    // How many games are read from the store at a time.

// For each lane that a client follows, the latest of its updates that the client has been sent.
pub type Follower { last_sent: Map<Name, Int> = Map() }

pub fn Follower.new() -> Follower { Follower {} }

pub fn Follower.follow(edit self, lane: Name) {
  recent =
    store.read_state(database.state(), state => state.update_before_latest(lane, recent_games))

  // A client that follows the lane already may be further behind, and is still owed those games.
  @last_sent[lane] = min(recent, @last_sent.get(lane) else recent)
}

// Returns the client's next line, and sends it the games that change meanwhile.
pub fn Follower.next_line(
  edit self,
  edit connection: listener.Connection,
  max_size: Int,
) -> List<u8> {
  if @last_sent.is_empty() { return connection.read_line(max_size) }
  loop {
    // A read may end the connection, so it comes only once the client has all that it's owed.
    var may_have_more = false
    for lane in @last_sent.keys() {
      if @send_batch(edit connection, lane) == batch_size { may_have_more = true }
    }

    if may_have_more { continue }

    last_sent = @last_sent
    news = database.watch(state => last_sent.any((lane, sent) => state.latest_update(lane) > sent))
    connection.mark_idle()
    return connection.read_line_or(max_size, news.key, () => news.is_due()) else continue
  }
}

// Returns how many games it sent.
fn Follower.send_batch(edit self, edit connection: listener.Connection, lane: Name) -> Size {
  sent = @last_sent[lane]
  sheets = store.read_state(database.state(), state => state.updated_after(lane, sent, batch_size))
  for (key, sheet) in sheets {
    connection.send("{protocol.game_line(key, sheet.game)}\n")
    @last_sent[lane] = sheet.update
  }

  sheets.size
}
