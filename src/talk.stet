// Handles one connection. A change gets its reply only once it's on disk.
import error
import net
import tasks
import server/listener
import server/rules
import server/saved_state
import server/store
import ./access { Caller, Roster }
import ./admission { Admission }
import ./following { Follower }
import ./game { Outcome }
import ./protocol { Request }
import ./refusal { Refusal }
import ./seats
import ./state { Change, State, database }

const max_line_size = 1_024

pub const options: listener.Options = listener.Options {
  request_read_timeout: 30s,
  memory_per_connection: 64 << 10,
  shutdown_timeout: 4s,
}

type Session {
  admission: Admission = :newcomer,
  follower: Follower = Follower(),
  alarm: tasks.Notify,  // What a read waits on while the client follows nothing.
}

pub fn handle_connection(edit connection: listener.Connection, roster: Roster) {
  // A change is made in the name of a token that this connection gave, or else as a visitor.
  claim before change(_, caller, _) { is_signed_in_as(caller) }

  // No sign-in outlasts a later AUTH line, whatever is wrong with that line.
  claim before change(_, caller, _) { has_signed_in_since_each_auth(caller) }

  // The token that's checked is the one on the AUTH line that was just read.
  claim before Roster.identify(_, _, _, token) {
    last Session.next_line returned line and words_of(line) is ["AUTH", _, word] and word == token
  }

  // It can't read the tokens, which are in the environment. The roster has only their hashes.
  claim never uses Env

  var session = Session { alarm: tasks.Notify.new() }
  loop {
    invariant has_signed_in_since_each_auth(session.admission.caller())

    session.take_turn(edit connection, roster) catch e {
      refusal = match e {
        listener.EndReason(reason) => fail reason
        Refusal(reason) => reason
        error.Error(failure) => {
          Log.line("the store failed: {failure}")
          Refusal.unavailable
        }
      }

      connection.send("{protocol.refusal_line(refusal)}\n")
      return
    }
  }
}

spec fn is_signed_in_as(caller: Caller) -> Bool {
  caller is :visitor or any Roster.identify(_, _, _, _) returned owner { owner == caller }
}

spec fn has_signed_in_since_each_auth(caller: Caller) -> Bool {
  after Session.next_line(_, _) returned line {
    if words_of(line).first() == "AUTH" { last Roster.identify returned owner and owner == caller }
  }
}

spec fn words_of(line: [u8]) -> List<Str> {
  text = line.utf8_lossy()
  if text.size <= Size.max_items() { text.words().list() } else { [] }  // No real text is longer.
}

// Reads a line and answers it. A failure ends the connection.
fn Session.take_turn(edit self, edit connection: listener.Connection, roster: Roster) {
  connection.mark_idle()  // A shutdown doesn't wait for a connection that is between requests.
  line = @next_line(edit connection)

  // A visitor needs a seat for any line but an AUTH, which signs it in or ends the connection.
  if @admission is :newcomer and not protocol.is_sign_in(line) {
    @admission = :seated(seats.find_seat())
  }

  reply = @respond(edit connection, roster, protocol.parse(line)) catch Refusal(reason) {
    // Otherwise a mistyped AUTH would leave its sender acting as whoever signed in before.
    if reason.ends_connection or protocol.is_sign_in(line) { fail reason }
    protocol.refusal_line(reason)
  }

  connection.send("{reply}\n")
}

// ## Reading a request

fn Session.next_line(edit self, edit connection: listener.Connection) -> List<u8> {
  claim @admission.caller() == (old @admission).caller()

  if not @follower.follows_nothing() { return @follow_until_line(edit connection) }
  if @admission is not :signed_in(_) { return connection.read_line(max_line_size) }
  loop {
    return @read_line_or(edit connection, @alarm, () => false) else continue
  }
}

// Sends the client the games and matches that change, until its next line arrives.
fn Session.follow_until_line(edit self, edit connection: listener.Connection) -> List<u8> {
  var batches = 0
  loop {
    // A read may end the connection, so it comes only once the client has all that it's owed.
    may_be_behind = @follower.send_batches(edit connection)
    batches += 1
    if may_be_behind and @may_catch_up(batches) { continue }

    news = @follower.watch()
    connection.mark_idle()
    return @read_line_or(edit connection, news.key, () => news.is_due()) else continue
  }
}

// A displaced client is owed just the rest of its FOLLOW, or it could stay on by being far behind.
fn Session.may_catch_up(self, batches_sent: Int) -> Bool {
  batches_sent < following.batches_per_follow or not @admission.is_displaced()
}

// Reads as a Connection's own method does, but fails once the connection has been displaced, even
// if a line has arrived.
fn Session.read_line_or(
  self,
  edit connection: listener.Connection,
  key: tasks.Notify,
  test: concurrent nonblocking fn() -> Bool,
) -> List<u8>? {
  @admission.set_alarm(key)
  line = connection.read_line_or(max_line_size, key, () => test() or @admission.is_displaced())
  if @admission.is_displaced() { fail Refusal.unavailable }
  line
}

// ## Answering it

fn Session.respond(
  edit self,
  edit connection: listener.Connection,
  roster: Roster,
  request: Request,
) -> Text {
  // The token that's checked and the change that's made are the ones in the request.
  claim before Roster.identify(_, _, role, token) { request == :authenticate(role, token) }
  claim before change(_, _, asked) { request == :change(asked) }

  // Nothing refuses a change without asking the saved games, which alone know if it has counted.
  claim if request is :change(_) { saved_state.Database.change called }

  // Nothing confirms a change without making it.
  claim if succeeds and request is :change(_) { change returned result }

  match request {
    :authenticate(role, token) => {
      @admission.sign_in(roster.identify(connection.socket, role, token), connection.socket)
      connection.idle_timeout = forever  // A lane can be quiet for hours.
      "OK"
    }
    :change(asked) => change(roster, @admission.caller(), asked)
    :show(key) => {
      game = store.read_state(database.state(), state => state.game(key))
      "OK {protocol.game_line(key, game)}"
    }
    :show_match(key) => store.read_state(database.state(), state => {
      league_match = state.league_match(key)
      "OK {protocol.match_line(key, league_match, state.rounds(league_match))}"
    })
    :follow(feed) => {
      roster.check_lane(feed.lane)
      @follower.follow(feed)
      connection.idle_timeout = forever  // A scoreboard only listens.
      "OK"
    }
  }
}

fn change(roster: Roster, caller: Caller, asked: Change) -> Text {
  // The saved games are given this command and no other, and it's confirmed only if they took it.
  claim before State.run(_, known, by, at, given) {
    identical(known, roster) and by == caller and asked == :to_game(at, given)
  }

  claim before State.run_match(_, known, by, at, given) {
    identical(known, roster) and by == caller and asked == :to_match(at, given)
  }

  claim saved_state.Database.change called
  claim if succeeds { saved_state.Database.change returned _ }
  claim if succeeds {
    match asked {
      :to_game(_, _) => any State.run(_, _, _, _, _) returned outcome { confirms(result, outcome) }
      :to_match(_, _) => any State.run_match(_, _, _, _, _) returned outcome {
        confirms(result, outcome)
      }
    }
  }

  outcome = database.change(rules.no_caller(), (state, _) => match asked {
    :to_game(key, command) => state.run(roster, caller, key, command)
    :to_match(key, command) => state.run_match(roster, caller, key, command)
  })

  protocol.outcome_line(outcome)
}

spec fn confirms(reply: Str, outcome: Outcome) -> Bool {
  reply == if outcome is :applied { "OK" } else { "OK repeat" }
}

pub fn send_goodbye(socket: net.Conn, reason: listener.EndReason) {
  refusal: Refusal = match reason {
    :full => :unavailable
    :too_long => :too_long
    :draining | :idle | :stopped(_) | :closed | :aborted => return
  }

  _ = Net.write(socket, "{protocol.refusal_line(refusal)}\n")
}
