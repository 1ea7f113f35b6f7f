// Handles one connection. A change gets its reply only once it's on disk.
import error
import net
import server/listener
import server/rules
import server/store
import ./access { Caller, Roster }
import ./following { Follower }
import ./names { GameKey }
import ./protocol { Request }
import ./refusal { Refusal }
import ./state { Command, database }

const max_line_size = 1_024

pub const options: listener.Options = listener.Options {
  request_read_timeout: 30s,
  memory_per_connection: 64 << 10,
  shutdown_timeout: 4s,
}

type Session { caller: Caller = :visitor, follower: Follower = Follower() }

pub fn handle_connection(edit connection: listener.Connection, roster: Roster) {
  var session = Session {}
  loop {
    session.take_turn(edit connection, roster) catch e {
      refusal = match e {
        listener.EndReason(reason) => fail reason
        Refusal(reason) => reason
        error.Error(failure) => {
          Log.line("the store failed: {failure}")
          Refusal.unavailable
        }
      }

      connection.send("{protocol.refusal_line(refusal)}\n")
      if refusal.ends_connection { return }
    }
  }
}

fn Session.take_turn(edit self, edit connection: listener.Connection, roster: Roster) {
  connection.mark_idle()  // A shutdown doesn't wait for a connection that is between requests.
  line = @follower.next_line(edit connection, max_line_size)
  reply = @respond(edit connection, roster, protocol.parse(line))
  connection.send("{reply}\n")
}

fn Session.respond(
  edit self,
  edit connection: listener.Connection,
  roster: Roster,
  request: Request,
) -> Text {
  match request {
    :authenticate(role, token) => {
      @caller = roster.identify(connection.socket, role, token)
      connection.idle_timeout = forever  // A lane can be quiet for hours.
      "OK"
    }
    :change(key, command) => change(roster, @caller, key, command)
    :show(key) => {
      game = store.read_state(database.state(), state => state.game(key))
      "OK {protocol.game_line(key, game)}"
    }
    :follow(lane) => {
      roster.check_lane(lane)
      @follower.follow(lane)
      connection.idle_timeout = forever  // A scoreboard only listens.
      "OK"
    }
  }
}

fn change(roster: Roster, caller: Caller, key: GameKey, command: Command) -> Text {
  // A game with a misspelled captain could never be signed.
  if command is :open(lineup) {
    roster.check_captain(lineup.home)
    roster.check_captain(lineup.away)
  }

  outcome = database.change(rules.no_caller(), (state, _) => state.run(caller, key, command))
  protocol.outcome_line(outcome)
}

pub fn send_goodbye(socket: net.Conn, reason: listener.EndReason) {
  refusal: Refusal = match reason {
    :full => :unavailable
    :too_long => :too_long
    :draining | :idle | :stopped(_) | :closed | :aborted => return
  }

  _ = Net.write(socket, "{protocol.refusal_line(refusal)}\n")
}
