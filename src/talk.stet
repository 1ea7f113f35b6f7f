// Handles one connection. A change gets its reply only once it's on disk.
import error
import net
import server/listener
import server/rules
import server/store
import ./protocol { Request }
import ./refusal { Refusal }
import ./state { database }

const max_line_size = 1_024

pub const options: listener.Options = listener.Options {
  request_read_timeout: 30s,
  shutdown_timeout: 4s,
}

pub fn handle_connection(edit connection: listener.Connection) {
  loop {
    connection.mark_idle()  // A shutdown doesn't wait for a connection that is between requests.
    line = connection.read_line(max_line_size)
    reply = respond(protocol.parse(line)) catch e {
      match e {
        Refusal(reason) => {
          connection.send("{protocol.refusal_line(reason)}\n")

          // The client may be speaking another protocol, so its later lines mustn't be run.
          if reason is :unknown_command { return }
          continue
        }
        error.Error(failure) => {
          Log.line("the store failed: {failure}")
          return connection.send("ERR unavailable\n")
        }
      }
    }

    connection.send("{reply}\n")
  }
}

fn respond(request: Request) -> Text {
  match request {
    :change(key, command) => {
      outcome = database.change(rules.no_caller(), (state, _) => state.run(key, command))
      protocol.outcome_line(outcome)
    }
    :show(key) => {
      protocol.game_line(key, store.read_state(database.state(), state => state.game(key)))
    }
  }
}

pub fn send_goodbye(socket: net.Conn, reason: listener.EndReason) {
  match reason {
    :full => _ = Net.write(socket, "ERR unavailable\n")
    :too_long => _ = Net.write(socket, "ERR too_long\n")
    :draining | :idle | :stopped(_) | :closed | :aborted => {}
  }
}
