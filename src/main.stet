// LANES=LANE:TOKEN,… CAPTAINS=NAME:TOKEN,… lanescore --listen HOST:PORT
//
// Collects bowling rolls from lane terminals, publishes frame totals, and locks each game when both
// captains have signed it. README.md has the settings and the messages.
import cli
import net
import system
import tasks
import server/listener
import server/saved_state
import server/saved_state_disk
import ./access { Roster }
import ./seats { Seats, Stand }
import ./sign_ins { Register, SignIns }
import ./state { database }
import ./talk

// No code goes round the functions whose claims say who may change a game or a match, and how.
claim never uses talk.change except [talk.handle_connection]
claim never uses saved_state.Database.change except [talk.change]
claim never uses state.State.save except [state.State.run, state.State.run_match]
claim never uses state.State.save_match except [state.State.run, state.State.run_match]

data Options is cli.Cli {
  listen: net.Address,  // where terminals, captains and scoreboards connect
}

fn serve(address: net.Address, limits: listener.Options, roster: Roster) {
  has_listened = listener.serve(
    address.host,
    address.port,
    limits,
    port => Console.line("listening on {address.line_with_port(port)}"),
    connection => talk.handle_connection(edit connection, roster),
    talk.send_goodbye,
    background: sign_ins.close_stuck_connections,
  )
  if not has_listened { tasks.quit(1) }
}

fn run(limits: listener.Options) {
  system.private_file_modes()  // so that this machine's other users can't read what it saves
  options = cli.read<Options>("lanescore")
  roster = access.load_roster()
  with saved_state.Store = saved_state_disk.open(database),
      Seats = Stand(limits.effective_max_connections()),
      SignIns = Register() {
    database.upkeep().run(() => serve(options.listen, limits, roster))
  }
}

fn main() { run(talk.options) }
