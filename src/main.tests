// The two ways to run the real main on a simulated network, disk and clock. The tests that do so
// are in scenes/, with a file for each subject.
import server/scenarios
import ./scenes/helpers { connect_terminal, token_of }

with scenarios

fn server_settings() -> List<Text> {
  lanes = "LANES=7:{token_of("7")},8:{token_of("8")}"
  captains = "CAPTAINS=ann:{token_of("ann")},bo:{token_of("bo")},cy:{token_of("cy")}"
  ["--listen", "127.0.0.1:8090", lanes, captains]
}

// Starts the server, with lane 7's terminal signed in.
pub fn with_server(scenario: fn()) {
  scenarios.run(main, settings: server_settings().map(setting => setting[..]), () => {
    connect_terminal("7")
    scenario()
  })
}

pub const small_size = 40

fn small_main() -> u8 {
  run(listener.Options { ..talk.options, max_connections: small_size }) catch _ { return 1 }
  0
}

pub fn with_small_server(scenario: fn()) {
  scenarios.run(small_main, settings: server_settings().map(setting => setting[..]), scenario)
}
