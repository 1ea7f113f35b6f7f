// These tests run the real main on a simulated network, disk and clock.
import server/scenarios { checkpoint, power_loss, send_sigterm, start, write_bytes }

with scenarios

fn with_server(scenario: fn()) {
  scenarios.run(main, settings: ["--listen", "127.0.0.1:8090"], scenario)
}

// Sends a line on the named connection, which stays open. Returns what arrives, if anything does.
fn send(connection: Str, line: Str) -> Text {
  write_bytes(connection, "{line}\n", 10s).bytes().utf8_lossy().trim_end()
}

test "a game is opened once, and outlasts a power cut" {
  with_server(() => {
    expect send("lane", "OPEN 7 g1 dee ann ann") == "ERR same_captain"
    expect send("lane", "OPEN 7 g1 dee ann bo") == "OK"

    power_loss()
    start([])
    expect send("again", "OPEN 7 g1 dee ann bo") == "OK repeat"
    expect send("again", "OPEN 7 g1 eli ann bo") == "ERR id_in_use"
  })
}

test "a line that isn't a command closes the connection, and the lines after it aren't run" {
  with_server(() => {
    reply = write_bytes("stranger", "OPEN\r\nHELLO\nOPEN\n", 1s)
    expect reply.bytes() == "ERR bad_arguments\nERR unknown_command\n"
    expect reply.is_closed()
    expect send("long", "x".repeat(1_025)) == "ERR too_long"
  })
}

test "a shutdown doesn't wait for an idle client" {
  with_server(() => {
    expect send("lane", "OPEN 7 g1 dee ann bo") == "OK"
    since = checkpoint()
    send_sigterm()
    expect since.exit_codes() == [0]
    elapsed_ms = checkpoint().at - since.at
    expect elapsed_ms < 1000
  })
}
