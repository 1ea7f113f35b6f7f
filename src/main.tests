// These tests run the real main on a simulated network, disk and clock.
import tasks
import server/scenarios { checkpoint, close, power_loss, send_sigterm, start, write_bytes }

with scenarios

fn with_server(scenario: fn()) {
  scenarios.run(main, settings: ["--listen", "127.0.0.1:8090"], scenario)
}

// Sends a line on the named connection, which stays open. Returns what arrives, if anything does.
fn send(connection: Str, line: Str) -> Text {
  write_bytes(connection, "{line}\n", 10s).bytes().utf8_lossy().trim_end()
}

// Returns a field of a GAME line.
fn field(line: Str, name: Str) -> Text {
  word = line.words().first_where(word => word.starts_with("{name}=")) else panic("no such field")
  word.trim_prefix("{name}=")
}

// Returns a field of lane 7's game g1, as anyone can see it.
fn shown(name: Str) -> Text { field(send("viewer", "SHOW 7 g1"), name) }

test "a game is opened once, and outlasts a power cut" {
  with_server(() => {
    expect send("lane", "OPEN 7 g1 dee ann ann") == "ERR same_captain"
    expect send("lane", "OPEN 7 g1 dee ann bo") == "OK"

    power_loss()
    start([])
    expect send("again", "OPEN 7 g1 dee ann bo") == "OK repeat"
    expect send("again", "OPEN 7 g1 eli ann bo") == "ERR id_in_use"
  })
}

test "a strike's total is shown once its two bonus rolls are in" {
  with_server(() => {
    expect send("lane", "ROLL 7 g1 1 10") == "ERR no_such_game"
    expect send("viewer", "SHOW 7 g1") == "ERR no_such_game"
    expect send("lane", "OPEN 7 g1 dee ann bo\nROLL 7 g1 1 10\nROLL 7 g1 2 7") == "OK\nOK\nOK"
    expect shown("totals") == ""
    expect send("lane", "ROLL 7 g1 3 3") == "OK"
    expect shown("totals") == "20"
  })
}

test "a correction updates the totals before and after it, and withdraws any that it unsettles" {
  with_server(() => {
    expect send("lane", "OPEN 7 g1 dee ann bo\nCORRECT 7 g1 1 10,10,4,2,3,3") == "OK\nOK"
    expect shown("totals") == "24,40,46,52"
    expect send("lane", "CORRECT 7 g1 2 10,10,5,2,3,3") == "OK"
    expect shown("totals") == "25,42,49,55"
    expect send("lane", "CORRECT 7 g1 3 10,10,5,2,3,7") == "OK"
    expect shown("totals") == "25,42,49"
    expect send("lane", "CORRECT 7 g1 4 none") == "OK"
    expect shown("totals") == ""
  })
}

test "a roll that's resent after a dropped connection counts once" {
  with_server(() => {
    expect send("lane", "OPEN 7 g1 dee ann bo") == "OK"

    // The line may have arrived whole, or been cut where it looks like a roll of one pin.
    sent = each("ROLL 7 g1 1 10\n", "ROLL 7 g1 1 1")
    _ = write_bytes("lane", sent, 1ms)
    close("lane")
    expect send("lane", "ROLL 7 g1 1 10") == if sent.ends_with("\n") { "OK repeat" } else { "OK" }
    expect shown("rolls") == "10"
  })
}

test "a roll that arrives on two connections at once counts once" {
  with_server(() => {
    expect send("lane", "OPEN 7 g1 dee ann bo") == "OK"
    replies =
      simulate(only: [], () => tasks.map(["lane", "new"], name => send(name, "ROLL 7 g1 1 4")))
    expect replies.sorted() == ["OK", "OK repeat"]
    expect shown("rolls") == "4"
  })
}

test "a line that isn't a command closes the connection, and the lines after it aren't run" {
  with_server(() => {
    reply = write_bytes("stranger", "OPEN\r\nHELLO\nOPEN\n", 1s)
    expect reply.bytes() == "ERR bad_arguments\nERR unknown_command\n"
    expect reply.is_closed()
    expect send("long", "x".repeat(1_025)) == "ERR too_long"
  })
}

test "a shutdown doesn't wait for an idle client" {
  with_server(() => {
    expect send("lane", "OPEN 7 g1 dee ann bo") == "OK"
    since = checkpoint()
    send_sigterm()
    expect since.exit_codes() == [0]
    elapsed_ms = checkpoint().at - since.at
    expect elapsed_ms < 1000
  })
}
