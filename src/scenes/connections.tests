// When a connection is closed, and who gets in when the server is full.
import tasks
import server/scenarios { checkpoint, close, send_sigterm, wait, write_bytes }
import /src/main { small_size, with_server, with_small_server }
import ./helpers {
  connect_as_lane, connect_captain, connect_terminal, expect_hang_up, expect_replies, finish_game,
  g1, receive, send, show, token_of,
}

with scenarios

// ## Timeouts

test "a quiet terminal and a quiet scoreboard stay connected" {
  with_server(() => {
    expect send("board", "FOLLOW 7") == "OK"
    wait(2h)
    expect send("7", "OPEN 7 g1 dee ann bo") == "OK"
    expect receive("board").size == 1
  })
}

test "a connection that hasn't signed in or followed a lane is closed after a minute of silence" {
  with_server(() => {
    expect send("stranger", each("SHOW 7 g1", "FOLLOW 9", "SIGN 7 g1 1")).starts_with("ERR")
    connect_captain("ann")
    expect not write_bytes("stranger", "", 59s).is_closed()

    ending = write_bytes("stranger", "", 2s)
    expect ending.is_closed() and ending.bytes() == ""

    wait(5s)
    expect send("ann", "SHOW 7 g1") == "ERR no_such_game"
  })
}

test "a connection that never sends anything is closed after a minute" {
  with_server(() => {
    expect not write_bytes("silent", "", 59s).is_closed()
    expect write_bytes("silent", "", 2s).is_closed()
  })
}

test "a line that's left unfinished for 30 seconds closes the connection, and isn't run" {
  with_server(() => {
    expect not write_bytes("7", "OPEN 7 g1 dee ann bo", 29s).is_closed()
    expect write_bytes("7", "", 2s).is_closed()
    expect show(g1) == "ERR no_such_game"
  })
}

// ## Lines

test "a line that isn't a command closes the connection, and the lines after it aren't run" {
  with_server(() => {
    expect_hang_up("stranger", "OPEN\r\nHELLO\nOPEN\n", "ERR bad_arguments\nERR unknown_command")
    expect send("long", "x".repeat(1_025)) == "ERR too_long"
  })
}

test "spaces and tabs only separate words, but an empty line or a lowercase verb isn't a command" {
  line = each("", "show 7 g")
  with_server(() => {
    expect send("viewer", " SHOW\t7  g \r") == "ERR no_such_game"
    expect_hang_up("viewer", "{line}\nSHOW 7 g\n", "ERR unknown_command")
  })
}

test "leading zeros don't change a number, but they do change a name" {
  with_server(() => {
    expect_replies([
      ("7", "OPEN 7 g dee ann bo", "OK"),
      ("7", "ROLL 7 g 01 07", "OK"),
      ("7", "OPENMATCH 7 m ann bo 01 01", "OK"),
      ("7", "PLACE 7 m 01 01 ann 01 absent+007", "OK"),
      ("7", "ROLL 7 g 1 7", "OK repeat"),
      ("7", "OPENMATCH 7 m ann bo 1 1", "OK repeat"),
      ("7", "PLACE 7 m 1 1 ann 1 absent+7", "OK repeat"),
      ("7", "SHOW 07 g", "ERR no_such_game"),
      ("7", "ROLL 7 g 00 1", "ERR bad_arguments"),
      ("7", "PLACE 7 m 00 1 ann 1 none", "ERR bad_arguments"),
    ])
    expect show("MATCH 7 m")
      == "OK MATCH 7 m captains=ann,bo placed=1 revision=1 status=playing signed= "
        + "scores=7-0 points=0-0 places=absent+7:none"
  })
}

// ## Shutting down

test "a shutdown doesn't wait for an idle client" {
  with_server(() => {
    expect send("7", "OPEN 7 g1 dee ann bo") == "OK"
    expect send("board", "FOLLOW 8") == "OK"
    since = checkpoint()
    send_sigterm()
    expect since.exit_codes() == [0]
    elapsed_ms = checkpoint().at - since.at
    expect elapsed_ms < 1000
  })
}

// ## A full server

// What a client without a token can do.
table Intrusion | sent: Str {
  silence       | ""
  half_a_line   | "AUTH lane "
  follow        | "FOLLOW 7\n"
  follow_wrong  | "FOLLOW 9\n"
  show          | "SHOW 7 g1\n"
  change        | "ROLL 7 g1 1 4\n"
  malformed     | "ROLL\n"
  no_token      | "AUTH lane\n"
  wrong_token   | "AUTH lane guess\n"
}

test "however many strangers connect, and whatever they send, a game can be scored and signed" (
  intrusions: [Intrusion; 3],
) {
  with_small_server(() => {
    for number in 0..small_size * 3 {
      _ = write_bytes("stranger{number}", intrusions[number % 3].sent, 100ms)
    }

    connect_terminal("7")
    finish_game()
    for name in ["ann", "bo"] { expect send(name, "SIGN 7 g1 1") == "OK" }
  })
}

test "scoreboards that arrive at once get three quarters of the connections, and no more" {
  with_small_server(() => {
    replies = simulate(only: [], () => tasks.map_index(32, i => send("board{i}", "FOLLOW 7")))
    expect replies.count(reply => reply == "OK") == 30
    expect replies.count(reply => reply == "ERR unavailable") == 2
  })
}

test "a visitor makes room for one other when it signs in or its connection ends" {
  with_small_server(() => {
    for number in 0..30 { expect send("board{number}", "FOLLOW 7") == "OK" }
    expect_hang_up("early", "FOLLOW 7\n", "ERR unavailable")

    // A visitor that's already there needs no more room.
    expect send("board0", "SHOW 7 g1") == "ERR no_such_game"

    match each("leave", "sign in", "misspeak", "stall") {
      "leave" => close("board0")
      "sign in" => connect_as_lane("board0", "7")
      "misspeak" => expect send("board0", "HELLO") == "ERR unknown_command"
      else => expect write_bytes("board0", "SHOW", 31s).is_closed()
    }

    wait(1s)
    expect send("next", "FOLLOW 7") == "OK"
    expect send("late", "FOLLOW 7") == "ERR unavailable"
  })
}

test "a mistyped sign-in is told so even when there's no room for another visitor" {
  with_small_server(() => {
    for number in 0..30 { expect send("board{number}", "FOLLOW 7") == "OK" }
    expect_hang_up("new", "AUTH captain\n", "ERR bad_arguments")
  })
}

test "clients that have signed in can use every connection, even to follow a lane" {
  owners = [("lane", "7"), ("lane", "8"), ("captain", "ann"), ("captain", "bo"), ("captain", "cy")]
  with_small_server(() => {
    for number in 0..small_size {
      (role, name) = owners[number % owners.size]
      expect send("client{number}", "AUTH {role} {token_of(name)}\nFOLLOW 7") == "OK\nOK"
    }

    for number in 0..small_size {
      expect send("client{number}", "SHOW 7 g1") == "ERR no_such_game"
    }
  })
}
