// Following the games and the matches of a lane.
import tasks
import server/scenarios { kill, set_disk_fault, start, wait, write_bytes }
import /src/main { with_server }
import ./helpers {
  confirm_all, connect_as_lane, connect_captain, connect_terminal, field, finish_match, g1,
  leave_board_behind, m1, nine_nines, receive, reconnect_terminal, send, show, strikes_then,
  subjects,
}

with scenarios

// ## What's sent

test "a scoreboard is sent each change, with only the totals that are settled" {
  with_server(() => {
    expect send("board", "FOLLOW 9\nFOLLOW 7") == "ERR no_such_lane\nOK"
    steps = [
      ("OPEN 7 g1 dee ann bo", ""),
      ("ROLL 7 g1 1 10", ""),
      ("ROLL 7 g1 2 7", ""),
      ("ROLL 7 g1 3 2", "19,28"),
      ("CORRECT 7 g1 4 10,7,3", "20"),
    ]
    for (request, totals) in steps {
      expect send("7", request) == "OK"
      expect receive("board").map(line => field(line, "totals")) == [totals]
    }

    expect send("7", "ROLL 7 g1 3 2\nROLL 7 g1 9 2") == "OK repeat\nERR out_of_order"
    expect receive("board") == []
  })
}

test "a scoreboard hears of just the lanes that it follows" {
  with_server(() => {
    connect_terminal("8")
    expect send("one", "FOLLOW 8") == "OK"
    expect send("both", "FOLLOW 7\nFOLLOW 8") == "OK\nOK"
    expect send("7", "OPEN 7 g1 dee ann bo") == "OK"
    expect send("8", "OPEN 8 g1 eli ann bo") == "OK"
    expect receive("one").map(line => field(line, "bowler")) == ["eli"]
    expect receive("both").map(line => field(line, "bowler")) == ["dee", "eli"]
  })
}

test "a scoreboard is sent just the games and the matches that it follows, when they change" {
  with_server(() => {
    finish_match()
    expect send("board", "FOLLOWMATCH 9\nFOLLOWMATCH 8") == "ERR no_such_lane\nOK"
    expect send("board", "FOLLOWMATCH 7") == "OK\n" + show(m1).trim_prefix("OK ")
    _ = send("board", "FOLLOW 7")
    steps: List<(Text, Text, List<Text>)> = [
      ("8", "CORRECT 8 g1 2 {strikes_then(8)}", ["MATCH 7 m1"]),
      ("7", "CORRECT 7 g1 2 {strikes_then(8)}", ["MATCH 7 m1", "GAME 7 g1"]),
      ("7", "PLACE 7 m1 3 1 ann 1 7/g1+5", ["MATCH 7 m1"]),
      ("7", "PLACE 7 m1 3 1 ann 1 7/g1+5", []),
      ("ann", "SIGN 7 g1 2", ["GAME 7 g1"]),
      ("ann", "SIGNMATCH 7 m1 5", ["MATCH 7 m1"]),
      ("bo", "SIGNMATCH 7 m1 5", ["MATCH 7 m1", "GAME 7 g1"]),
      ("8", "OPENMATCH 8 m1 ann bo 1 1", ["MATCH 8 m1"]),
    ]
    for (client, request, expected) in steps {
      expect send(client, request).starts_with("OK")
      expect subjects(receive("board")) == expected
    }
  })
}

// ## Joining late

test "a late scoreboard gets the latest fifty games, and an older one when it's corrected" {
  with_server(() => {
    for number in 1..=52 {
      expect send("7", "OPEN 7 g{number} b{number} ann bo") == "OK"
    }

    reply = send("board", "FOLLOW 7")
    expect reply.lines()[1..].map(line => field(line, "bowler"))
      == List.filled_by(50, i => "b{i + 3}")
    expect send("7", "CORRECT 7 g1 1 4,5") == "OK"
    expect receive("board").map(line => field(line, "totals")) == ["9"]
  })
}

test "a late scoreboard gets the latest fifty matches, and an older one when its game changes" {
  with_server(() => {
    finish_match()
    for number in 2..=52 { expect send("7", "OPENMATCH 7 m{number} ann bo 1 1") == "OK" }

    lines = send("board", "FOLLOWMATCH 7").lines().map(line => copy line)
    expect subjects(lines[1..]) == List.filled_by(50, i => "MATCH 7 m{i + 3}")
    wait(2h)
    expect send("8", "CORRECT 8 g1 2 4,5") == "OK"
    expect receive("board").map(line => field(line, "scores")) == ["300-9"]
  })
}

test "a late scoreboard gets games and matches in the order of their changes, even after a kill" {
  with_server(() => {
    for id in ["a", "b", "c"] {
      confirm_all("7", ["OPEN 7 {id} dee ann bo", "OPENMATCH 7 {id} ann bo 1 1"])
    }

    confirm_all("7", ["PLACE 7 b 1 1 ann 1 7/a+0", "PLACE 7 a 1 1 ann 1 none", "ROLL 7 a 1 4"])
    kill()
    start([])
    reconnect_terminal("7")
    expect send("7", "RENAME 7 b 1 eli") == "OK"

    for (request, kind) in [("FOLLOW 7", "GAME"), ("FOLLOWMATCH 7", "MATCH")] {
      lines = send("board", request).lines().map(line => copy line)
      expect lines[0] == "OK"
      expect subjects(lines[1..]) == ["{kind} 7 c", "{kind} 7 a", "{kind} 7 b"]
    }
  })
}

type GameCount = Int where 0 <= it <= 70

test "a scoreboard gets all of a lane's latest games before its next line is acted on" (
  counts: [GameCount; 2],
) {
  // The last one ends the connection.
  (next_line, reply) = each(("SHOW 7 g0", "ERR no_such_game"), ("QUIT", "ERR unknown_command"))
  with_server(() => {
    var expected = List<Text>()
    for at, lane in ["7", "8"] {
      connect_terminal(lane)
      ids = List.filled_by(counts[at], i => "g{i + 1}")
      for id in ids { expect send(lane, "OPEN {lane} {id} dee ann bo") == "OK" }
      expected += ["OK"] + ids.last_items(50).map(id => "GAME {lane} {id}")
    }

    lines = send("board", "FOLLOW 7\nFOLLOW 8\n{next_line}").lines()
    expect lines.map(line => copy line.cut_text(" bowler=").0) == expected + [reply]
  })
}

test "a scoreboard that joins as a roll arrives doesn't miss it" {
  with_server(() => {
    expect send("7", "OPEN 7 g1 dee ann bo") == "OK"
    (joined, _) = simulate(
      only: [],
      () => tasks.all(() => send("board", "FOLLOW 7"), () => send("7", "ROLL 7 g1 1 4")),
    )

    later = receive("board")
    latest: Text = later.last() else (joined.lines().last() else "")
    expect field(latest, "rolls") == "4"
  })
}

test "a scoreboard that reconnects can miss a correction, and gets it from SHOW" {
  var requests: List<Text> = ["OPENMATCH 7 m ann bo 6 6"]
  for at in 0..72 {
    spot = "{at / 12 + 1} {["ann", "bo"][at / 6 % 2]} {at % 6 + 1}"
    requests += [
      "OPEN 7 g{at + 1} dee ann bo",
      "CORRECT 7 g{at + 1} 1 {nine_nines},9,0",
      "PLACE 7 m {at + 1} {spot} 7/g{at + 1}+0",
    ]
  }

  with_server(() => {
    confirm_all("7", requests + ["CORRECT 7 g1 2 {strikes_then(10)}"])
    connect_captain("ann")
    expect send("ann", "SIGNMATCH 7 m 73") == "OK"

    lines = send("board", "FOLLOW 7").lines().map(line => copy line)
    expect subjects(lines[1..]) == List.filled_by(50, at => "GAME 7 g{at + 23}")
    game = send("board", "SHOW 7 g1")
    expect game.contains(" revision=2 status=finished signed=ann ") and game.ends_with(",300")
  })
}

// ## Falling behind

test "a scoreboard that falls behind holds nobody up, and skips to each game's latest state" {
  with_server(() => {
    leave_board_behind()
    expect send("7", "OPEN 7 g2 eli ann bo\nROLL 7 g2 1 4\nROLL 7 g2 2 5") == "OK\nOK\nOK"
    expect send("7", "CORRECT 7 g1 901 {strikes_then(9)}") == "OK"
    latest = ["g2", "g1"].map(id => copy show("GAME 7 {id}").trim_prefix("OK "))

    // It gets what was already on its way, in order, and then one line for each game.
    lines = receive("board")
    expect lines.last_items(2) == latest
    revisions = lines[..lines.size - 2].map(line => field(line, "revision").to_int() else -1)
    expect revisions.size < 900 and revisions == List.filled_by(revisions.size, i => i)
  })
}

test "a scoreboard that follows a lane again while it's behind misses no game" {
  with_server(() => {
    leave_board_behind()
    for number in 2..=100 {
      expect send("7", "OPEN 7 g{number} b{number} ann bo") == "OK"
    }

    reply = send("board", "FOLLOW 7")
    bowlers = reply.lines().filter(line => line != "OK").map(line => field(line, "bowler"))
    expect Set.of(bowlers).size == 100

    // Once it has caught up, following again gets it just the latest fifty.
    expect send("board", "FOLLOW 7").lines().size == 1 + 50
  })
}

test "a FOLLOW that was waiting to be read while a scoreboard fell behind makes it miss no game" {
  with_server(() => {
    // The slow OPEN keeps the replies from being read yet, so the server stops partway through
    // them.
    connect_as_lane("board", "7")
    set_disk_fault(:slow(1s))
    requests = "OPEN 7 g1 {"d".repeat(64)} ann bo\n" + "FOLLOW 7\n".repeat(2_000)
    expect write_bytes("board", requests, 200ms).bytes() == ""
    set_disk_fault(:ok)
    wait(5s)

    for number in 2..=100 {
      expect send("7", "OPEN 7 g{number} b{number} ann bo") == "OK"
    }

    bowlers = receive("board").filter(line => line != "OK").map(line => field(line, "bowler"))
    expect Set.of(bowlers).size == 100
  })
}

test "a scoreboard that falls behind misses no match, even if it follows them again" {
  with_server(() => {
    expect send("board", "FOLLOWMATCH 7") == "OK"
    leave_board_behind()
    for number in 1..=100 { expect send("7", "OPENMATCH 7 m{number} ann bo 1 1") == "OK" }

    lines = send("board", "FOLLOWMATCH 7").lines().filter(line => line.starts_with("MATCH"))
    expect Set.of(subjects(lines.map(line => copy line))).size == 100
  })
}

test "a scoreboard that leaves its lines unread for a minute is disconnected" {
  with_server(() => {
    leave_board_behind()
    wait(61s)
    expect write_bytes("board", "", 1s).is_closed()
  })
}
