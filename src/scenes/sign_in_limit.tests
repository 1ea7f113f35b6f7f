// Each lane and each captain keeps at most eight signed-in connections.
import tasks
import server/scenarios { close, set_disk_fault, start, wait, write_bytes }
import /src/main { small_size, with_server, with_small_server }
import ./helpers {
  connect_as_lane, connect_captain, connect_terminal, expect_hang_up, expect_replies, g1,
  leave_board_behind, receive, send, show, shown, token_of,
}

with scenarios

fn expect_served(connections: [Text]) {
  for name in connections { expect send(name, "SHOW 7 g") == "ERR no_such_game" }
}

// Names for a run of connections, such as "c1" to "c8".
fn numbered(first: Int, last: Int) -> List<Text> {
  List.filled_by(last - first + 1, at => "c{first + at}")
}

// ## Who has to go

test "a ninth sign-in closes its owner's earliest, and a connection counts from its latest AUTH" {
  with_small_server(() => {
    connect_terminal("8")
    connect_captain("ann")
    for name in numbered(1, 8) { connect_as_lane(name, "7") }
    expect send("c2", "FOLLOW 7") == "OK"
    connect_as_lane("c9", "7")
    expect_hang_up("c1", "", "ERR unavailable")
    connect_as_lane("c10", "7")
    expect_hang_up("c2", "", "ERR unavailable")
    expect_served(numbered(3, 10) + ["8", "ann"])

    connect_as_lane("c3", "7")
    expect_hang_up("guesser", "AUTH lane guess\n", "ERR bad_token")
    expect_served(numbered(3, 10))
    connect_as_lane("c11", "7")
    expect_hang_up("c4", "", "ERR unavailable")

    expect send("c5", "AUTH captain {token_of("bo")}") == "OK"
    close("c6")
    wait(1s)
    for name in ["c12", "c13"] { connect_as_lane(name, "7") }
    expect_served(numbered(7, 13) + ["c3", "c5", "8", "ann"])
  })
}

test "a terminal that never closes a connection shuts nobody out" {
  with_small_server(() => {
    for name in numbered(1, small_size * 3) { connect_as_lane(name, "7") }
    connect_terminal("8")
    connect_captain("ann")
    expect send("c{small_size * 3}", "OPEN 7 g dee ann bo") == "OK"
  })
}

test "a terminal that never reads or closes its connections shuts nobody out" {
  with_small_server(() => {
    connect_terminal("7")
    for number in 1..=50 { expect send("7", "OPENMATCH 7 m{number} ann bo 6 6") == "OK" }

    for name in numbered(1, small_size * 2) {
      connect_as_lane(name, "7")

      // The slow OPEN keeps the replies from being read, so the server stops partway through them.
      set_disk_fault(:slow(100ms))
      requests = "OPEN 7 {name} dee ann bo\n" + "FOLLOWMATCH 7\n".repeat(20)
      expect write_bytes(name, requests, 10ms).bytes() == ""
      wait(500ms)
    }

    connect_terminal("8")
    connect_captain("ann")
  })
}

// A lane and a captain share a name.
table TestOwner | role: Str | token_name: Str {
  lane_seven    | "lane"    | "7"
  lane_eight    | "lane"    | "8"
  captain_seven | "captain" | "captain-7"
}

fn TestOwner.sign_in_line(self) -> Text { "AUTH {@role} {token_of(@token_name)}" }

// What a connection may be doing when its turn to be closed comes.
table Pastime    | sent: Str         | reply: Str {
  silence        | ""                | ""
  follow         | "FOLLOW 7\n"      | "OK\n"
  follow_matches | "FOLLOWMATCH 8\n" | "OK\n"
}

type SignInStep =
  | join(TestOwner, Pastime)
  | sign_in_again(which: u8, TestOwner)
  | mistype(which: u8)
  | hang_up(which: u8)

// The connections that should be open, in the order of their latest sign-ins.
type SignedIn { open: List<(Text, TestOwner)> = [], joined: Int = 0 }

fn SignedIn.sign_in(edit self, connection: Str, owner: TestOwner) {
  expect send(connection, owner.sign_in_line()) == "OK"
  @open.push((copy connection, owner))
  if @open.count(held => held.1 == owner) > 8 {
    earliest = @open.find_where(held => held.1 == owner) else panic("there are nine")
    expect_hang_up(@open.remove(earliest).0, "", "ERR unavailable")
  }
}

fn SignedIn.pick(edit self, which: u8) -> Text { @open.remove(Int(which) % @open.size).0 }

fn SignedIn.take_step(edit self, step: SignInStep) {
  match step {
    :join(owner, pastime) => {
      @joined += 1
      @sign_in("c{@joined}", owner)
      expect write_bytes("c{@joined}", pastime.sent, 100ms).bytes().utf8_lossy() == pastime.reply
    }
    :sign_in_again(which, owner) => @sign_in(@pick(which), owner)
    :mistype(which) => expect_hang_up(@pick(which), "AUTH lane guess\n", "ERR bad_token")
    :hang_up(which) => {
      close(@pick(which))
      wait(1s)
    }
  }
}

test "whoever signs in and however connections end, each owner keeps just its latest eight" (
  pastime: Pastime,
  steps: [SignInStep; 20],
) {
  with_small_server(() => {
    start(["CAPTAINS=7:{token_of("captain-7")}"])
    var signed_in = SignedIn {}
    for _ in 0..8 {
      for owner in TestOwner.all { signed_in.take_step(:join(owner, pastime)) }
    }

    for step in steps { signed_in.take_step(step) }
    expect_served(signed_in.open.map(held => copy held.0))
  })
}

test "when many sign in at once, each gets OK and their owner keeps eight" {
  with_small_server(() => {
    connect_captain("ann")
    endings = simulate(only: [], () => tasks.map(numbered(1, 20), name => {
      reply = send(name, "AUTH lane {token_of("7")}")
      (copy name, ([reply] + receive(name)).join("\n"))
    }))

    expect endings.count(ending => ending.1 == "OK\nERR unavailable") == 12
    kept = endings.filter(ending => ending.1 == "OK").map(ending => copy ending.0)
    expect kept.size == 8
    expect_served(kept + ["ann"])
  })
}

// ## How a connection goes

test "a scoreboard that signs in goes on following, until it has to go" {
  sign_in = "AUTH captain {token_of("ann")}"
  with_server(() => {
    expect_replies([
      ("board", "FOLLOW 7", "OK"),
      ("board", sign_in, "OK"),
      ("7", "OPEN 7 g dee ann bo", "OK"),
    ])
    expect receive("board")
      == ["GAME 7 g bowler=dee captains=ann,bo revision=0 status=playing signed= rolls= totals="]

    for name in numbered(2, 8) { expect send(name, sign_in) == "OK" }
    expect receive("board") == []
    expect send("c9", sign_in) == "OK"
    expect_hang_up("board", "", "ERR unavailable")
  })
}

test "a connection that has to go isn't left to finish its line" {
  with_server(() => {
    expect write_bytes("7", "OPEN 7 g dee ann bo", 100ms).bytes() == ""
    for name in numbered(2, 9) { connect_as_lane(name, "7") }
    expect_hang_up("7", "", "ERR unavailable")
    expect show("GAME 7 g") == "ERR no_such_game"
  })
}

test "a connection that has to go finishes its request, and runs no later line" {
  later = each("", "ROLL 7 g1 2 5", "ROLL 7 g1 2 5\n", "AUTH lane {token_of("7")}\nROLL 7 g1 2 5\n")
  with_server(() => {
    expect send("7", "OPEN 7 g1 dee ann bo") == "OK"
    for name in numbered(2, 8) { connect_as_lane(name, "7") }
    set_disk_fault(:slow(each(3s, 8s)))
    expect write_bytes("7", "ROLL 7 g1 1 4\n{later}", 200ms).bytes() == ""
    connect_as_lane("c9", "7")

    wait(20s)
    expect_hang_up("7", "", "OK\nERR unavailable")
    expect shown(g1, "rolls") == "4"
    expect_served(numbered(2, 9))
  })
}

test "a connection that has to go is first sent all the games that its FOLLOW asked for" {
  with_server(() => {
    for number in 1..=50 { expect send("7", "OPEN 7 g{number} dee ann bo") == "OK" }

    // The slow OPEN leaves the replies unread, so the server stops partway through them.
    set_disk_fault(:slow(1s))
    requests = "OPEN 7 g0 dee ann bo\n" + "FOLLOW 7\n".repeat(100)
    expect write_bytes("7", requests, 200ms).bytes() == ""
    set_disk_fault(:ok)
    wait(5s)
    for name in numbered(2, 9) { connect_as_lane(name, "7") }

    lines = receive("7")
    follows = lines.count(line => line == "OK") - 1
    expect 0 < follows < 100 and lines.count(line => line.starts_with("GAME")) == follows * 50
    expect lines.last() == "ERR unavailable"
  })
}

test "a connection that has to go can't stay on by being far behind" {
  with_server(() => {
    connect_as_lane("board", "8")
    leave_board_behind()
    for number in 2..=200 { expect send("7", "OPEN 7 g{number} eli ann bo") == "OK" }
    for name in numbered(2, 9) { connect_as_lane(name, "8") }

    lines = receive("board")
    expect lines.count(line => line.contains("bowler=eli")) < 100
    expect lines.last() == "ERR unavailable"
  })
}

test "a connection that has to go has 5 seconds to read its lines, and anyone else has a minute" {
  (is_displaced, pause) = each((true, 4s), (true, 6s), (false, 50s))
  with_server(() => {
    connect_as_lane("board", "8")
    leave_board_behind()
    for name in numbered(2, 9) {
      connect_as_lane(name, if is_displaced { "8" } else { "7" })
    }

    wait(pause)
    ending = write_bytes("board", "", 1s)
    expect ending.is_closed() == is_displaced
    expect ending.bytes().ends_with("\nERR unavailable\n") == (pause == 4s)
  })
}
