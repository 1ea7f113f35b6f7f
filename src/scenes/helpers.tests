// What the scenes in this folder share. main.tests has the two ways to start the server.
import server/scenarios { close, power_loss, start, write_bytes, write_bytes_until }

with scenarios

// ## Sending and receiving

// Sends a line on the named connection, which stays open. Returns what arrives, if anything does.
pub fn send(connection: Str, line: Str) -> Text {
  write_bytes(connection, "{line}\n", 10s).bytes().utf8_lossy().trim_end()
}

pub fn receive(connection: Str) -> List<Text> {
  write_bytes(connection, "", 1s).bytes().utf8_lossy().lines().map(line => copy line)
}

// Sends each request from its client, and checks the reply.
pub fn expect_replies(requests: [(Str, Str, Str)]) {
  for (client, request, reply) in requests { expect send(client, request) == reply }
}

// Sends the requests in one write, and waits through any pauses until each has its OK.
pub fn confirm_all(connection: Str, requests: [Text]) {
  expected = "OK\n".repeat(requests.size)
  reply = write_bytes_until(
    connection,
    requests.join("\n") + "\n",
    60s,
    it => it.bytes().size >= expected.size,
  )
  expect reply.bytes().utf8_lossy() == expected
}

// Sends `sent` in one write. The server has to send just `last_lines`, and close the connection.
pub fn expect_hang_up(connection: Str, sent: [u8], last_lines: Str) {
  ending = write_bytes(connection, sent, 1s)
  expect ending.bytes().utf8_lossy() == "{last_lines}\n"
  expect ending.is_closed()
}

// ## Connecting

pub fn token_of(name: Str) -> Text { "the-secret-token-of-{name}" }

// A terminal's connection has its lane's name, such as "7", and a captain's has the captain's.
pub fn connect_terminal(lane: Str) { connect_as_lane(lane, lane) }

pub fn connect_captain(name: Str) { expect send(name, "AUTH captain {token_of(name)}") == "OK" }

pub fn reconnect_terminal(lane: Str) {
  close(lane)
  connect_terminal(lane)
}

// Signs in any other connection with a lane's token.
pub fn connect_as_lane(connection: Str, lane: Str) {
  expect send(connection, "AUTH lane {token_of(lane)}") == "OK"
}

pub const clients: List<Text> = ["7", "8", "ann", "bo", "cy", "stranger"]

// Signs in both terminals and all three captains, and connects "board", which follows everything.
pub fn connect_everyone() {
  for lane in ["7", "8"] { connect_terminal(lane) }
  for name in ["ann", "bo", "cy"] { connect_captain(name) }
  _ = send("board", "FOLLOW 7\nFOLLOW 8\nFOLLOWMATCH 7\nFOLLOWMATCH 8")
  for name in ["stranger", "viewer"] { expect send(name, "SHOW 7 g0") == "ERR no_such_game" }
}

// Starts the server again after a power cut, and connects everyone afresh.
pub fn cut_power() {
  power_loss()
  start([])
  for name in clients + ["board", "viewer"] { close(name) }
  connect_everyone()
}

// ## Reading games and matches

// Returns a field of a GAME or MATCH line.
pub fn field(line: Str, name: Str) -> Text {
  word = line.words().first_where(word => word.starts_with("{name}=")) else panic("no such field")
  word.trim_prefix("{name}=")
}

// What each line is about, as in "GAME 7 g1".
pub fn subjects(lines: [Text]) -> List<Text> {
  lines.map(line => line.words().list()[..3].join(" "))
}

// The subjects of most scenes.
pub const g1 = "GAME 7 g1"
pub const m1 = "MATCH 7 m1"

// Returns the reply that anyone gets to a SHOW or a SHOWMATCH of that subject.
pub fn show(subject: Str) -> Text {
  send("viewer", subject.replace("GAME", "SHOW").replace("MATCH", "SHOWMATCH"))
}

// Returns the values of one or more of a subject's fields. For "revision status" that might be
// "2 locked".
pub fn shown(subject: Str, names: Str) -> Text {
  line = show(subject)
  names.words().map(name => field(line, name)).join(" ")
}

// ## Games and matches to start from

// Nine frames of nine pins each.
pub const nine_nines = "9,0,9,0,9,0,9,0,9,0,9,0,9,0,9,0,9,0"

pub fn strikes_then(last_roll: Int) -> Text { "{"10,".repeat(11)}{last_roll}" }

// Leaves lane 7's game g1 finished at revision 1, and both of its captains connected.
pub fn finish_game() {
  expect send("7", "OPEN 7 g1 dee ann bo\nCORRECT 7 g1 1 {strikes_then(10)}") == "OK\nOK"
  for name in ["ann", "bo"] { connect_captain(name) }
}

// Leaves lane 7's match m1 finished at revision 2, and both of its captains connected. It holds
// lane 7's g1 and lane 8's g1, which has the captains the other way round.
pub fn finish_match() {
  finish_game()
  connect_terminal("8")
  expect send("8", "OPEN 8 g1 eli bo ann\nCORRECT 8 g1 1 {strikes_then(9)}") == "OK\nOK"
  expect_replies([
    ("7", "OPENMATCH 7 m1 ann bo 1 1", "OK"),
    ("7", "PLACE 7 m1 1 1 ann 1 7/g1+0", "OK"),
    ("7", "PLACE 7 m1 2 1 bo 1 8/g1+0", "OK"),
  ])
}

// Who has signed that match, lane 7's game and lane 8's.
pub fn signatures() -> List<Text> {
  [m1, g1, "GAME 8 g1"].map(subject => shown(subject, "signed"))
}

// Changes lane 7's game g1 until the scoreboard "board", which isn't reading, is far behind. That
// leaves the game at revision 900.
pub fn leave_board_behind() {
  expect send("board", "FOLLOW 7") == "OK"
  expect send("7", "OPEN 7 g1 {"d".repeat(64)} ann bo") == "OK"
  for batch in 0..30 {
    lines = List.filled_by(30, i => "CORRECT 7 g1 {batch * 30 + i + 1} {strikes_then(10)}")
    expect send("7", lines.join("\n")).lines() == ["OK"; 30]
  }
}
