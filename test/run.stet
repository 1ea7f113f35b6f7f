// A league night on the built server, for what a simulation can't show: real sockets, many clients,
// a full server, the largest game and match, and a kill. It runs in an empty folder, with PROGRAM
// and PORT set.
import exec
import net
import settings
import tasks
import server/listener { Connection }

const lane_count = 40
const games_per_lane = 15
const max_files = 1_024  // This decides how many connections the server has room for.
const rolls = [10, 7, 3, 9, 0, 10, 0, 8, 8, 2, 0, 6, 10, 10, 10, 8, 1]
const totals = [20, 39, 48, 66, 74, 84, 90, 120, 148, 167]
const rolls_needed = [3, 4, 5, 8, 8, 11, 12, 15, 16, 17]

// ## The server and its clients

// Every token is as long as one can be.
fn token_of(name: Str) -> Text { "the-secret-token-of-{name}-".pad_end(1_000, 'x') }

fn token_list(names: [Text]) -> Text { names.map(name => "{name}:{token_of(name)}").join(",") }

// The lanes finish together, so each has captains of its own to sign its games.
fn captains_at(lane: Int) -> List<Text> { ["ann{lane}", "bo{lane}"] }

fn server_port() -> net.Port { settings.port("PORT") else panic("PORT isn't set") }

fn start_server() -> exec.Child {
  program = Env.get("PROGRAM") else panic("PROGRAM isn't set")
  script = `ulimit -n "$1" && exec "$2" --listen "$3"`
  command = exec.any_program("sh", [
    "-c",
    script,
    "sh",
    "{max_files}",
    copy Str(program),
    "127.0.0.1:{server_port()}",
  ])
  lanes = exec.Variable {
    name: "LANES",
    value: token_list(List.filled_by(lane_count, lane => "{lane}")),
  }

  names = List.filled_by(lane_count, lane => captains_at(lane)).flat_map(pair => copy pair)
  captains = exec.Variable { name: "CAPTAINS", value: token_list(names + ["ann", "bo"]) }
  :started(server) = exec.start(command, exec.Start {
    output: :pipe,
    error: :inherit,
    env: [lanes, captains],
  }) else panic("the server didn't start")

  if Exec.stream(server, :output)?.next() is none { panic("the server didn't start") }
  server
}

// A client stays connected until it's dropped.
type Client { socket: net.Conn, connection: Connection }

fn connect() -> Client {
  socket = net.connect("127.0.0.1", server_port())
  connection = listener.wrap_outgoing(socket.id(), 60s)
  Client { socket, connection }
}

fn connect_with(first_request: Str) -> Client {
  var client = connect()
  client.confirm(first_request)
  client
}

fn connect_terminal(lane: Int) -> Client { connect_with("AUTH lane {token_of("{lane}")}") }

fn connect_captain(name: Str) -> Client { connect_with("AUTH captain {token_of(name)}") }

fn Client.send(edit self, lines: Str) { @connection.send("{lines}\n") }

fn Client.next_line(edit self, max_size: Int = 1_024) -> Text {
  @connection.read_line(max_size).utf8_lossy()
}

fn Client.confirm(edit self, request: Str, expected: Str = "OK") {
  @send(request)
  reply = @next_line()
  if reply != expected { panic("{request} gave {reply}") }
}

// ## A night of games

fn bowl_and_sign(lane: Int) {
  var terminal = connect_terminal(lane)
  for game in 0..games_per_lane {
    terminal.confirm("OPEN {lane} {game} dee {captains_at(lane).join(" ")}")
    for at, pins in rolls {
      for reply in ["OK", "OK repeat"] {
        terminal.confirm("ROLL {lane} {game} {at + 1} {pins}", reply)
      }
    }
  }

  for name in captains_at(lane) {
    var captain = connect_captain(name)
    for game in 0..games_per_lane { captain.confirm("SIGN {lane} {game} {rolls.size}") }
  }
}

// Checks the totals of every line that's pushed, until all of the lane's games are locked.
fn follow(lane: Int) {
  var board = connect_with("FOLLOW {lane}")
  var locked = 0
  while locked < games_per_lane {
    line = board.next_line()
    revision = line.words().filter_map(word => word.strip_prefix("revision=")?.to_int())[0]
    settled = totals[..rolls_needed.count(needed => needed <= revision)]
    if not line.ends_with(" totals={settled.map(total => "{total}").join(",")}") {
      panic("wrong totals: {line}")
    }

    if line.contains("status=locked") { locked += 1 }
  }
}

fn check_games_are_locked() {
  follow(7)
  var terminal = connect_terminal(7)
  terminal.confirm("ROLL 7 0 17 1", "OK repeat")
  terminal.confirm("CORRECT 7 0 18 none", "ERR locked")
}

// ## The largest games

fn fill_largest_game() {
  name = "x".repeat(64)
  longest = "{"5,".repeat(20)}5"
  var terminal = connect_terminal(0)
  terminal.confirm("OPEN 0 {name} {name} ann bo".pad_end(1_024))
  terminal.confirm("CORRECT 0 {name} 1 {"0,".repeat(470)}0", "ERR impossible")
  for number in 1..=1_000 { terminal.confirm("CORRECT 0 {name} {number} {longest}") }

  terminal.confirm("CORRECT 0 {name} 1001 none", "ERR too_many_corrections")
}

// Each name is as long as one can be.
fn renaming(number: Int) -> Text { "RENAME 4 renamed {number} {"{number}".pad_start(64, 'n')}" }

fn fill_game_with_renamings() {
  var terminal = connect_terminal(4)
  terminal.confirm("OPEN 4 renamed dee ann bo")
  for number in 1..=1_000 { terminal.confirm(renaming(number)) }
  terminal.confirm(renaming(1_001), "ERR too_many_corrections")
  terminal.confirm("ROLL 4 renamed 1001 7")
}

fn check_game_has_its_last_name() {
  expected = "OK GAME 4 renamed bowler={"n".repeat(60)}1000 captains=ann,bo revision=1001 "
    + "status=playing signed= rolls=7 totals="
  var terminal = connect_terminal(4)
  terminal.confirm(renaming(1), "OK repeat")
  terminal.confirm("SHOW 4 renamed", expected)
}

// ## The largest match

const match_id = "m".repeat(64)
const max_match_line_size = 16_384

// The largest match has six rounds, and two teams of six.
const round_count = 6
const team_size = 6
const place_count = round_count * 2 * team_size
const max_placings = 1_000
const last_revision = max_placings + place_count * rolls.size

// Its places count from 0 here, and its games are spread over the lanes.
fn lane_at(place: Int) -> Int { place % lane_count }

fn game_at(place: Int) -> Text { "{place}".pad_start(64, 'g') }

// This is 0 for ann's team, and 1 for bo's.
fn side_at(place: Int) -> Int { place / team_size % 2 }

fn entry_at(place: Int) -> Text {
  "{lane_at(place)}/{game_at(place)}+{[300, 299][side_at(place)]}"
}

fn spot_at(place: Int) -> Text {
  "{place / (2 * team_size) + 1} {["ann", "bo"][side_at(place)]} {place % team_size + 1}"
}

fn match_line(status: Str) -> Text {
  entries = List.filled_by(place_count, place => entry_at(place))
  teams = entries.chunks(team_size).map(team => team.join(","))
  places = teams.chunks(2).map(round => round.join(":")).join(";")
  "MATCH 5 {match_id} captains=ann,bo placed={max_placings} revision={last_revision} {status} "
    + "scores={List.filled(round_count, "2802-2796").join(",")} points=14-0 places={places}"
}

// Opens a match on lane 5, and spends all of its placings on putting the games in it.
fn fill_match(edit terminal: Client, id: Str) {
  terminal.confirm("OPENMATCH 5 {id} ann bo {round_count} {team_size}")
  for number in 1..=max_placings {
    place = number % place_count
    terminal.confirm("PLACE 5 {id} {number} {spot_at(place)} {entry_at(place)}")
  }

  terminal.confirm("PLACE 5 {id} {max_placings + 1} 1 ann 1 absent+0", "ERR too_many_corrections")
}

// Its games are first put in the wrong match and taken out again, which is as many placings as a
// match can have. They're all bowled at once, after the last placing in the right one.
fn play_largest_match() {
  for place in 0..place_count {
    var terminal = connect_terminal(lane_at(place))
    terminal.confirm("OPEN {lane_at(place)} {game_at(place)} dee bo ann")
  }

  var terminal = connect_terminal(5)
  fill_match(edit terminal, "wrong")
  for place in 0..place_count {
    terminal.confirm("PLACE 5 wrong {max_placings + 1 + place} {spot_at(place)} none")
  }

  one_more = max_placings + place_count + 1
  terminal.confirm("PLACE 5 wrong {one_more} 1 ann 1 none", "ERR too_many_corrections")
  fill_match(edit terminal, match_id)

  _ = tasks.all(
    () => await_match(match_line("status=finished signed=")),
    () => tasks.map_index(place_count, place => bowl_at(place)),
  )
  for name in ["ann", "bo"] {
    var captain = connect_captain(name)
    captain.confirm("SIGNMATCH 5 {match_id} {last_revision}")
  }
}

fn bowl_at(place: Int) {
  var terminal = connect_terminal(lane_at(place))
  for at, pins in rolls {
    terminal.confirm("ROLL {lane_at(place)} {game_at(place)} {at + 1} {pins}")
  }
}

// Follows the largest match until it's over, when its line has to be this one.
fn await_match(expected: Str) {
  var board = connect_with("FOLLOWMATCH 5")
  var line = board.next_line(max_match_line_size)
  while line.contains("status=playing") { line = board.next_line(max_match_line_size) }
  if line != expected { panic("the match was {line}") }
}

fn check_largest_match_is_locked() {
  await_match(match_line("status=locked signed=ann,bo"))
  for place in 0..place_count {
    var terminal = connect_terminal(lane_at(place))
    terminal.confirm("CORRECT {lane_at(place)} {game_at(place)} 18 none", "ERR locked")
  }
}

// ## Clients that hang up or crowd in

// A script can fetch a lane's games by sending FOLLOW and closing its half of the connection.
fn fetch_latest_games() {
  var terminal = connect_terminal(2)
  for game in 0..50 { terminal.confirm("OPEN 2 late{game} dee ann bo") }

  var script = connect()
  script.send("FOLLOW 2")
  Net.shutdown(script.socket)
  if script.next_line() != "OK" { panic("FOLLOW was refused") }
  for game in 0..50 {
    line = script.next_line() catch _ { panic("only {game} games were sent") }
    if not line.starts_with("GAME 2 late{game} ") { panic("game {game} was {line}") }
  }
}

// The refusal has to arrive, although the server closes the connection with lines still unread.
fn mistype_a_sign_in() {
  var terminal = connect_terminal(3)
  terminal.send("AUTH lane{"\nOPEN 3 mistyped dee ann bo".repeat(1_000)}")
  if terminal.next_line() != "ERR bad_arguments" { panic("a mistyped AUTH wasn't refused") }
  later: Text? = terminal.next_line() catch _ { none }
  if later is some(line) { panic("a mistyped AUTH was followed by {line}") }

  var again = connect_terminal(3)
  again.confirm("SHOW 3 mistyped", "ERR no_such_game")
}

// A faulty terminal signs in 50 times a second, and then neither reads nor closes.
fn sign_in_past_a_leak() {
  var leaked = List<Client>()
  for _ in 0..600 {
    leaked.push(connect_terminal(7))
    _ = tasks.sleep(20ms)
  }

  // Others still get in, and the faulty terminal's latest connection still works.
  _others = (connect_terminal(8), connect_captain("ann"))
  leaked[leaked.size - 1].confirm("OPEN 7 g dee ann bo")
}

// Strangers follow a lane until the server turns one away, and they all stay connected.
fn sign_in_past_a_crowd() {
  var crowd = List<Client>()
  loop {
    var stranger = connect()
    stranger.send("FOLLOW 0")
    if stranger.next_line() == "ERR unavailable" { break }
    crowd.push(stranger)
  }

  if crowd.size < 2 * lane_count { panic("only {crowd.size} scoreboards got in") }
  var terminal = connect_terminal(1)
  terminal.confirm("OPEN 1 crowded dee ann bo")
  var captain = connect_captain("ann")
  captain.confirm("SIGN 1 crowded 0", "ERR unfinished")
}

// ## The night in order

fn main() {
  server = start_server()
  _ = tasks.map_index(lane_count, lane => tasks.all(() => follow(lane), () => bowl_and_sign(lane)))
  fill_largest_game()
  fill_game_with_renamings()
  play_largest_match()
  _ = exec.stop(server, :kill, 10s)

  restarted = start_server()
  check_games_are_locked()
  check_game_has_its_last_name()
  check_largest_match_is_locked()
  fetch_latest_games()
  mistype_a_sign_in()
  sign_in_past_a_leak()
  sign_in_past_a_crowd()
  if exec.stop(restarted, :term, 10s) is not :exited(0) { panic("the server didn't stop cleanly") }
}
