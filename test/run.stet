// A league night on the built server, for what a simulation can't show: real sockets, many clients,
// a full server, the largest game and match, and a kill. It runs in an empty folder, with PROGRAM
// and PORT set.
import exec
import net
import settings
import tasks
import server/listener { Connection }

const lane_count = 40
const games_per_lane = 15
const max_files = 1_024  // This decides how many connections the server has room for.
const rolls = [10, 7, 3, 9, 0, 10, 0, 8, 8, 2, 0, 6, 10, 10, 10, 8, 1]
const totals = [20, 39, 48, 66, 74, 84, 90, 120, 148, 167]
const rolls_needed = [3, 4, 5, 8, 8, 11, 12, 15, 16, 17]

// Every token is as long as one can be.
fn token_of(name: Str) -> Text { "the-secret-token-of-{name}-".pad_end(1_000, 'x') }

fn token_list(names: [Text]) -> Text { names.map(name => "{name}:{token_of(name)}").join(",") }

// The lanes finish together, so each has captains of its own to sign its games.
fn captains_at(lane: Int) -> List<Text> { ["ann{lane}", "bo{lane}"] }

fn server_port() -> net.Port { settings.port("PORT") else panic("PORT isn't set") }

fn start_server() -> exec.Child {
  program = Env.get("PROGRAM") else panic("PROGRAM isn't set")
  script = `ulimit -n "$1" && exec "$2" --listen "$3"`
  command = exec.any_program("sh", [
    "-c",
    script,
    "sh",
    "{max_files}",
    copy Str(program),
    "127.0.0.1:{server_port()}",
  ])
  lanes = exec.Variable {
    name: "LANES",
    value: token_list(List.filled_by(lane_count, lane => "{lane}")),
  }

  names = List.filled_by(lane_count, lane => captains_at(lane)).flat_map(pair => copy pair)
  captains = exec.Variable { name: "CAPTAINS", value: token_list(names + ["ann", "bo"]) }
  :started(server) = exec.start(command, exec.Start {
    output: :pipe,
    error: :inherit,
    env: [lanes, captains],
  }) else panic("the server didn't start")

  if Exec.stream(server, :output)?.next() is none { panic("the server didn't start") }
  server
}

fn with_client<E>(first_request: Str, act: fn(edit Connection) fails E) {
  socket = net.connect("127.0.0.1", server_port())
  var client = listener.wrap_outgoing(socket.id(), 60s)
  confirm(edit client, first_request)
  act(edit client)
}

fn next_line(edit client: Connection, max_size: Int = 1_024) -> Text {
  client.read_line(max_size).utf8_lossy()
}

fn confirm(edit client: Connection, request: Str, expected: Str = "OK") {
  client.send("{request}\n")
  reply = next_line(edit client)
  if reply != expected { panic("{request} gave {reply}") }
}

fn bowl_and_sign(lane: Int) {
  with_client("AUTH lane {token_of("{lane}")}", terminal => {
    for game in 0..games_per_lane {
      confirm(edit terminal, "OPEN {lane} {game} dee {captains_at(lane).join(" ")}")
      for at, pins in rolls {
        for reply in ["OK", "OK repeat"] {
          confirm(edit terminal, "ROLL {lane} {game} {at + 1} {pins}", reply)
        }
      }
    }
  })

  for name in captains_at(lane) {
    with_client("AUTH captain {token_of(name)}", captain => {
      for game in 0..games_per_lane { confirm(edit captain, "SIGN {lane} {game} {rolls.size}") }
    })
  }
}

// Checks the totals of every line that's pushed, until all of the lane's games are locked.
fn follow(lane: Int) {
  with_client("FOLLOW {lane}", board => {
    var locked = 0
    while locked < games_per_lane {
      line = next_line(edit board)
      revision = line.words().filter_map(word => word.strip_prefix("revision=")?.to_int())[0]
      settled = totals[..rolls_needed.count(needed => needed <= revision)]
      if not line.ends_with(" totals={settled.map(total => "{total}").join(",")}") {
        panic("wrong totals: {line}")
      }

      if line.contains("status=locked") { locked += 1 }
    }
  })
}

fn fill_largest_game() {
  name = "x".repeat(64)
  longest = "{"5,".repeat(20)}5"
  with_client("AUTH lane {token_of("0")}", terminal => {
    confirm(edit terminal, "OPEN 0 {name} {name} ann bo".pad_end(1_024))
    confirm(edit terminal, "CORRECT 0 {name} 1 {"0,".repeat(470)}0", "ERR impossible")
    for number in 1..=1_000 {
      confirm(edit terminal, "CORRECT 0 {name} {number} {longest}")
    }

    confirm(edit terminal, "CORRECT 0 {name} 1001 none", "ERR too_many_corrections")
  })
}

// Each name is as long as one can be.
fn renaming(number: Int) -> Text { "RENAME 4 renamed {number} {"{number}".pad_start(64, 'n')}" }

fn fill_game_with_renamings() {
  with_client("AUTH lane {token_of("4")}", terminal => {
    confirm(edit terminal, "OPEN 4 renamed dee ann bo")
    for number in 1..=1_000 { confirm(edit terminal, renaming(number)) }
    confirm(edit terminal, renaming(1_001), "ERR too_many_corrections")
    confirm(edit terminal, "ROLL 4 renamed 1001 7")
  })
}

fn check_game_has_its_last_name() {
  expected = "OK GAME 4 renamed bowler={"n".repeat(60)}1000 captains=ann,bo revision=1001 "
    + "status=playing signed= rolls=7 totals="
  with_client("AUTH lane {token_of("4")}", terminal => {
    confirm(edit terminal, renaming(1), "OK repeat")
    confirm(edit terminal, "SHOW 4 renamed", expected)
  })
}

const match_id = "m".repeat(64)
const max_match_line_size = 16_384

// The largest match has 72 places, which count from 0 here, and its games are spread over the
// lanes.
fn lane_at(place: Int) -> Int { place % lane_count }

fn game_at(place: Int) -> Text { "{place}".pad_start(64, 'g') }

fn entry_at(place: Int) -> Text {
  "{lane_at(place)}/{game_at(place)}+{if place / 6 % 2 == 0 { 300 } else { 299 }}"
}

fn spot_at(place: Int) -> Text {
  "{place / 12 + 1} {["ann", "bo"][place / 6 % 2]} {place % 6 + 1}"
}

fn match_line(status: Str) -> Text {
  teams = List.filled_by(12, team => List.filled_by(6, at => entry_at(team * 6 + at)).join(","))
  places = teams.chunks(2).map(round => round.join(":")).join(";")
  "MATCH 5 {match_id} captains=ann,bo placed=1000 revision={1_000 + 72 * rolls.size} {status} "
    + "scores={List.filled(6, "2802-2796").join(",")} points=14-0 places={places}"
}

// Opens a match on lane 5, and puts the 72 games in it with 1,000 placings.
fn fill_match(edit terminal: Connection, id: Str) {
  confirm(edit terminal, "OPENMATCH 5 {id} ann bo 6 6")
  for number in 1..=1_000 {
    confirm(edit terminal, "PLACE 5 {id} {number} {spot_at(number % 72)} {entry_at(number % 72)}")
  }

  confirm(edit terminal, "PLACE 5 {id} 1001 1 ann 1 absent+0", "ERR too_many_corrections")
}

// Its games are first put in the wrong match and taken out again, which is as many placings as a
// match can have. They're all bowled at once, after the last placing in the right one.
fn play_largest_match() {
  for place in 0..72 {
    with_client("AUTH lane {token_of("{lane_at(place)}")}", terminal => {
      confirm(edit terminal, "OPEN {lane_at(place)} {game_at(place)} dee bo ann")
    })
  }

  with_client("AUTH lane {token_of("5")}", terminal => {
    fill_match(edit terminal, "wrong")
    for place in 0..72 {
      confirm(edit terminal, "PLACE 5 wrong {1_001 + place} {spot_at(place)} none")
    }

    confirm(edit terminal, "PLACE 5 wrong 1073 1 ann 1 none", "ERR too_many_corrections")
    fill_match(edit terminal, match_id)
  })

  _ = tasks.all(
    () => await_match(match_line("status=finished signed=")),
    () => tasks.map_index(72, place => bowl_at(place)),
  )
  for name in ["ann", "bo"] {
    with_client("AUTH captain {token_of(name)}", captain => {
      confirm(edit captain, "SIGNMATCH 5 {match_id} {1_000 + 72 * rolls.size}")
    })
  }
}

fn bowl_at(place: Int) {
  with_client("AUTH lane {token_of("{lane_at(place)}")}", terminal => {
    for at, pins in rolls {
      confirm(edit terminal, "ROLL {lane_at(place)} {game_at(place)} {at + 1} {pins}")
    }
  })
}

// Follows the largest match until it's over, when its line has to be this one.
fn await_match(expected: Str) {
  with_client("FOLLOWMATCH 5", board => {
    var line = next_line(edit board, max_match_line_size)
    while line.contains("status=playing") { line = next_line(edit board, max_match_line_size) }
    if line != expected { panic("the match was {line}") }
  })
}

fn check_largest_match_is_locked() {
  await_match(match_line("status=locked signed=ann,bo"))
  for place in 0..72 {
    with_client("AUTH lane {token_of("{lane_at(place)}")}", terminal => {
      confirm(edit terminal, "CORRECT {lane_at(place)} {game_at(place)} 18 none", "ERR locked")
    })
  }
}

// A script can fetch a lane's games by sending FOLLOW and closing its half of the connection.
fn fetch_latest_games() {
  with_client("AUTH lane {token_of("2")}", terminal => {
    for game in 0..50 { confirm(edit terminal, "OPEN 2 late{game} dee ann bo") }
  })

  socket = net.connect("127.0.0.1", server_port())
  var script = listener.wrap_outgoing(socket.id(), 60s)
  script.send("FOLLOW 2\n")
  Net.shutdown(socket)
  if next_line(edit script) != "OK" { panic("FOLLOW was refused") }
  for game in 0..50 {
    line = next_line(edit script) catch _ { panic("only {game} games were sent") }
    if not line.starts_with("GAME 2 late{game} ") { panic("game {game} was {line}") }
  }
}

// The refusal has to arrive, although the server closes the connection with lines still unread.
fn mistype_a_sign_in() {
  with_client("AUTH lane {token_of("3")}", terminal => {
    terminal.send("AUTH lane\n{"OPEN 3 mistyped dee ann bo\n".repeat(1_000)}")
    if next_line(edit terminal) != "ERR bad_arguments" { panic("a mistyped AUTH wasn't refused") }
    line = next_line(edit terminal) catch _ { return }
    panic("a mistyped AUTH was followed by {line}")
  })

  with_client("AUTH lane {token_of("3")}", terminal => {
    confirm(edit terminal, "SHOW 3 mistyped", "ERR no_such_game")
  })
}

// A faulty terminal signs in 50 times a second, and then neither reads nor closes.
fn sign_in_past_a_leak() {
  var leaked = List<net.Conn>()
  for number in 1..=600 {
    socket = net.connect("127.0.0.1", server_port())
    var terminal = listener.wrap_outgoing(socket.id(), 60s)
    confirm(edit terminal, "AUTH lane {token_of("7")}")
    leaked.push(socket)
    _ = tasks.sleep(20ms)
    if number < 600 { continue }

    with_client("AUTH lane {token_of("8")}", _ => {
      with_client(
        "AUTH captain {token_of("ann")}",
        _ => confirm(edit terminal, "OPEN 7 g dee ann bo"),
      )
    })
  }
}

// Strangers follow a lane until the server turns one away, and they all stay connected.
fn sign_in_past_a_crowd() {
  var crowd = List<net.Conn>()
  loop {
    socket = net.connect("127.0.0.1", server_port())
    var stranger = listener.wrap_outgoing(socket.id(), 60s)
    stranger.send("FOLLOW 0\n")
    if next_line(edit stranger) == "ERR unavailable" { break }
    crowd.push(socket)
  }

  if crowd.size < 2 * lane_count { panic("only {crowd.size} scoreboards got in") }
  with_client("AUTH lane {token_of("1")}", terminal => {
    confirm(edit terminal, "OPEN 1 crowded dee ann bo")
    with_client("AUTH captain {token_of("ann")}", captain => {
      confirm(edit captain, "SIGN 1 crowded 0", "ERR unfinished")
    })
  })
}

fn main() {
  server = start_server()
  _ = tasks.map_index(lane_count, lane => tasks.all(() => follow(lane), () => bowl_and_sign(lane)))
  fill_largest_game()
  fill_game_with_renamings()
  play_largest_match()
  _ = exec.stop(server, :kill, 10s)

  restarted = start_server()
  follow(7)
  with_client("AUTH lane {token_of("7")}", terminal => {
    confirm(edit terminal, "ROLL 7 0 17 1", "OK repeat")
    confirm(edit terminal, "CORRECT 7 0 18 none", "ERR locked")
  })

  check_game_has_its_last_name()
  check_largest_match_is_locked()
  fetch_latest_games()
  mistype_a_sign_in()
  sign_in_past_a_leak()
  sign_in_past_a_crowd()
  if exec.stop(restarted, :term, 10s) is not :exited(0) { panic("the server didn't stop cleanly") }
}
