// Sends the same generated requests to the server and to model.tests, and compares them.
import server/scenarios { close }
import /src/main { with_server }
import /src/model
import /src/scoring { Pins }
import ./helpers {
  clients, confirm_all, connect_everyone, cut_power, g1, m1, receive, send, show, subjects,
}

with scenarios

// ## Games

// Two games share a lane, and two share an id.
table TestGame | lane: Str | id: Str {
  first        | "7"       | "g1"
  second       | "7"       | "g2"
  next_door    | "8"       | "g1"
}

table TestRolls | list: Str {
  empty         | "none"
  one_short     | "4,4,4,4,4,4,4,4,4,4,4,4,4,4,4,4,4,4,6,4"
  perfect       | "10,10,10,10,10,10,10,10,10,10,10,10"
  mixed         | "10,7,3,9,0,10,0,8,8,2,0,6,10,10,10,8,1"
  impossible    | "10,6,5"
}

// Every game is opened for dee, and one name could pass for a roll.
table TestBowler | text: Str {
  first          | "dee"
  other          | "eli"
  numeric        | "10"
}

type Captain = ann | bo | cy
type Drift = Int where -1 <= it <= 1

type Step =
  | open(TestGame, home: Captain, away: Captain)
  | roll(TestGame, Pins, Drift)
  | correct(TestGame, TestRolls)
  | rename(TestGame, TestBowler, Drift)
  | sign(TestGame, Captain)
  | sign_all(TestGame)
  // An earlier request is sent again, by its own client or by any.
  | resend(which: u8)
  | replay(which: u8, by: u8)
  | cut_power

// The real server and the model, which are sent the same requests. `sent` has each one's client.
type Pair { model: model.Server, sent: List<(Text, Text)> = [] }

fn TestGame.text(self) -> Text { "{@lane} {@id}" }

fn Pair.ask(edit self, client: Str, request: Str) {
  @sent.push((copy client, copy request))
  before = @model.lines()
  expected = @model.reply(client, request)
  expect send(client, request) == expected

  // The scoreboard is sent each game and match that changed, and nothing else.
  expect receive("board").sorted() == @model.lines().filter(line => not before.has(line)).sorted()
}

fn Pair.take_step(edit self, step: Step) {
  match step {
    :open(game, home, away) => @ask(game.lane, "OPEN {game.text()} dee {home.name} {away.name}")
    :roll(game, pins, drift) => {
      number = max(@model.revision(game.text()) + 1 + drift, 1)
      @ask(game.lane, "ROLL {game.text()} {number} {pins}")
    }
    :correct(game, rolls) => {
      @ask(game.lane, "CORRECT {game.text()} {@model.revision(game.text()) + 1} {rolls.list}")
    }
    :rename(game, bowler, drift) => {
      number = max(@model.revision(game.text()) + 1 + drift, 1)
      @ask(game.lane, "RENAME {game.text()} {number} {bowler.text}")
    }
    :sign(game, captain) => @ask(captain.name, "SIGN {game.text()} {@model.revision(game.text())}")
    :sign_all(game) => for captain in Captain.all { @take_step(:sign(game, captain)) }
    :resend(which) => {
      (client, request) = @sent[Int(which) % @sent.size]
      @ask(client, request)
    }
    :replay(which, by) => @ask(clients[Int(by) % clients.size], @sent[Int(which) % @sent.size].1)
    :cut_power => cut_power()
  }
}

test "every reply, every push and every saved game agrees with the model" (steps: [Step; 24]) {
  // These give the generated steps a finished game and an unfinished one to work on.
  opening: List<Step> = [
    :open(:first, :ann, :bo),
    :correct(:first, :mixed),
    :open(:next_door, :cy, :ann),
    :correct(:next_door, :one_short),
  ]
  with_server(() => {
    connect_everyone()
    var pair = Pair { model: model.Server { captains: ["ann", "bo", "cy"] } }
    for step in opening + steps + [:cut_power] {
      pair.take_step(step)
      for game in TestGame.all {
        expected = pair.model.line(game.text()).map(line => "OK {line}") else "ERR no_such_game"
        expect show("GAME {game.text()}") == expected
      }
    }
  })
}

// ## Matches

table TestMatch | lane: Str | id: Str {
  main          | "7"       | "m1"
  next_door     | "8"       | "m1"
}

// Equal scores are likely, since `mixed` makes 167 and `perfect` 300.
table TestEntry | text: Str {
  first         | "7/g1+0"
  first_helped  | "7/g1+133"
  second        | "7/g2+0"
  next_door     | "8/g1+0"
  low           | "absent+167"
  high          | "absent+300"
  empty         | "none"
}

type OneOrTwo = Int where 1 <= it <= 2

data TestPlace { round: OneOrTwo, captain: Captain, position: OneOrTwo }

type MatchStep =
  | game(Step)
  | correct(TestGame, TestRolls)
  | rename(TestGame, TestBowler)
  | open(TestMatch, home: Captain, away: Captain, rounds: OneOrTwo, size: OneOrTwo)
  | place(TestMatch, TestPlace, TestEntry, Drift)
  // A placing with the right number, in a place that the opening's matches have.
  | replace(TestMatch, is_home: Bool, TestEntry)
  | sign(TestMatch, Captain, Drift)
  | sign_as(TestMatch, is_home: Bool)

fn TestMatch.text(self) -> Text { "{@lane} {@id}" }

fn Pair.take_match_step(edit self, step: MatchStep) {
  match step {
    :game(game_step) => @take_step(game_step)
    :correct(game, rolls) => @take_step(:correct(game, rolls))
    :rename(game, bowler) => @take_step(:rename(game, bowler, 0))
    :open(contest, home, away, rounds, size) => {
      @ask(contest.lane, "OPENMATCH {contest.text()} {home.name} {away.name} {rounds} {size}")
    }
    :place(contest, place, entry, drift) => {
      number = max(@model.placed(contest.text()) + 1 + drift, 1)
      spot = "{place.round} {place.captain.name} {place.position}"
      @ask(contest.lane, "PLACE {contest.text()} {number} {spot} {entry.text}")
    }
    :replace(contest, is_home, entry) => {
      place = TestPlace { round: 1, captain: if is_home { :ann } else { :bo }, position: 1 }
      @take_match_step(:place(contest, place, entry, 0))
    }
    :sign(contest, captain, drift) => {
      revision = max(@model.match_revision(contest.text()) + drift, 0)
      @ask(captain.name, "SIGNMATCH {contest.text()} {revision}")
    }
    :sign_as(contest, is_home) =>
      @take_match_step(:sign(contest, if is_home { :ann } else { :bo }, 0))
  }
}

test "matches agree with the model too" (rounds: OneOrTwo, size: OneOrTwo, steps: [MatchStep; 24]) {
  // These give the generated steps a finished match, an empty one and a spare game to work on.
  opening: List<MatchStep> = [
    :game(:open(:first, :ann, :bo)),
    :correct(:first, :mixed),
    :game(:open(:next_door, :bo, :ann)),
    :correct(:next_door, :perfect),
    :game(:open(:second, each(Captain.bo, Captain.cy), :ann)),
    :open(:next_door, :bo, :ann, 1, 1),
    :open(:main, :ann, :bo, rounds, size),
  ]
  var filling = List<MatchStep>()
  for round in 1..=rounds {
    for position in 1..=size {
      filling.push(:place(:main, TestPlace { round, captain: :ann, position }, :high, 0))
      filling.push(:place(:main, TestPlace { round, captain: :bo, position }, :low, 0))
    }
  }

  filling += [:replace(:main, true, :first), :replace(:main, false, :next_door)]
  with_server(() => {
    connect_everyone()
    var pair = Pair { model: model.Server { captains: ["ann", "bo", "cy"] } }
    for step in opening + filling + steps + [:game(:cut_power)] { pair.take_match_step(step) }
    lines = pair.model.lines()
    for at, subject in subjects(lines) { expect show(subject) == "OK {lines[at]}" }
  })
}

test "a match at its limit of placings agrees with the model" {
  // These and the filling leave a match with two games in it, and one placing to spare.
  opening: List<MatchStep> = [
    :game(:open(:first, :ann, :bo)),
    :game(:open(:next_door, :bo, :ann)),
    :open(:main, :ann, :bo, 1, 1),
    :open(:next_door, :bo, :ann, 1, 1),
    :replace(:main, true, :first),
    :replace(:main, false, :next_door),
  ]
  filling = List.filled_by(997, at => "PLACE 7 m1 {at + 3} 1 ann 1 7/g1+0")
  with_server(() => {
    connect_everyone()
    var pair = Pair { model: model.Server { captains: ["ann", "bo", "cy"] } }
    for step in opening { pair.take_match_step(step) }

    close("board")
    for request in filling { expect pair.model.reply("7", request) == "OK" }
    confirm_all("7", filling)
    _ = send("board", "FOLLOWMATCH 7\nFOLLOWMATCH 8")

    // Each entry is tried in a place that holds a game, and again once `none` has emptied it.
    for is_home in [true, true, false, false] {
      for entry in TestEntry.all {
        for contest in TestMatch.all { pair.take_match_step(:replace(contest, is_home, entry)) }
      }
    }

    expect pair.model.placed("7 m1") == 1_002
  })
}
