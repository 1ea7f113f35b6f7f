// A slow, plain version of the server, written from SPEC.md, README.md and NOTES.md. It calls
// none of the server's code, so that one slip can't change both.

// ## Scoring

// A second way to score, which follows the pins one ball at a time and never looks ahead.
pub data Frame { score: Int = 0, rolls_owed: Int = 2 }
pub data Card { frames: List<Frame> = [Frame {}], standing: Int = 10, is_fresh: Bool = true }

pub fn Card.bowl(edit self, pins: Int) {
  for edit frame in @frames {
    if frame.rolls_owed == 0 { continue }
    earns_bonus = frame.score < 10 and frame.score + pins == 10
    frame.score += pins
    if not earns_bonus { frame.rolls_owed -= 1 }
  }

  @standing -= pins
  @is_fresh = @standing == 0 or not @is_fresh
  if @is_fresh {
    @standing = 10
    if @frames.size < 10 { @frames.push(Frame {}) }
  }
}

pub fn Card.totals(self) -> List<Int> {
  scores = @frames.filter(frame => frame.rolls_owed == 0).map(frame => frame.score)
  List.filled_by(scores.size, i => scores[..i + 1].sum())
}

pub fn Card.is_over(self) -> Bool { @frames.all(frame => frame.rolls_owed == 0) }

// Returns none if the rolls couldn't have been bowled.
fn card_of(rolls: [Int]) -> Card? {
  var card = Card {}
  for pins in rolls {
    if card.is_over() or pins > card.standing { return none }
    card.bowl(pins)
  }

  card
}

// ## One game

data Game {
  opened_for: Text,
  bowler: Text,
  captains: List<Text>,
  rolls: List<Int> = [],
  reports: List<Text> = [],
  signed: Set<Text> = Set(),
}

fn Game.card(self) -> Card { card_of(@rolls) else panic("only possible rolls are kept") }

fn Game.record(edit self, verb: Str, number: Int, argument: Str) -> Text {
  report = "{verb} {argument}"
  if number <= @reports.size {
    return if @reports[number - 1] == report { "OK repeat" } else { "ERR conflict" }
  }

  if @signed.size == 2 { return "ERR locked" }
  if number > @reports.size + 1 { return "ERR out_of_order" }
  if verb == "ROLL" and @card().is_over() { return "ERR game_over" }
  if verb != "ROLL" and number > 1_000 { return "ERR too_many_corrections" }
  if verb == "RENAME" {
    @bowler = argument
  } else {
    given = argument.split(',').filter_map(pins => pins.to_int())
    rolls = if verb == "ROLL" { @rolls + given } else { given }
    if card_of(rolls) is none { return "ERR impossible" }
    @rolls = rolls
  }

  @reports.push(report)
  @signed = Set()
  "OK"
}

fn Game.sign(edit self, captain: Str, revision: Int) -> Text {
  if not @captains.has(captain) { return "ERR forbidden" }
  if revision != @reports.size { return "ERR stale" }
  if not @card().is_over() { return "ERR unfinished" }
  if @signed.add(captain) { "OK" } else { "OK repeat" }
}

fn commas(numbers: [Int]) -> Text { numbers.map(number => "{number}").join(",") }

// ## One match

// `places` has each entry as it was sent, under a name such as "1 ann 2".
data Match {
  captains: List<Text>,
  rounds: Int,
  size: Int,
  places: Map<Text, Text> = Map(),
  placings: List<Text> = [],
  revision: Int = 0,
  signed: Set<Text> = Set(),
}

fn Match.team(self, round: Int, captain: Str) -> List<Text> {
  List.filled_by(@size, i => @places.get("{round} {captain} {i + 1}") else "none")
}

// The name of an entry's game, if it has one.
fn game_in(entry: Str) -> Text? {
  if entry.has('/') { entry.cut('+').0.replace("/", " ") } else { none }
}

fn Match.games(self) -> List<Text> { @places.values().filter_map(entry => game_in(entry)) }

fn points_for(ours: Int, theirs: Int) -> Int { 1 + (ours - theirs).sign() }

// ## The server

// A game or a match is named by its lane and id, as in "7 g1", and a client by its token's owner.
pub data Server {
  captains: List<Text>,
  games: Map<Text, Game> = Map(),
  matches: Map<Text, Match> = Map(),
}

pub fn Server.revision(self, name: Str) -> Int { @games.get(name)?.reports.size else 0 }

// The game's GAME line, if it has been opened.
pub fn Server.line(self, name: Str) -> Text? {
  game = try @games.get(name)
  card = game.card()
  status = if game.signed.size == 2 {
    "locked"
  } else if card.is_over() {
    "finished"
  } else {
    "playing"
  }

  signers = game.captains.filter(captain => game.signed.has(captain))
  "GAME {name} bowler={game.bowler} captains={game.captains.join(",")} "
    + "revision={game.reports.size} status={status} signed={signers.join(",")} "
    + "rolls={commas(game.rolls)} totals={commas(card.totals())}"
}

// Every GAME and MATCH line.
pub fn Server.lines(self) -> List<Text> {
  @games.keys().filter_map(name => @line(name))
    + @matches.keys().filter_map(name => @match_line(name))
}

// Answers a well-formed request for a change.
pub fn Server.reply(edit self, client: Str, request: Str) -> Text {
  words = request.words().map(word => copy word)
  (verb, lane, name) = (words[0], words[1], "{words[1]} {words[2]}")
  is_allowed = if verb.starts_with("SIGN") { @captains.has(client) } else { client == lane }
  if not is_allowed { return "ERR forbidden" }
  if verb == "OPEN" { return @open(name, words[3], words[4..]) }
  if verb == "OPENMATCH" {
    return @open_match(name, words[3..5], number_in(words[5]), number_in(words[6]))
  }

  if verb == "PLACE" {
    return @place(name, number_in(words[3]), words[4..7], words[7])
  }

  if verb == "SIGNMATCH" { return @sign_match(name, client, number_in(words[3])) }

  edit game = @games.get(name) else return "ERR no_such_game"
  if verb == "SIGN" { return game.sign(client, number_in(words[3])) }
  reply = game.record(verb, number_in(words[3]), words[4])
  for _, edit contest in @matches {
    if reply == "OK" and contest.games().has(name) {
      contest.revision += 1
      contest.signed = Set()
    }
  }

  reply
}

fn number_in(word: Str) -> Int { word.to_int() else panic("the request is malformed") }

fn Server.open(edit self, name: Str, bowler: Str, captains: [Text]) -> Text {
  if @games.get(name) is some(game) {
    return if game.opened_for == bowler and game.captains == captains {
      "OK repeat"
    } else {
      "ERR id_in_use"
    }
  }

  if not captains.all(captain => @captains.has(captain)) { return "ERR no_such_captain" }
  if captains[0] == captains[1] { return "ERR same_captain" }
  @games[name] = Game { opened_for: bowler, bowler, captains }
  "OK"
}

// ## The server's matches

pub fn Server.placed(self, name: Str) -> Int { @matches.get(name)?.placings.size else 0 }

pub fn Server.match_revision(self, name: Str) -> Int { @matches.get(name)?.revision else 0 }

fn Server.pins(self, entry: Str) -> Int {
  given = number_in(entry.cut('+').1 else "0")
  name = game_in(entry) else return given
  given + (@games[name].card().totals().last() else 0)
}

fn Server.is_in(self, entry: Str) -> Bool {
  name = game_in(entry) else return entry != "none"
  @games[name].card().is_over()
}

// The match's MATCH line, if it has been opened.
pub fn Server.match_line(self, name: Str) -> Text? {
  contest = try @matches.get(name)
  var scores = List<Text>(), places = List<Text>(), sums = [0, 0], points = [0, 0], is_over = true
  for round in 1..=contest.rounds {
    teams = contest.captains.map(captain => contest.team(round, captain))
    pins = teams.map(team => team.sum(entry => @pins(entry)))
    is_round_over = (teams[0] + teams[1]).all(entry => @is_in(entry))
    for side in 0..2 {
      sums[side] += pins[side]
      if is_round_over { points[side] += points_for(pins[side], pins[1 - side]) }
    }

    is_over = is_over and is_round_over
    scores.push("{pins[0]}-{pins[1]}")
    places.push("{teams[0].join(",")}:{teams[1].join(",")}")
  }

  for side in 0..2 {
    if is_over { points[side] += points_for(sums[side], sums[1 - side]) }
  }

  status = if contest.signed.size == 2 {
    "locked"
  } else if is_over {
    "finished"
  } else {
    "playing"
  }

  signers = contest.captains.filter(captain => contest.signed.has(captain))
  "MATCH {name} captains={contest.captains.join(",")} placed={contest.placings.size} "
    + "revision={contest.revision} status={status} signed={signers.join(",")} "
    + "scores={scores.join(",")} points={points[0]}-{points[1]} places={places.join(";")}"
}

fn Server.open_match(edit self, name: Str, captains: [Text], rounds: Int, size: Int) -> Text {
  if @matches.get(name) is some(contest) {
    is_same = contest.captains == captains and contest.rounds == rounds and contest.size == size
    return if is_same { "OK repeat" } else { "ERR id_in_use" }
  }

  if not captains.all(captain => @captains.has(captain)) { return "ERR no_such_captain" }
  if captains[0] == captains[1] { return "ERR same_captain" }
  @matches[name] = Match { captains, rounds, size }
  "OK"
}

// `spot` is the round, the captain and the position.
fn Server.place(edit self, name: Str, number: Int, spot: [Text], entry: Str) -> Text {
  var contest: Match = @matches.get(name) else return "ERR no_such_match"
  (place, placing) = (spot.join(" "), "{spot.join(" ")} {entry}")
  if game_in(entry) is some(game) and not @games.has(game) { return "ERR no_such_game" }
  if number <= contest.placings.size {
    return if contest.placings[number - 1] == placing { "OK repeat" } else { "ERR conflict" }
  }

  if contest.signed.size == 2 { return "ERR locked" }
  if number > contest.placings.size + 1 { return "ERR out_of_order" }
  takes_game_out = entry == "none" and game_in(contest.places.get(place) else "none") is not none
  if number > 1_000 and not takes_game_out { return "ERR too_many_corrections" }
  is_inside = number_in(spot[0]) <= contest.rounds and number_in(spot[2]) <= contest.size
  if not is_inside or not contest.captains.has(spot[1]) { return "ERR no_such_place" }
  if game_in(entry) is some(game) {
    if @games[game].captains.sorted() != contest.captains.sorted() { return "ERR wrong_captains" }
    for other_name, other in @matches {
      for other_place, held in other.places {
        is_elsewhere = other_name != name or other_place != place
        if is_elsewhere and game_in(held) == game { return "ERR already_placed" }
      }
    }
  }

  contest.places[place] = entry
  contest.placings.push(placing)
  contest.revision += 1
  contest.signed = Set()
  @matches[name] = contest
  "OK"
}

fn Server.sign_match(edit self, name: Str, captain: Str, revision: Int) -> Text {
  line = @match_line(name) else return "ERR no_such_match"
  edit contest = @matches[name]
  if not contest.captains.has(captain) { return "ERR forbidden" }
  if revision != contest.revision { return "ERR stale" }
  if line.contains("status=playing") { return "ERR unfinished" }
  for game in contest.games() { _ = @games[game].signed.add(captain) }
  if contest.signed.add(captain) { "OK" } else { "OK repeat" }
}
