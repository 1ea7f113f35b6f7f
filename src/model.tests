// A slow, plain version of the server, written from SPEC.md and README.md. It calls none of the
// server's code, so that one slip can't change both.

// ## Scoring

// A second way to score, which follows the pins one ball at a time and never looks ahead.
pub data Frame { score: Int = 0, rolls_owed: Int = 2 }
pub data Card { frames: List<Frame> = [Frame {}], standing: Int = 10, is_fresh: Bool = true }

pub fn Card.bowl(edit self, pins: Int) {
  for edit frame in @frames {
    if frame.rolls_owed == 0 { continue }
    earns_bonus = frame.score < 10 and frame.score + pins == 10
    frame.score += pins
    if not earns_bonus { frame.rolls_owed -= 1 }
  }

  @standing -= pins
  @is_fresh = @standing == 0 or not @is_fresh
  if @is_fresh {
    @standing = 10
    if @frames.size < 10 { @frames.push(Frame {}) }
  }
}

pub fn Card.totals(self) -> List<Int> {
  scores = @frames.filter(frame => frame.rolls_owed == 0).map(frame => frame.score)
  List.filled_by(scores.size, i => scores[..i + 1].sum())
}

pub fn Card.is_over(self) -> Bool { @frames.all(frame => frame.rolls_owed == 0) }

// Returns none if the rolls couldn't have been bowled.
fn card_of(rolls: [Int]) -> Card? {
  var card = Card {}
  for pins in rolls {
    if card.is_over() or pins > card.standing { return none }
    card.bowl(pins)
  }

  card
}

// ## One game

data Game {
  bowler: Text,
  captains: List<Text>,
  rolls: List<Int> = [],
  entries: List<Text> = [],
  signed: Set<Text> = Set(),
}

fn Game.card(self) -> Card { card_of(@rolls) else panic("only possible rolls are kept") }

fn Game.record(edit self, verb: Str, number: Int, argument: Str) -> Text {
  entry = "{verb} {argument}"
  if number <= @entries.size {
    return if @entries[number - 1] == entry { "OK repeat" } else { "ERR conflict" }
  }

  if @signed.size == 2 { return "ERR locked" }
  if number > @entries.size + 1 { return "ERR out_of_order" }
  if verb == "ROLL" and @card().is_over() { return "ERR game_over" }
  given = argument.split(',').filter_map(pins => pins.to_int())
  rolls = if verb == "ROLL" { @rolls + given } else { given }
  if card_of(rolls) is none { return "ERR impossible" }

  @rolls = rolls
  @entries.push(entry)
  @signed = Set()
  "OK"
}

fn Game.sign(edit self, captain: Str, revision: Int) -> Text {
  if not @captains.has(captain) { return "ERR forbidden" }
  if revision != @entries.size { return "ERR stale" }
  if not @card().is_over() { return "ERR unfinished" }
  if @signed.add(captain) { "OK" } else { "OK repeat" }
}

fn commas(numbers: [Int]) -> Text { numbers.map(number => "{number}").join(",") }

// ## The server

// A game is named by its lane and id, as in "7 g1", and a client by its token's owner.
pub data Server { captains: List<Text>, games: Map<Text, Game> = Map() }

pub fn Server.revision(self, name: Str) -> Int { @games.get(name)?.entries.size else 0 }

// The game's GAME line, if it has been opened.
pub fn Server.line(self, name: Str) -> Text? {
  game = try @games.get(name)
  card = game.card()
  status = if game.signed.size == 2 {
    "locked"
  } else if card.is_over() {
    "finished"
  } else {
    "playing"
  }

  signers = game.captains.filter(captain => game.signed.has(captain))
  "GAME {name} bowler={game.bowler} captains={game.captains.join(",")} "
    + "revision={game.entries.size} status={status} signed={signers.join(",")} "
    + "rolls={commas(game.rolls)} totals={commas(card.totals())}"
}

// Answers a well-formed OPEN, ROLL, CORRECT or SIGN.
pub fn Server.reply(edit self, client: Str, request: Str) -> Text {
  words = request.words().map(word => copy word)
  (verb, lane, name) = (words[0], words[1], "{words[1]} {words[2]}")
  is_allowed = if verb == "SIGN" { @captains.has(client) } else { client == lane }
  if not is_allowed { return "ERR forbidden" }
  if verb == "OPEN" { return @open(name, words[3], words[4..]) }

  edit game = @games.get(name) else return "ERR no_such_game"
  number = words[3].to_int() else panic("the request is malformed")
  if verb == "SIGN" { game.sign(client, number) } else { game.record(verb, number, words[4]) }
}

fn Server.open(edit self, name: Str, bowler: Str, captains: [Text]) -> Text {
  if @games.get(name) is some(game) {
    return if game.bowler == bowler and game.captains == captains {
      "OK repeat"
    } else {
      "ERR id_in_use"
    }
  }

  if not captains.all(captain => @captains.has(captain)) { return "ERR no_such_captain" }
  if captains[0] == captains[1] { return "ERR same_captain" }
  @games[name] = Game { bowler, captains }
  "OK"
}
