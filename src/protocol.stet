// The text of the messages, which README.md describes.
import ./access { Role }
import ./game { Game, Lineup, Outcome, Report }
import ./league_match { Allowance, Count, Entry, Match, Place, Placing, Terms }
import ./names { GameKey, MatchKey, Name, Ordinal }
import ./refusal { Refusal }
import ./scoring { Pins }
import ./standings { Round }
import ./state { Change, Feed }

pub type Request =
  | authenticate(Role, token: Text)
  | change(Change)
  | show(GameKey)
  | show_match(MatchKey)
  | follow(Feed)

// ## Requests

pub fn parse(line: [u8]) -> Request {
  text = line.utf8_lossy()
  match text.words().list() {
    ["AUTH", role_name, token] => {
      role = Role.from_name(role_name) else fail Refusal.bad_arguments

      // Every token is UTF-8, and one that had to be repaired isn't what the client sent.
      if line.utf8() is none { fail Refusal.bad_token }
      :authenticate(role, token)
    }
    ["OPEN", lane, id, bowler, home, away] => {
      lineup = Lineup { bowler: parse_name(bowler), home: parse_name(home), away: parse_name(away) }
      :change(:to_game(parse_key(lane, id), :open(lineup)))
    }
    ["ROLL", lane, id, number, pins] => {
      roll = Report.roll(parse_pins(pins))
      :change(:to_game(parse_key(lane, id), :record(parse_ordinal(number), roll)))
    }
    ["CORRECT", lane, id, number, rolls] => {
      correction = Report.correction(parse_rolls(rolls))
      :change(:to_game(parse_key(lane, id), :record(parse_ordinal(number), correction)))
    }
    ["RENAME", lane, id, number, bowler] => {
      renaming = Report.renaming(parse_name(bowler))
      :change(:to_game(parse_key(lane, id), :record(parse_ordinal(number), renaming)))
    }
    ["SIGN", lane, id, revision] => {
      :change(:to_game(parse_key(lane, id), :sign(parse_number(revision))))
    }
    ["SHOW", lane, id] => :show(parse_key(lane, id))
    ["FOLLOW", lane] => :follow(Feed { topic: :games, lane: parse_name(lane) })
    ["OPENMATCH", lane, id, home, away, rounds, size] => {
      terms = Terms {
        home: parse_name(home),
        away: parse_name(away),
        rounds: parse_count(rounds),
        size: parse_count(size),
      }

      :change(:to_match(parse_match_key(lane, id), :open(terms)))
    }
    ["PLACE", lane, id, number, round, captain, position, entry] => {
      place = Place {
        round: parse_ordinal(round),
        captain: parse_name(captain),
        position: parse_ordinal(position),
      }

      placing = Placing { place, entry: parse_entry(entry) }
      :change(:to_match(parse_match_key(lane, id), :place(parse_ordinal(number), placing)))
    }
    ["SIGNMATCH", lane, id, revision] => {
      :change(:to_match(parse_match_key(lane, id), :sign(parse_number(revision))))
    }
    ["SHOWMATCH", lane, id] => :show_match(parse_match_key(lane, id))
    ["FOLLOWMATCH", lane] => :follow(Feed { topic: :matches, lane: parse_name(lane) })
    ["AUTH" | "OPEN" | "ROLL" | "CORRECT" | "RENAME" | "SIGN" | "SHOW" | "FOLLOW", ..]
      | ["OPENMATCH" | "PLACE" | "SIGNMATCH" | "SHOWMATCH" | "FOLLOWMATCH", ..] =>
        fail Refusal.bad_arguments
    else => fail Refusal.unknown_command
  }
}

// Whether a line's first word is AUTH, even if the rest is malformed.
pub fn is_sign_in(line: [u8]) -> Bool { line.utf8_lossy().words().first() == "AUTH" }

fn parse_name(word: Str) -> Name { Name.of(word) else fail Refusal.bad_arguments }

fn parse_key(lane: Str, id: Str) -> GameKey {
  GameKey { lane: parse_name(lane), id: parse_name(id) }
}

fn parse_match_key(lane: Str, id: Str) -> MatchKey {
  MatchKey { lane: parse_name(lane), id: parse_name(id) }
}

fn parse_number(word: Str) -> Int { word.parse_digits(10) else fail Refusal.bad_arguments }

fn parse_pins(word: Str) -> Pins { Pins.of(parse_number(word)) else fail Refusal.bad_arguments }

fn parse_rolls(word: Str) -> List<Pins> {
  var rolls = List<Pins>()
  if word == "none" { return rolls }
  for pins in word.split(',') { rolls.push(parse_pins(pins)) }
  rolls
}

fn parse_count(word: Str) -> Count { Count.of(parse_number(word)) else fail Refusal.bad_arguments }

fn parse_ordinal(word: Str) -> Ordinal {
  Ordinal.of(parse_number(word)) else fail Refusal.bad_arguments
}

// Reads "8/g2+20", "absent+150" or "none".
fn parse_entry(word: Str) -> Entry {
  if word == "none" { return :empty }
  (source, some(digits)) = word.cut('+') else fail Refusal.bad_arguments
  pins = Allowance.of(parse_number(digits)) else fail Refusal.bad_arguments
  match source.cut('/') {
    (lane, some(id)) => :bowled(parse_key(lane, id), pins)
    ("absent", none) => :absent(pins)
    else => fail Refusal.bad_arguments
  }
}

// ## Replies

pub table outcome_line(outcome: Outcome) -> Str {
  :applied  => "OK"
  :repeated => "OK repeat"
}

pub fn refusal_line(reason: Refusal) -> Text { "ERR {reason.name}" }

// Totals are never saved. They're worked out here each time, so none can outlast a correction.
pub fn game_line(key: GameKey, game: Game) -> Text {
  Lineup { home, away, .. } = game.lineup
  fields = [
    "GAME {key.lane} {key.id}",
    "bowler={game.bowler()}",
    "captains={home},{away}",
    "revision={game.revision()}",
    "status={game.status().name}",
    "signed={comma_list(game.signers())}",
    "rolls={comma_list(game.rolls)}",
    "totals={comma_list(scoring.totals(game.rolls))}",
  ]
  fields.join(" ")
}

pub fn match_line(key: MatchKey, league_match: Match, rounds: [Round]) -> Text {
  terms = league_match.terms
  points = standings.points(rounds)
  places = List.filled_by(terms.rounds, at => {
    [terms.home, terms.away].map(captain => team_text(league_match, at + 1, captain)).join(":")
  })

  fields = [
    "MATCH {key.lane} {key.id}",
    "captains={terms.home},{terms.away}",
    "placed={league_match.placings.size}",
    "revision={league_match.revision}",
    "status={league_match.status(rounds).name}",
    "signed={comma_list(league_match.signers())}",
    "scores={comma_list(rounds.map(round => "{round.home.pins}-{round.away.pins}"))}",
    "points={points.home}-{points.away}",
    "places={places.join(";")}",
  ]
  fields.join(" ")
}

fn team_text(league_match: Match, round: Ordinal, captain: Name) -> Text {
  entries = List.filled_by(league_match.terms.size, at => {
    entry_text(league_match.entry(Place { round, captain, position: at + 1 }))
  })

  entries.join(",")
}

fn entry_text(entry: Entry) -> Text {
  match entry {
    :bowled(key, handicap) => "{key.lane}/{key.id}+{handicap}"
    :absent(pins) => "absent+{pins}"
    :empty => "none"
  }
}

fn comma_list<T: Shown>(items: [T]) -> Text { items.map(item => "{item}").join(",") }
