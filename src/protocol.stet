// The text of the messages, which README.md describes.
import ./game { Lineup, Outcome }
import ./names { GameKey, Name }
import ./refusal { Refusal }
import ./state { Command }

pub type Request = | change(GameKey, Command)

pub fn parse(line: [u8]) -> Request {
  text = line.utf8_lossy()
  match text.words().list() {
    ["OPEN", lane, id, bowler, home, away] => {
      lineup = Lineup { bowler: parse_name(bowler), home: parse_name(home), away: parse_name(away) }
      :change(parse_key(lane, id), :open(lineup))
    }
    ["OPEN", ..] => fail Refusal.bad_arguments
    else => fail Refusal.unknown_command
  }
}

fn parse_name(word: Str) -> Name { Name.of(word) else fail Refusal.bad_arguments }

fn parse_key(lane: Str, id: Str) -> GameKey {
  GameKey { lane: parse_name(lane), id: parse_name(id) }
}

pub table outcome_line(outcome: Outcome) -> Str {
  :applied  => "OK"
  :repeated => "OK repeat"
}

pub fn refusal_line(reason: Refusal) -> Text { "ERR {reason.name}" }
