// The points that a match's rounds give.

// The pins of a place or of a team in one round, and whether they're all in.
pub data Score { pins: Int, is_finished: Bool }

pub data Round { home: Score, away: Score }

pub data Points { home: Int, away: Int }

fn Round.is_finished(self) -> Bool { @home.is_finished and @away.is_finished }

pub fn is_finished(rounds: [Round]) -> Bool { rounds.all(round => round.is_finished()) }

pub fn points(rounds: [Round]) -> Points {
  var won = Points { home: 0, away: 0 }
  for round in rounds {
    if round.is_finished() { won.award(round.home.pins, round.away.pins) }
  }

  if is_finished(rounds) {
    won.award(rounds.sum(round => round.home.pins), rounds.sum(round => round.away.pins))
  }

  won
}

fn Points.award(edit self, home_pins: Int, away_pins: Int) {
  if home_pins > away_pins {
    @home += 2
  } else if away_pins > home_pins {
    @away += 2
  } else {
    @home += 1
    @away += 1
  }
}
