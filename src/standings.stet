// The points that a match's rounds give.

// The pins of a place or of a team in one round, and whether they're all in.
pub data Score { pins: Int, is_finished: Bool }

pub data Round { home: Score, away: Score }

pub data Points { home: Int, away: Int }

fn Round.is_finished(self) -> Bool { @home.is_finished and @away.is_finished }

pub fn is_finished(rounds: [Round]) -> Bool {
  claim result == every round in rounds { is_over(round) }

  rounds.all(round => round.is_finished())
}

pub fn points(rounds: [Round]) -> Points {
  // Each finished round gives its points, and once they all are, so do the teams' sums.
  spec are_all_over = every round in rounds { is_over(round) }
  spec home_sum = rounds.sum(round => round.home.pins)
  spec away_sum = rounds.sum(round => round.away.pins)
  claim result.home
    == rounds.sum(home_points) + if are_all_over { points_for(home_sum, away_sum) } else { 0 }
  claim result.away
    == rounds.sum(away_points) + if are_all_over { points_for(away_sum, home_sum) } else { 0 }

  // No point is made up or lost, and none is given for what's unfinished.
  claim result.home + result.away == 2 * rounds.count(is_over) + if are_all_over { 2 } else { 0 }

  var won = Points { home: 0, away: 0 }
  for round in rounds {
    if round.is_finished() { won.award(round.home.pins, round.away.pins) }
  }

  if is_finished(rounds) {
    won.award(rounds.sum(round => round.home.pins), rounds.sum(round => round.away.pins))
  }

  won
}

fn Points.award(edit self, home_pins: Int, away_pins: Int) {
  if home_pins > away_pins {
    @home += 2
  } else if away_pins > home_pins {
    @away += 2
  } else {
    @home += 1
    @away += 1
  }
}

// ## The rules for points in README.md's words, for claims only

spec fn is_over(round: Round) -> Bool { round.home.is_finished and round.away.is_finished }

spec fn points_for(ours: Int, theirs: Int) -> Int {
  if ours > theirs { 2 } else if ours == theirs { 1 } else { 0 }
}

spec fn home_points(round: Round) -> Int {
  if is_over(round) { points_for(round.home.pins, round.away.pins) } else { 0 }
}

spec fn away_points(round: Round) -> Int {
  if is_over(round) { points_for(round.away.pins, round.home.pins) } else { 0 }
}
