fn game_with(rolls: [Pins]) -> Game {
  var game = Game(Lineup { bowler: "dee", home: "ann", away: "bo" })
  for at, pins in rolls { _ = game.record(at + 1, :roll(pins)) }
  game
}

// No method can do this, so it's for testing the store's own check.
pub fn with_rolls(game: Game, rolls: [Pins]) -> Game { Game { ..game, rolls } }

test "a roll that's sent again counts once, but the same pins with the next number count again" {
  var game = game_with([4, 3])
  expect game.record(2, :roll(3)) == :repeated
  expect game.record(1, :roll(4)) == :repeated
  expect game.record(3, :roll(3)) == :applied
  expect game.rolls == [4, 3, 3]
}

test "a number can't be skipped, or used for another roll" {
  var game = game_with([4])
  expect game.record(3, :roll(1)) fails :out_of_order
  expect game.record(1, :roll(5)) fails :conflict
}

test "a roll that's refused leaves its number free" {
  var game = game_with([4])
  expect game.record(2, :roll(7)) fails :impossible
  expect game.record(2, :roll(6)) == :applied
}

test "a finished game takes no more rolls" {
  var game = game_with([10; 12])
  expect game.record(13, :roll(0)) fails :game_over
}

test "a late resend doesn't undo a correction, or the rolls after one" {
  var game = game_with([4])
  expect game.record(2, :correction([5])) == :applied
  expect game.record(3, :roll(2)) == :applied
  expect game.record(1, :roll(4)) == :repeated
  expect game.record(2, :correction([5])) == :repeated
  expect game.rolls == [5, 2]
}

test "a correction has to leave a game that could have been bowled" {
  var game = game_with([10, 7, 2])
  expect game.record(4, :correction([9, 7, 2])) fails :impossible
  expect game.record(4, :correction([9, 1, 7, 2])) == :applied
}

test "a correction can grant a finished game an extra roll" {
  var game = game_with([0; 20])
  expect game.record(21, :correction(game.rolls[..19] + [10])) == :applied
  expect game.record(22, :roll(6)) == :applied
  expect scoring.totals(game.rolls).last() == 16
}

test "a game that's out of corrections can still be bowled" {
  var game = game_with([])
  for number in 1..=1_000 { _ = game.record(number, :correction([1])) }
  expect game.record(1_001, :correction([2])) fails :too_many_corrections
  expect game.record(1_001, :correction([9, 9])) fails :too_many_corrections
  expect game.record(1_001, :roll(2)) == :applied
}

test "a game has its latest name, whatever is bowled, corrected or sent again" {
  reports: List<Report> = [
    :renaming("eli"),
    :roll(4),
    :renaming("dee"),
    :renaming("fay"),
    :correction([5]),
    :roll(2),
  ]
  var game = game_with([])
  expect game.bowler() == "dee"
  for at, name in ["eli", "eli", "dee", "fay", "fay", "fay"] {
    expect game.record(at + 1, reports[at]) == :applied and game.bowler() == name
  }

  for at, report in reports {
    expect game.record(at + 1, report) == :repeated and game.bowler() == "fay"
  }

  expect game.rolls == [5, 2]
}

test "renamings stop at revision 1,000, whatever took the game there" {
  var game = game_with([4])
  earlier = each(Report.correction([4]), Report.renaming("eli"))
  for number in 2..=999 { _ = game.record(number, earlier) }
  expect game.record(1_000, :renaming("fay")) == :applied
  expect game.record(1_000, :renaming("fay")) == :repeated
  expect game.record(1_000, :renaming("gus")) fails :conflict
  expect game.record(1_002, :renaming("gus")) fails :out_of_order
  expect game.record(1_001, :renaming("gus")) fails :too_many_corrections
  expect game.record(1_001, :correction([5])) fails :too_many_corrections
  expect game.record(1_001, :roll(2)) == :applied
  expect game.record(1_002, :renaming("gus")) fails :too_many_corrections
  expect game.bowler() == "fay"
}

test "a game can't be signed until its last bonus roll is in" {
  var game = game_with([10; 11])
  expect game.sign("ann", 11) fails :unfinished
}

test "a game is still being played until its last roll, however many that takes" {
  rolls = each(List.filled(12, Pins(10)), List.filled(20, Pins(4)), List.filled(21, Pins(5)))
  for count in 0..rolls.size { expect game_with(rolls[..count]).status() == :playing }
  expect game_with(rolls).status() == :finished
}

test "one captain can't lock a game by signing twice" {
  var game = game_with([10; 12])
  expect game.sign("ann", 12) == :applied
  expect game.sign("ann", 12) == :repeated
  expect game.status() == :finished
}

test "only a correction that's accepted voids a signature, even if it leaves the rolls the same" {
  var game = game_with([10; 12])
  same = Report.correction(game.rolls)
  _ = game.sign("bo", 12)
  expect game.record(13, :correction([9, 9])) fails :impossible
  expect game.signers() == ["bo"]
  expect game.record(13, same) == :applied
  expect game.signers() == []

  _ = game.sign("bo", 13)
  expect game.record(13, same) == :repeated
  expect game.signers() == ["bo"]
}
