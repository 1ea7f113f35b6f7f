fn game_with(rolls: [Pins]) -> Game {
  var game = Game(Lineup { bowler: "dee", home: "ann", away: "bo" })
  for at, pins in rolls { _ = game.record(at + 1, :roll(pins)) }
  game
}

test "a roll that's sent again counts once, but the same pins with the next number count again" {
  var game = game_with([4, 3])
  expect game.record(2, :roll(3)) == :repeated
  expect game.record(1, :roll(4)) == :repeated
  expect game.record(3, :roll(3)) == :applied
  expect game.rolls == [4, 3, 3]
}

test "a number can't be skipped, or used for another roll" {
  var game = game_with([4])
  expect game.record(3, :roll(1)) fails :out_of_order
  expect game.record(1, :roll(5)) fails :conflict
}

test "a roll that's refused leaves its number free" {
  var game = game_with([4])
  expect game.record(2, :roll(7)) fails :impossible
  expect game.record(2, :roll(6)) == :applied
}

test "a finished game takes no more rolls" {
  var game = game_with([10; 12])
  expect game.record(13, :roll(0)) fails :game_over
}
