const key = GameKey { lane: "7", id: "g1" }
const lineup = Lineup { bowler: "dee", home: "ann", away: "bo" }

fn game_of(rolls: [scoring.Pins], signers: [Name] = []) -> Game {
  var game = Game(lineup)
  for at, pins in rolls { _ = game.record(at + 1, :roll(pins)) }
  for name in signers { _ = game.sign(name, rolls.size) }
  game
}

fn perfect_game(signers: [Name]) -> Game { game_of([10; 12], signers) }

// The perfect game with its last roll corrected, and then signed.
fn corrected_game(signers: [Name]) -> Game {
  var game = perfect_game([])
  _ = game.record(13, :correction(game.rolls[..11] + [9]))
  for name in signers { _ = game.sign(name, 13) }
  game
}

// Whether the store's rules let a saved game be replaced by another, or removed.
fn may_replace(saved: Game, replacement: Game?) -> Bool {
  var before = State {}
  before.save(key, saved)
  var after = copy before, tx = saved_state.fake_tx("", Moment.epoch())
  if replacement is some(game) { after.save(key, game) } else { after.games.remove(key) }
  saved_state.run_rules(before, after, edit tx)
  tx.broken_rule is none
}

test "the store lets a game be bowled, corrected and signed" {
  expect may_replace(game_of([4]), game_of([4, 3]))
  expect may_replace(perfect_game([]), perfect_game(["ann"]))
  expect may_replace(perfect_game(["ann"]), corrected_game([]))
  expect may_replace(perfect_game(["ann"]), perfect_game(["ann", "bo"]))
}

test "the store lets no game be removed" {
  expect not may_replace(
    each(game_of([]), perfect_game(["ann"]), perfect_game(["ann", "bo"])),
    none,
  )
}

test "the store lets no locked game be corrected" {
  expect not may_replace(perfect_game(["ann", "bo"]), corrected_game([]))
}

test "the store lets no game lose a roll, or have one rewritten" {
  expect not may_replace(game_of([4, 3]), game_of(each([], [4], [4, 2], [5, 3, 1])))
}

test "the store lets no game change its bowler or a captain" {
  other = each(
    Lineup { ..lineup, bowler: "eli" },
    Lineup { ..lineup, home: "cy" },
    Lineup { ..lineup, away: "cy" },
  )
  expect not may_replace(game_of([]), Game(other))
}

test "the store lets a signature go when the game is corrected, and only then" {
  captain: Name = each("ann", "bo")
  expect not may_replace(perfect_game([captain]), perfect_game([]))
  expect not may_replace(perfect_game([captain]), corrected_game([captain]))
}
