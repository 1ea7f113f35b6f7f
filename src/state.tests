const key = GameKey { lane: "7", id: "g1" }
const lineup = Lineup { bowler: "dee", home: "ann", away: "bo" }

fn game_of(rolls: [scoring.Pins], signers: [Name] = []) -> Game {
  var game = Game(lineup)
  for at, pins in rolls { _ = game.record(at + 1, :roll(pins)) }
  for name in signers { _ = game.sign(name, rolls.size) }
  game
}

fn perfect_game(signers: [Name]) -> Game { game_of([10; 12], signers) }

// The perfect game with its last roll corrected, and then signed.
fn corrected_game(signers: [Name]) -> Game {
  var game = perfect_game([])
  _ = game.record(13, :correction(game.rolls[..11] + [9]))
  for name in signers { _ = game.sign(name, 13) }
  game
}

// The perfect game with each of these names in turn, and then signed.
fn renamed_game(bowlers: [Name], signers: [Name] = []) -> Game {
  var game = perfect_game([])
  for bowler in bowlers { _ = game.record(game.revision() + 1, :renaming(bowler)) }
  for name in signers { _ = game.sign(name, game.revision()) }
  game
}

// Whether the store's rules let a saved game be replaced by another, or removed.
fn may_replace(saved: Game, replacement: Game?) -> Bool {
  var before = State {}
  before.save(key, saved)
  var after = copy before, tx = saved_state.fake_tx("", Moment.epoch())
  if replacement is some(game) { after.save(key, game) } else { after.games.remove(key) }
  saved_state.run_rules(before, after, edit tx)
  tx.broken_rule is none
}

test "the store lets a game be bowled, corrected and signed" {
  expect may_replace(game_of([4]), game_of([4, 3]))
  expect may_replace(perfect_game([]), perfect_game(["ann"]))
  expect may_replace(perfect_game(["ann"]), corrected_game([]))
  expect may_replace(perfect_game(["ann"]), perfect_game(["ann", "bo"]))
}

test "the store lets no game be removed" {
  expect not may_replace(
    each(game_of([]), perfect_game(["ann"]), perfect_game(["ann", "bo"])),
    none,
  )
}

test "the store lets no locked game be corrected" {
  expect not may_replace(perfect_game(["ann", "bo"]), corrected_game([]))
}

test "the store lets no game lose a roll, or have one rewritten" {
  expect not may_replace(game_of([4, 3]), game_of(each([], [4], [4, 2], [5, 3, 1])))
}

test "the store lets no game change a captain, or the bowler that it was opened with" {
  other = each(
    Lineup { ..lineup, bowler: "eli" },
    Lineup { ..lineup, home: "cy" },
    Lineup { ..lineup, away: "cy" },
  )
  expect not may_replace(game_of([]), Game(other))
}

test "the store lets a signature go when the game is corrected, and not for nothing" {
  captain: Name = each("ann", "bo")
  expect not may_replace(perfect_game([captain]), perfect_game([]))
  expect not may_replace(perfect_game([captain]), corrected_game([captain]))
}

test "the store lets a game be renamed, but not if it's locked or keeps a signature" {
  expect may_replace(perfect_game(["ann"]), renamed_game(["eli"]))
  expect not may_replace(perfect_game(["ann"]), renamed_game(["eli"], ["ann"]))
  expect not may_replace(perfect_game(["ann", "bo"]), renamed_game(["eli"]))
}

test "the store lets no renaming be lost or rewritten" {
  expect not may_replace(
    renamed_game(["eli", "fay"]),
    renamed_game(each([], ["eli"], ["eli", "gus"])),
  )
}

test "the store lets no renaming change a roll" {
  expect not may_replace(perfect_game([]), game.with_rolls(renamed_game(["eli"]), [10]))
}

// ## Matches

const match_key = MatchKey { lane: "7", id: "m1" }
const terms = Terms { home: "ann", away: "bo", rounds: 1, size: 1 }

// Each of `pins` is placed in turn for ann's absent bowler, and then the match is signed.
fn match_of(pins: [league_match.Allowance], signers: [Name] = []) -> Match {
  var league_match = Match(terms)
  for at, given in pins {
    place = Place { round: 1, captain: "ann", position: 1 }
    _ = league_match.place(at + 1, Placing { place, entry: :absent(given) })
  }

  for name in signers { _ = league_match.sign(name, pins.size, []) }
  league_match
}

// Whether the store's rules let a saved match be replaced by another, or removed.
fn may_replace_match(saved: Match, replacement: Match?) -> Bool {
  var before = State {}
  before.save_match(match_key, saved)
  var after = copy before, tx = saved_state.fake_tx("", Moment.epoch())
  if replacement is some(next) {
    after.save_match(match_key, next)
  } else {
    after.matches.remove(match_key)
  }

  saved_state.run_rules(before, after, edit tx)
  tx.broken_rule is none
}

test "the store lets a match be placed and signed" {
  expect may_replace_match(match_of([]), match_of([100]))
  expect may_replace_match(match_of([100]), match_of([100], ["ann"]))
  expect may_replace_match(match_of([100], ["ann"]), match_of([100, 120]))
  expect may_replace_match(match_of([100], ["ann"]), match_of([100], ["ann", "bo"]))
}

test "the store lets no match be removed, and no locked one be changed" {
  locked = match_of([100], ["ann", "bo"])
  expect not may_replace_match(each(match_of([]), locked), none)
  expect not may_replace_match(locked, match_of([100, 120]))
}

test "the store lets no match change its terms, lose a placing or go back a revision" {
  expect not may_replace_match(match_of([]), Match(Terms { ..terms, rounds: 2 }))
  expect not may_replace_match(match_of([100]), match_of(each([], [120], [120, 100])))

  var revised = match_of([100])
  revised.revise()
  expect not may_replace_match(revised, match_of([100]))
  expect not may_replace_match(revised, match_of([100, 100]))
}

test "the store lets a match's signature go with a new revision, and only then" {
  captain: Name = each("ann", "bo")
  expect not may_replace_match(match_of([100], [captain]), match_of([100]))
  expect not may_replace_match(match_of([100], [captain]), match_of([100, 120], [captain]))
}
