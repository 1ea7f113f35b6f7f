test "the store lets a game be removed only until both captains have signed" {
  key = GameKey { lane: "7", id: "g1" }
  var game = Game(Lineup { bowler: "dee", home: "ann", away: "bo" })
  for number in 1..=12 { _ = game.record(number, :roll(10)) }
  _ = game.sign("ann", 12)
  is_locked = each(false, true)
  if is_locked { _ = game.sign("bo", 12) }

  var before = State {}
  before.save(key, game)
  var after = copy before, tx = saved_state.fake_tx("", Moment.epoch())
  after.games.remove(key)
  saved_state.run_rules(before, after, edit tx)
  expect (tx.broken_rule is not none) == is_locked
}
