// The rules of a saved match, for claims only.
part of state

spec fn State.saved_game(self, key: GameKey) -> Game? { @games.row(key)?.game }

// ## Scores

// An entry counts its own pins, and its game's latest settled total.
spec fn State.pins_at(self, league_match: Match, place: Place) -> Int {
  match league_match.places.get(place) {
    some(:bowled(key, handicap)) => {
      handicap
        + if @saved_game(key) is some(game) { rulebook.settled_total(game.rolls, 10) } else { 0 }
    }
    some(:absent(pins)) => pins
    some(:empty) | none => 0
  }
}

// Whether a place is filled, and has no game that needs a roll.
spec fn State.is_finished_at(self, league_match: Match, place: Place) -> Bool {
  match league_match.places.get(place) {
    some(:bowled(key, _)) =>
      @saved_game(key) is some(game) and game.rolls.size >= rulebook.rolls_needed(game.rolls, 9)
    some(:absent(_)) => true
    some(:empty) | none => false
  }
}

// The pins in a team's first `count` places in a round.
spec fn State.team_pins(
  self,
  league_match: Match,
  round: Ordinal,
  captain: Name,
  count: Int,
) -> Int {
  if not (1 <= count <= 6) { return 0 }
  @team_pins(league_match, round, captain, count - 1)
    + @pins_at(league_match, Place { round, captain, position: count })
}

spec fn State.is_team_finished(
  self,
  league_match: Match,
  round: Ordinal,
  captain: Name,
  count: Int,
) -> Bool {
  every position in 1..=min(count, 6) {
    @is_finished_at(league_match, Place { round, captain, position })
  }
}

spec fn State.is_team_score(
  self,
  score: Score,
  league_match: Match,
  round: Ordinal,
  captain: Name,
) -> Bool {
  score.pins == @team_pins(league_match, round, captain, league_match.terms.size)
    and score.is_finished
      == @is_team_finished(league_match, round, captain, league_match.terms.size)
}

// ## Signing games

spec fn is_signable(saved: Game?, captain: Name) -> Bool {
  saved is some(game) and game.accepts_signature(captain, game.entries.size)
}

// Whether these games have the captain's signature, and nothing else differs from `before`'s games.
spec fn State.has_signed_just(self, before: State, keys: [GameKey], captain: Name) -> Bool {
  every key: GameKey {
    if keys.has(key) {
      is_signed(before.games.row(key), @games.row(key), captain)
    } else {
      @games.row(key) == before.games.row(key)
    }
  }
}

// A game that had the signature already isn't saved again.
spec fn is_signed(was: Sheet?, now: Sheet?, captain: Name) -> Bool {
  saved = was?.game else return false
  game = now?.game else return false
  is_carried_out(saved, game, :captain(captain), :sign(saved.entries.size))
    and if has_counted(saved, :captain(captain), :sign(saved.entries.size)) { now == was }
}
