// What the claims expect of the saved matches, and of each command in saved_matches.stet.
part of state

spec fn State.saved_game(self, key: GameKey) -> Game? { @games.row(key)?.game }

spec fn State.saved_match(self, key: MatchKey) -> Match? { @matches.row(key)?.league_match }

spec fn State.holds(self, key: MatchKey, place: Place, game_key: GameKey) -> Bool {
  @saved_match(key) is some(league_match) and league_match.game_at(place) == game_key
}

// ## What every change keeps true

// `holders` has just the places that games hold, so no game holds two. Each such game is saved, has
// its match's captains, and has any signature that its match has.
spec fn State.is_valid(self) -> Bool {
  (every key: MatchKey, place: Place, game_key: GameKey {
    @holds(key, place, game_key) == (@holders.row(game_key) == Holder { match_key: key, place })
  })
    and every game_key: GameKey {
      if @holders.row(game_key) is some(holder) {
        @saved_match(holder.match_key) is some(league_match)
          and @saved_game(game_key) is some(game)
          and suits(game, league_match.terms)
          and (if league_match.has_home_signed { has_signature(game, league_match.terms.home) })
          and (if league_match.has_away_signed { has_signature(game, league_match.terms.away) })
      }
    }
}

// A game's rolls never change under a match that keeps its revision, as a signed one does, and nor
// do its reports, which name its bowler. So a captain who looked at that revision has seen them.
// Nothing at all changes in a locked match's games.
spec fn State.keeps_what_was_signed(self, before: State) -> Bool {
  every key: MatchKey, place: Place, game_key: GameKey {
    if before.saved_match(key) is some(was) and was.game_at(place) == game_key {
      (if @saved_match(key)?.revision == was.revision {
        @saved_game(game_key)?.rolls == before.saved_game(game_key)?.rolls
          and @saved_game(game_key)?.reports == before.saved_game(game_key)?.reports
      })
        and if was.has_home_signed and was.has_away_signed {
          @games.row(game_key) == before.games.row(game_key)
        }
    }
  }
}

// Data that was saved before there were matches is valid too.
pub proof fn state_without_matches_is_valid(state: State) {
  require every key: MatchKey { state.matches.row(key) is none }
  require every key: GameKey { state.holders.row(key) is none }

  claim state.is_valid()
}

spec fn suits(game: Game, terms: Terms) -> Bool {
  Lineup { home, away, .. } = game.lineup
  (home == terms.home or home == terms.away) and (away == terms.home or away == terms.away)
}

spec fn has_signature(game: Game, name: Name) -> Bool {
  (game.has_home_signed and name == game.lineup.home)
    or (game.has_away_signed and name == game.lineup.away)
}

// ## Commands

// The lane's terminal opens its matches and fills their places, and captains sign them.
spec fn MatchCommand.is_permitted(self, caller: Caller, key: MatchKey) -> Bool {
  if self is :sign(_) { caller is :captain(_) } else { caller == :terminal(key.lane) }
}

// Whether the match already holds just what the command asks for.
spec fn MatchCommand.is_repeat(self, before: State, caller: Caller, key: MatchKey) -> Bool {
  saved = before.saved_match(key) else return false
  match self {
    :open(terms) => saved.terms == terms
    :place(number, placing) => saved.placings.get(number - 1) == placing
      and if placing.entry is :bowled(game_key, _) { before.saved_game(game_key) is not none }
    :sign(revision) => before.accepts_signature(saved, caller, revision)
      and caller is :captain(name)
      and saved.has_signature_of(name)
  }
}

// Whether a command that isn't a repeat has to be carried out.
spec fn MatchCommand.is_acceptable(
  self,
  before: State,
  roster: Roster,
  caller: Caller,
  key: MatchKey,
) -> Bool {
  match self {
    :open(terms) => before.saved_match(key) is none
      and terms.home != terms.away
      and roster.has_captain(terms.home)
      and roster.has_captain(terms.away)
    :place(number, placing) => before.saved_match(key) is some(saved)
      and saved.accepts_placing(number, placing)
      and if placing.entry is :bowled(game_key, _) {
        before.saved_game(game_key) is some(game)
          and suits(game, saved.terms)
          and every other: MatchKey, place: Place {
            if before.holds(other, place, game_key) { other == key and place == placing.place }
          }
      }
    :sign(revision) =>
      before.saved_match(key) is some(saved) and before.accepts_signature(saved, caller, revision)
  }
}

// The game whose place an unlocked match's own lane is setting to `none`, with the next number.
spec fn State.game_to_take_out(
  self,
  caller: Caller,
  key: MatchKey,
  command: MatchCommand,
) -> GameKey? {
  saved = try @saved_match(key)
  :place(number, placing) = command else return none
  is_next = caller == :terminal(key.lane) and number == saved.placings.size + 1
  is_locked = saved.has_home_signed and saved.has_away_signed
  if is_next and not is_locked and placing.entry is :empty {
    saved.game_at(placing.place)
  } else {
    none
  }
}

// The match's captains, and nobody else, can sign its latest revision once every round is finished.
spec fn State.accepts_signature(self, saved: Match, caller: Caller, revision: Int) -> Bool {
  Terms { home, away, rounds, size } = saved.terms
  (caller == :captain(home) or caller == :captain(away))
    and revision == saved.revision
    and every round in 1..=rounds {
      @is_team_finished(saved, round, home, size) and @is_team_finished(saved, round, away, size)
    }
}

// Whether `after` is `before` once the command has been carried out, in its match and in every
// game.
spec fn MatchCommand.is_carried_out(
  self,
  before: State,
  after: State,
  caller: Caller,
  key: MatchKey,
) -> Bool {
  now = after.saved_match(key) else return false
  match self {
    :open(terms) => now.is_new(terms) and identical(after.games, before.games)
    :place(_, placing) => before.saved_match(key) is some(was)
      and now.is_placed(was, placing)
      and identical(after.games, before.games)
    :sign(_) => before.saved_match(key) is some(was)
      and caller is :captain(name)
      and now.is_signed(was, name)
      and every game_key: GameKey {
        if any place: Place { was.game_at(place) == game_key } {
          is_signed(before.games.row(game_key), after.games.row(game_key), name)
        } else {
          after.games.row(game_key) == before.games.row(game_key)
        }
      }
  }
}

// Whether a match has the revision after its one in `before`, with the same places.
spec fn State.has_revised(self, before: State, key: MatchKey) -> Bool {
  was = before.saved_match(key) else return false
  now = @saved_match(key) else return false
  now.follows(was) and identical(now.places, was.places) and now.placings == was.placings
}

// ## Scores

// An entry counts its own pins, and its game's latest settled total.
spec fn State.pins_at(self, league_match: Match, place: Place) -> Int {
  match league_match.places.get(place) {
    some(:bowled(key, handicap)) => {
      handicap
        + if @saved_game(key) is some(game) { rulebook.settled_total(game.rolls, 10) } else { 0 }
    }
    some(:absent(pins)) => pins
    some(:empty) | none => 0
  }
}

// Whether a place is filled, and has no game that needs a roll.
spec fn State.is_finished_at(self, league_match: Match, place: Place) -> Bool {
  match league_match.places.get(place) {
    some(:bowled(key, _)) =>
      @saved_game(key) is some(game) and game.rolls.size >= rulebook.rolls_needed(game.rolls, 9)
    some(:absent(_)) => true
    some(:empty) | none => false
  }
}

// The pins in a team's first `count` places in a round.
spec fn State.team_pins(
  self,
  league_match: Match,
  round: Ordinal,
  captain: Name,
  count: Int,
) -> Int {
  if not (1 <= count <= 6) { return 0 }
  @team_pins(league_match, round, captain, count - 1)
    + @pins_at(league_match, Place { round, captain, position: count })
}

spec fn State.is_team_finished(
  self,
  league_match: Match,
  round: Ordinal,
  captain: Name,
  count: Int,
) -> Bool {
  every position in 1..=min(count, 6) {
    @is_finished_at(league_match, Place { round, captain, position })
  }
}

spec fn State.is_team_score(
  self,
  score: Score,
  league_match: Match,
  round: Ordinal,
  captain: Name,
) -> Bool {
  score.pins == @team_pins(league_match, round, captain, league_match.terms.size)
    and score.is_finished
      == @is_team_finished(league_match, round, captain, league_match.terms.size)
}

// ## Signing games

spec fn is_signable(saved: Game?, captain: Name) -> Bool {
  saved is some(game) and game.accepts_signature(captain, game.reports.size)
}

// Whether these games have the captain's signature, and nothing else differs from `before`'s games.
spec fn State.has_signed_just(self, before: State, keys: [GameKey], captain: Name) -> Bool {
  every key: GameKey {
    if keys.has(key) {
      is_signed(before.games.row(key), @games.row(key), captain)
    } else {
      @games.row(key) == before.games.row(key)
    }
  }
}

// A game that had the signature already isn't saved again.
spec fn is_signed(was: GameRow?, now: GameRow?, captain: Name) -> Bool {
  saved = was?.game else return false
  game = now?.game else return false
  signing = Command.sign(saved.reports.size)
  signing.is_carried_out(saved, game, :captain(captain))
    and if signing.is_repeat(saved, :captain(captain)) { now == was }
}
