// The saved matches, and the commands that change them.
part of state

pub type MatchCommand = open(Terms) | place(Ordinal, Placing) | sign(revision: Int)

// A saved match, with the number of its latest update.
pub data MatchRow { league_match: Match, update: Int }

data MatchIndexes { update: updates.Index }

MatchIndexes is store.Indexes<MatchKey, MatchRow> {
  fn add_keys(edit self, key: MatchKey, row: MatchRow) { @update.add((key.lane, row.update)) }
}

// The one place that a game holds.
data Holder { match_key: MatchKey, place: Place }

// Whether a saved match stays saved, with its terms and its placings. Its places change only with a
// new revision, which voids the signatures, and nothing else takes one away.
fn is_match_continued(saved: MatchRow?, replacement: MatchRow?) -> Bool {
  was = saved?.league_match else return true
  now = replacement?.league_match else return false
  if now.terms != was.terms or now.placings.first_items(was.placings.size) != was.placings {
    return false
  }

  if now.revision > was.revision { return not now.has_home_signed and not now.has_away_signed }
  now.revision == was.revision
    and now.places == was.places
    and now.placings.size == was.placings.size
    and (now.has_home_signed or not was.has_home_signed)
    and (now.has_away_signed or not was.has_away_signed)
}

// ## Reading

pub fn State.league_match(self, key: MatchKey) -> Match {
  claim succeeds == (@matches.row(key) is not none)
  claim if succeeds { identical(@matches.row(key)?.league_match, some(result)) }

  @matches.get(key)?.league_match else fail Refusal.no_such_match
}

// ## Scores

// Scores are never saved. They're worked out here each time, so none can outlast a correction.
pub fn State.rounds(self, league_match: Match) -> List<Round> {
  claim result.size == league_match.terms.rounds
  claim every at, round in result {
    @is_team_score(round.home, league_match, at + 1, league_match.terms.home)
      and @is_team_score(round.away, league_match, at + 1, league_match.terms.away)
  }

  var rounds = List<Round>()
  for at in 0..league_match.terms.rounds {
    home = @team_score(league_match, at + 1, league_match.terms.home)
    away = @team_score(league_match, at + 1, league_match.terms.away)
    rounds.push(Round { home, away })
  }

  rounds
}

fn State.team_score(self, league_match: Match, round: Ordinal, captain: Name) -> Score {
  claim @is_team_score(result, league_match, round, captain)

  var pins = 0, is_finished = true
  for at in 0..league_match.terms.size {
    // So far, it has looked at the first `at` positions.
    invariant is_finished == @is_team_finished(league_match, round, captain, at)

    score = @score(league_match, Place { round, captain, position: at + 1 })
    pins += score.pins
    is_finished = is_finished and score.is_finished
  }

  Score { pins, is_finished }
}

fn State.score(self, league_match: Match, place: Place) -> Score {
  claim result.pins == @pins_at(league_match, place)
  claim result.is_finished == @is_finished_at(league_match, place)

  match league_match.entry(place) {
    :bowled(key, handicap) => {
      rolls = @placed_game(key).rolls
      Score {
        pins: handicap + scoring.latest_total(rolls),
        is_finished: scoring.is_finished(rolls),
      }
    }
    :absent(pins) => Score { pins, is_finished: true }
    :empty => Score { pins: 0, is_finished: false }
  }
}

fn State.placed_game(self, key: GameKey) -> Game {
  @games.get(key)?.game else panic("only a saved game is placed, and none is ever removed")
}

// ## Changing

pub fn State.run_match(
  edit self,
  roster: Roster,
  caller: Caller,
  key: MatchKey,
  command: MatchCommand,
) -> Outcome {
  spec was_valid = (old self).is_valid()
  spec is_repeat = command.is_repeat(old self, caller, key)
  spec is_applied = succeeds and result is :applied

  // A command is confirmed exactly when its caller may give it, and it's a repeat or acceptable.
  claim if was_valid {
    succeeds
      == (command.is_permitted(caller, key)
        and (is_repeat or command.is_acceptable(old self, roster, caller, key)))
  }

  claim if succeeds { (result is :repeated) == is_repeat }

  // It does what it says to its own match and that one's games, and nothing to any other.
  claim if is_applied { command.is_carried_out(old self, self, caller, key) }
  claim @matches.differs_only_at(old @matches, key)
  claim if was_valid and not is_applied { identical(self, old self) }
  claim if was_valid { @is_valid() }

  // Whatever else the rules say, no game is ever stuck in a match that isn't locked.
  claim if was_valid and (old self).game_to_take_out(caller, key, command) is some(freed) {
    is_applied and every other: MatchKey, place: Place { not @holds(other, place, freed) }
  }

  match (caller, command) {
    (:terminal(lane), :open(terms)) if lane == key.lane => @open_match(roster, key, terms)
    (:terminal(lane), :place(number, placing)) if lane == key.lane => @place(key, number, placing)
    (:captain(name), :sign(revision)) => @sign_match(key, name, revision)
    else => fail Refusal.forbidden
  }
}

fn State.open_match(edit self, roster: Roster, key: MatchKey, terms: Terms) -> Outcome {
  if @matches.get(key) is some(existing) {
    if existing.league_match.terms != terms { fail Refusal.id_in_use }
    return :repeated
  }

  roster.check_captain(terms.home)
  roster.check_captain(terms.away)
  @save_match(key, Match(terms))
  :applied
}

fn State.place(edit self, key: MatchKey, number: Ordinal, placing: Placing) -> Outcome {
  var league_match = @league_match(key)

  // An unknown game is refused ahead of the match's own refusals, and an unsuitable one after them.
  lineup: Lineup? = if placing.entry.game() is some(placed) { @game(placed).lineup } else { none }
  replaced = league_match.entry(placing.place)
  if league_match.place(number, placing) is :repeated { return :repeated }
  if lineup is some(playing) and not league_match.terms.has_captains_of(playing) {
    fail Refusal.wrong_captains
  }

  holder = Holder { match_key: key, place: placing.place }
  if placing.entry.game() is some(placed)
      and @holders.get(placed) is some(held)
      and held != holder {
    fail Refusal.already_placed
  }

  if replaced.game() is some(freed) { @holders.remove(freed) }
  if placing.entry.game() is some(placed) { @holders.put(placed, holder) }
  @save_match(key, league_match)
  :applied
}

// This is one change to the store, so the match and its games are saved together or not at all.
fn State.sign_match(edit self, key: MatchKey, captain: Name, revision: Int) -> Outcome {
  var league_match = @league_match(key)
  if league_match.sign(captain, revision, @rounds(league_match)) is :repeated { return :repeated }
  @sign_games(league_match.games(), captain)
  @save_match(key, league_match)
  :applied
}

// The match's revision vouches for each game's, since it rises whenever one of those does.
fn State.sign_games(edit self, keys: [GameKey], captain: Name) {
  claim succeeds == every key in keys { is_signable((old self).saved_game(key), captain) }
  claim if succeeds { @has_signed_just(old self, keys, captain) }
  claim identical(self, State { ..old self, games: @games, latest_updates: @latest_updates })

  for at, key in keys {
    invariant @has_signed_just(old self, keys[..at], captain)

    // One game that couldn't be signed would have failed the whole change.
    invariant every signed in keys[..at] { is_signable((old self).saved_game(signed), captain) }

    _ = @edit_game(key, game => game.sign(captain, game.revision()))
  }
}

fn State.revise_match_holding(edit self, game_key: GameKey) {
  claim identical(self, State {
    ..old self,
    matches: @matches,
    latest_match_updates: @latest_match_updates,
  })

  claim match @holders.row(game_key) {
    some(holder) => @has_revised(old self, holder.match_key)
      and @matches.differs_only_at(old @matches, holder.match_key)
    none => identical(self, old self)
  }

  key = @holders.get(game_key)?.match_key else return
  var league_match = @matches.get(key)?.league_match else panic("no match is ever removed")
  league_match.revise()
  @save_match(key, league_match)
}

fn State.save_match(edit self, key: MatchKey, take league_match: Match) {
  update = updates.count(edit @latest_match_updates, key.lane)
  @matches.put(key, MatchRow { league_match, update })
}
