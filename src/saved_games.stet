// The saved games, and the commands that change them.
part of state

pub type Command = open(Lineup) | record(Ordinal, Report) | sign(revision: Int)

// A saved game, with the number of its latest update.
pub data GameRow { game: Game, update: Int }

data GameIndexes { update: updates.Index }

GameIndexes is store.Indexes<GameKey, GameRow> {
  fn add_keys(edit self, key: GameKey, row: GameRow) { @update.add((key.lane, row.update)) }
}

// Whether a saved game stays saved, with its lineup and its reports. Its rolls change only with a
// new roll or correction. Any new report voids the signatures, and nothing else takes one away.
fn is_continued(saved: GameRow?, replacement: GameRow?) -> Bool {
  was = saved?.game else return true
  now = replacement?.game else return false
  if now.lineup != was.lineup or now.reports.first_items(was.reports.size) != was.reports {
    return false
  }

  if now.reports.size > was.reports.size {
    is_only_renamed = now.reports[was.reports.size..].all(report => report is :renaming(_))
    if is_only_renamed and now.rolls != was.rolls { return false }
    return not now.has_home_signed and not now.has_away_signed
  }

  now.rolls == was.rolls
    and (now.has_home_signed or not was.has_home_signed)
    and (now.has_away_signed or not was.has_away_signed)
}

// ## Reading

pub fn State.game(self, key: GameKey) -> Game {
  claim succeeds == (@games.row(key) is not none)
  claim if succeeds { @games.row(key)?.game == result }

  @games.get(key)?.game else fail Refusal.no_such_game
}

// ## Changing

pub fn State.run(
  edit self,
  roster: Roster,
  caller: Caller,
  key: GameKey,
  command: Command,
) -> Outcome {
  spec was = (old @games).row(key)?.game
  spec is_applied = succeeds and result is :applied

  // A command is confirmed exactly when its caller may give it, and it's a repeat or acceptable.
  claim succeeds
    == (command.is_permitted(caller, key)
      and (command.is_repeat(was, caller) or command.is_acceptable(was, roster, caller)))
  claim if succeeds { (result is :repeated) == command.is_repeat(was, caller) }

  // It does what it says to its own game, and nothing to any other.
  claim if is_applied {
    @games.row(key) is some(row) and command.is_carried_out(was, row.game, caller)
  }

  claim every other: GameKey {
    if other != key { @games.row(other) == (old @games).row(other) }
  }

  claim if not is_applied { identical(self, old self) }

  // The change is its lane's next update, which is where followers will look for it.
  spec update = ((old @latest_updates).row(key.lane) else 0) + 1
  claim if is_applied {
    @games.row(key)?.update == update and @latest_updates.row(key.lane) == update
  }

  claim @latest_updates.differs_only_at(old @latest_updates, key.lane)

  // A new report raises the revision of the match that holds the game. No match changes otherwise.
  claim if (old self).is_valid() and succeeds {
    every match_key: MatchKey {
      if is_applied
          and command is :record(_, _)
          and any place: Place { (old self).holds(match_key, place, key) } {
        @has_revised(old self, match_key)
      } else {
        identical(@matches.row(match_key), (old @matches).row(match_key))
      }
    }
  }

  claim if (old self).is_valid() { @is_valid() }

  match (caller, command) {
    (:terminal(lane), :open(lineup)) if lane == key.lane => @open(roster, key, lineup)
    (:terminal(lane), :record(number, report)) if lane == key.lane => {
      outcome = @edit_game(key, game => game.record(number, report))
      if outcome is :applied { @revise_match_holding(key) }
      outcome
    }
    (:captain(name), :sign(revision)) => @edit_game(key, game => game.sign(name, revision))
    else => fail Refusal.forbidden
  }
}

fn State.open(edit self, roster: Roster, key: GameKey, lineup: Lineup) -> Outcome {
  if @games.get(key) is some(existing) {
    if existing.game.lineup != lineup { fail Refusal.id_in_use }
    return :repeated
  }

  // A game with a misspelled captain could never be signed.
  roster.check_captain(lineup.home)
  roster.check_captain(lineup.away)
  @save(key, Game(lineup))
  :applied
}

fn State.edit_game(
  edit self,
  key: GameKey,
  make_edit: fn(edit Game) -> Outcome fails Refusal,
) -> Outcome {
  var game = @game(key)
  outcome = make_edit(edit game)
  if outcome is :applied { @save(key, game) }
  outcome
}

fn State.save(edit self, key: GameKey, take game: Game) {
  update = updates.count(edit @latest_updates, key.lane)
  @games.put(key, GameRow { game, update })
}
