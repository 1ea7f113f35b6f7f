// The saved games, and the commands that change them.
import server/saved_state
import server/store
import ./access { Caller }
import ./game { Entry, EntryNumber, Game, Lineup, Outcome }
import ./names { GameKey }
import ./refusal { Refusal }

pub type Command = open(Lineup) | record(EntryNumber, Entry) | sign(revision: Int)

// Games are never removed, so they're kept on disk and not in memory.
pub type State { games: store.Table<GameKey, Game, store.OnDisk> = store.Table() }

pub State is store.Tables

pub const database = saved_state.Database<State>.new()

pub State is saved_state.Stored {
  // Game's claims cover its methods. This also covers code that would replace or remove a row.
  fn rules(before: State, after: State, edit tx: saved_state.Tx) {
    only_unlocked = after.games.all_old_rows(before.games, game => not game.is_locked())
    is_kept = tx.keeps_rule("a locked game is never changed or removed", only_unlocked)
    proved require is_kept
  }
}

pub fn State.game(self, key: GameKey) -> Game { @games.get(key) else fail Refusal.no_such_game }

pub fn State.run(edit self, caller: Caller, key: GameKey, command: Command) -> Outcome {
  // Only a captain signs, and only a lane's own terminal scores its games.
  claim if succeeds {
    if command is :sign(_) { caller is :captain(_) } else { caller == :terminal(key.lane) }
  }

  match (caller, command) {
    (:terminal(lane), :open(lineup)) if lane == key.lane => @open(key, lineup)
    (:terminal(lane), :record(number, entry)) if lane == key.lane => {
      @edit_game(key, game => game.record(number, entry))
    }
    (:captain(name), :sign(revision)) => @edit_game(key, game => game.sign(name, revision))
    else => fail Refusal.forbidden
  }
}

fn State.open(edit self, key: GameKey, lineup: Lineup) -> Outcome {
  if @games.get(key) is some(existing) {
    if existing.lineup != lineup { fail Refusal.id_in_use }
    return :repeated
  }

  @games.insert(key, Game(lineup))
  :applied
}

fn State.edit_game(
  edit self,
  key: GameKey,
  make_edit: fn(edit Game) -> Outcome fails Refusal,
) -> Outcome {
  var game = @game(key)
  outcome = make_edit(edit game)
  if outcome is :applied { @games.put(key, game) }
  outcome
}
