// The saved games, and the commands that change them.
import server/saved_state
import server/store
import ./access { Caller }
import ./game { Entry, EntryNumber, Game, Lineup, Outcome }
import ./names { GameKey }
import ./refusal { Refusal }

pub type Command = open(Lineup) | record(EntryNumber, Entry)

// Games are never removed, so they're kept on disk and not in memory.
pub type State { games: store.Table<GameKey, Game, store.OnDisk> = store.Table() }

pub State is store.Tables

pub const database = saved_state.Database<State>.new()

pub State is saved_state.Stored {
  fn rules(_before: State, _after: State, edit _tx: saved_state.Tx) {}
}

pub fn State.game(self, key: GameKey) -> Game { @games.get(key) else fail Refusal.no_such_game }

pub fn State.run(edit self, caller: Caller, key: GameKey, command: Command) -> Outcome {
  // Only a lane's own terminal scores its games.
  claim if succeeds { caller == :terminal(key.lane) }

  if caller != :terminal(key.lane) { fail Refusal.forbidden }
  match command {
    :open(lineup) => @open(key, lineup)
    :record(number, entry) => @edit_game(key, game => game.record(number, entry))
  }
}

fn State.open(edit self, key: GameKey, lineup: Lineup) -> Outcome {
  if @games.get(key) is some(existing) {
    if existing.lineup != lineup { fail Refusal.id_in_use }
    return :repeated
  }

  @games.insert(key, Game(lineup))
  :applied
}

fn State.edit_game(
  edit self,
  key: GameKey,
  make_edit: fn(edit Game) -> Outcome fails Refusal,
) -> Outcome {
  var game = @game(key)
  outcome = make_edit(edit game)
  if outcome is :applied { @games.put(key, game) }
  outcome
}
