// The saved games, and the commands that change them.
import server/saved_state
import server/store
import ./game { Game, Lineup, Outcome }
import ./names { GameKey }
import ./refusal { Refusal }

pub type Command = | open(Lineup)

// Games are never removed, so they're kept on disk and not in memory.
pub type State { games: store.Table<GameKey, Game, store.OnDisk> = store.Table() }

pub State is store.Tables

pub const database = saved_state.Database<State>.new()

pub State is saved_state.Stored {
  fn rules(_before: State, _after: State, edit _tx: saved_state.Tx) {}
}

pub fn State.run(edit self, key: GameKey, command: Command) -> Outcome {
  match command {
    :open(lineup) => @open(key, lineup)
  }
}

fn State.open(edit self, key: GameKey, lineup: Lineup) -> Outcome {
  if @games.get(key) is some(existing) {
    if existing.lineup != lineup { fail Refusal.id_in_use }
    return :repeated
  }

  @games.insert(key, Game(lineup))
  :applied
}
