// All that the server saves, and the rules that every change to it has to keep.
part saved_games, saved_games_spec, saved_matches, saved_matches_spec

import server/saved_state
import server/store
import ./access { Caller, Roster }
import ./game { Game, Lineup, Outcome, Report }
import ./league_match { Match, Place, Placing, Terms }
import ./names { GameKey, MatchKey, Name, Ordinal }
import ./refusal { Refusal }
import ./rulebook
import ./scoring
import ./standings { Round, Score }
import ./updates { Query }

pub type Change = to_game(GameKey, Command) | to_match(MatchKey, MatchCommand)

pub type State {
  // Games are never removed, so they're kept on disk and not in memory.
  games: store.Table<GameKey, GameRow, store.OnDisk, GameIndexes> = store.Table(),
  latest_updates: updates.Counters = store.Table(),
  matches: store.Table<MatchKey, MatchRow, store.OnDisk, MatchIndexes> = store.Table(),
  latest_match_updates: updates.Counters = store.Table(),
  // Each game that's in a match. This isn't in the game's own row, as a locked game can be placed.
  holders: store.Table<GameKey, Holder, store.OnDisk> = store.Table(),
}

pub State is store.Tables

pub const database = saved_state.Database<State>.new()

pub State is saved_state.Stored {
  // Game's claims cover its methods. This also covers code that would replace or remove a row.
  fn rules(before: State, after: State, edit tx: saved_state.Tx) {
    only_unlocked = after.games.all_old_rows(before.games, row => not row.game.is_locked())
    is_kept = tx.keeps_rule("a locked game is never changed or removed", only_unlocked)
    proved require is_kept

    only_added_to = after.games.all_changes(before.games, (_, was, now) => is_continued(was, now))
    is_nothing_lost = tx.keeps_rule("a saved game is only ever continued", only_added_to)
    proved require is_nothing_lost

    only_open = after.matches.all_old_rows(before.matches, row => not row.league_match.is_locked())
    is_match_kept = tx.keeps_rule("a locked match is never changed or removed", only_open)
    proved require is_match_kept

    only_revised =
      after.matches.all_changes(before.matches, (_, was, now) => is_match_continued(was, now))
    is_no_match_lost = tx.keeps_rule("a saved match is only ever continued", only_revised)
    proved require is_no_match_lost

    // These span the tables, and are proved of every change but not checked as it's saved.
    if not tx.skips_proof {
      proved require if before.is_valid() { after.is_valid() }
      proved require if before.is_valid() { after.keeps_what_was_signed(before) }
    }
  }
}

// ## Feeds

pub type Topic = games | matches

// What a client can follow.
pub data Feed { topic: Topic, lane: Name }

// A game or a match as it now stands, with the number of its latest update.
pub data Update { number: Int, subject: Subject }

pub type Subject = game(GameKey, Game) | league_match(MatchKey, Match)

pub fn State.updates(self, feed: Feed, query: Query) -> List<Update> {
  var found = List<Update>()
  match feed.topic {
    :games => {
      rows = updates.find(@games, it => it.update, @latest_updates, feed.lane, query)
      for (key, row) in take rows {
        found.push(Update { number: row.update, subject: :game(key, row.game) })
      }
    }
    :matches => {
      rows = updates.find(@matches, it => it.update, @latest_match_updates, feed.lane, query)
      for (key, row) in take rows {
        found.push(Update { number: row.update, subject: :league_match(key, row.league_match) })
      }
    }
  }

  found
}
