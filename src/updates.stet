// Each change to one of a lane's games is an update, and they're numbered from 1. So are the
// changes to its matches, apart from those. A game or a match is saved with the number of its
// latest update, which is how a follower finds what it hasn't been sent.
import server/store
import ./names { Name }

// The number of each lane's latest update.
pub type Counters = store.Table<Name, Int>

// Finds a table's rows by their lane and their latest update.
pub type Index = store.Index<(Name, Int)>

// Which of a lane's rows to find.
pub type Query =
  // The first `limit` that changed after this update, oldest change first.
  | after(update: Int, limit: Size)
  // Just one, which is the oldest of the `count` that changed last.
  | oldest_of_latest(count: Size)

fn latest(counters: Counters, lane: Name) -> Int { counters.get(lane) else 0 }

// Counts one more update in a lane, and returns its number.
pub fn count(edit counters: Counters, lane: Name) -> Int {
  update = latest(counters, lane) + 1
  counters.put(lane, update)
  update
}

// This is inline because a follower asks it of every quiet feed each time that it wakes.
pub inline fn find<K: store.SavedKey, V: store.DiskRow + Copy + Owned, By: store.Indexes<K, V>>(
  rows: store.Table<K, V, store.OnDisk, By>,
  index: pure fn(By) -> Index,
  counters: Counters,
  lane: Name,
  query: Query,
) -> List<(K, V)> {
  match query {
    :after(update, limit) => {
      if update >= latest(counters, lane) { return [] }  // A quiet lane costs no read of the disk.
      rows.all_by(index).under(lane).after((lane, update)).limit(limit).to_list()
    }
    :oldest_of_latest(size) => {
      oldest = rows.all_by(index).under(lane).reversed().limit(size).last() else return []
      [(oldest.key(), oldest.value())]
    }
  }
}
