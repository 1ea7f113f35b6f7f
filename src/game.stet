// One bowler's game. Other modules can change it only through its methods.
import server/store
import ./names { Name }
import ./refusal { Refusal }
import ./rulebook
import ./scoring { Pins }

// A game with this many entries takes no more corrections, so that a faulty terminal can't make it
// grow without end. It still takes rolls.
const max_entries = 1_000

// Who bowls a game, and the two teams' captains.
pub data Lineup { bowler: Name, home: Name, away: Name }

// A request that wasn't refused either took effect now, or repeats one that already had.
pub type Outcome = applied | repeated

// What a terminal reports. It numbers a game's entries from 1, and resends one with the same
// number.
pub type Entry =
  | roll(Pins)
  // All of the game's rolls, as they should read. Changing a strike moves every later roll into
  // another frame, so the terminal has to say what it means the whole game to be.
  | correction(List<Pins>)

pub type EntryNumber = Int where it >= 1

pub type Game {
  pub readonly lineup: Lineup,
  pub readonly rolls: List<Pins> = [],
  // Every entry is kept, so that a resend can be told from a number that's used twice.
  pub readonly entries: List<Entry> = [],
}
  claim @lineup.home != @lineup.away
  claim scoring.is_possible(@rolls)

pub Game is store.Row

pub fn Game.new(lineup: Lineup) -> Game {
  if lineup.home == lineup.away { fail Refusal.same_captain }
  Game { lineup }
}

// The number of the latest entry.
pub fn Game.revision(self) -> Size { @entries.size }

pub fn Game.record(edit self, number: EntryNumber, entry: Entry) -> Outcome {
  // An entry that's sent again is confirmed again, and changes nothing. Nor does a refusal.
  claim (succeeds and result is :repeated) == ((old @entries).get(number - 1) == entry)
  claim if fails or result is :repeated { identical(self, old self) }

  // The next entry is accepted exactly when it could have been bowled, and there's room for it.
  spec has_room = entry is :roll(_) or old @entries.size < max_entries
  claim (succeeds and result is :applied)
    == (number == old @entries.size + 1
      and has_room
      and rulebook.can_be_bowled(rolls_after(old @rolls, entry)))
  claim if succeeds and result is :applied {
    @entries == old @entries + [entry] and @rolls == rolls_after(old @rolls, entry)
  }

  if @entries.get(number - 1) is some(recorded) {
    if recorded != entry { fail Refusal.conflict }
    return :repeated
  }

  if number != @revision() + 1 { fail Refusal.out_of_order }
  rolls = match entry {
    :roll(pins) => {
      if scoring.is_finished(@rolls) { fail Refusal.game_over }
      @rolls + [pins]
    }
    :correction(corrected) => {
      if @entries.size >= max_entries { fail Refusal.too_many_corrections }
      corrected
    }
  }

  if not scoring.is_possible(rolls) { fail Refusal.impossible }
  @rolls = rolls
  @entries.push(entry)
  :applied
}

spec fn rolls_after(rolls: [Pins], entry: Entry) -> [Pins] {
  match entry {
    :roll(pins) => rolls + [pins]
    :correction(corrected) => corrected
  }
}
