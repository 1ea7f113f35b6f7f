// One bowler's game. Other modules can change it only through its methods.
import server/store
import ./names { Name }
import ./refusal { Refusal }

// Who bowls a game, and the two teams' captains.
pub data Lineup { bowler: Name, home: Name, away: Name }

// A request that wasn't refused either took effect now, or repeats one that already had.
pub type Outcome = applied | repeated

pub type Game { pub readonly lineup: Lineup }
  claim @lineup.home != @lineup.away

pub Game is store.Row

pub fn Game.new(lineup: Lineup) -> Game {
  if lineup.home == lineup.away { fail Refusal.same_captain }
  Game { lineup }
}
