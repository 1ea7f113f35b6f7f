// One league match. Other modules can change it only through its methods.
import server/store
import ./names { Name }
import ./refusal { Refusal }

// How many rounds a match has, or how many bowlers a team has.
pub type Count = Int where 1 <= it <= 6

// The two teams' captains, and how many places each team has to fill.
pub data Terms { home: Name, away: Name, rounds: Count, size: Count }

pub type Match { pub readonly terms: Terms }
  claim @terms.home != @terms.away

pub Match is store.Row

pub fn Match.new(terms: Terms) -> Match {
  if terms.home == terms.away { fail Refusal.same_captain }
  Match { terms }
}
