// What lanes, games, matches, bowlers and captains are called. A name can't hold any of the
// characters that separate the parts of a message.

const max_name_size = 64

pub type Name = Text where is_name(it)

// A game is known by its lane, and by the id that the lane's terminal gave it.
pub data GameKey { lane: Name, id: Name }
pub GameKey is Ordered

// So is a match, whose id is separate from any game's.
pub data MatchKey { lane: Name, id: Name }
pub MatchKey is Ordered

// Reports, placings, rounds and positions are known by their numbers, which count from 1.
pub type Ordinal = Int where it >= 1

fn is_name(text: Str) -> Bool {
  1 <= text.size <= max_name_size
    and text.bytes.all(c => c is 'a'..='z' | 'A'..='Z' | '0'..='9' | '-' | '_' | '.')
}
