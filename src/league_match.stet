// One league match. Other modules can change it only through its methods.
import server/store
import ./game { Lineup, Outcome, Status }
import ./names { GameKey, Name, Ordinal }
import ./refusal { Refusal }
import ./standings { Round }

// A match with this many placings takes only those that free a game, so that a faulty terminal
// can't make it grow without end. Its revision doesn't count, since rolls alone can take that past
// any such limit.
const max_placings = 1_000

// How many rounds a match has, or how many bowlers a team has.
pub type Count = Int where 1 <= it <= 6

// The two teams' captains, and how many places each team has to fill.
pub data Terms { home: Name, away: Name, rounds: Count, size: Count }

pub data Place { round: Ordinal, captain: Name, position: Ordinal }

// Pins that count without being bowled.
pub type Allowance = Int where 0 <= it <= 300

// What fills a place.
pub type Entry = bowled(GameKey, handicap: Allowance) | absent(Allowance) | empty

pub data Placing { place: Place, entry: Entry }

// The saved data keeps the name that the field first had.
pub Placing is store.Row { entry as "entrant" }

pub type Match {
  pub readonly terms: Terms,
  // A place that has never been set isn't here.
  pub readonly places: Map<Place, Entry> = Map(),
  // Every placing is kept, so that a resend can be told from a number that's used twice.
  pub readonly placings: List<Placing> = [],
  pub readonly revision: Size = 0,
  pub readonly has_home_signed: Bool = false,
  pub readonly has_away_signed: Bool = false,
}
  claim @terms.home != @terms.away
  claim every place, _ in @places { @terms.has_place(place) }
  // Once both captains have signed, nothing changes.
  claim every method {
    if old @has_home_signed and old @has_away_signed { identical(self, old self) }
  }
  // No signature is carried over to places or a revision that the captain didn't sign.
  claim every method {
    if @has_home_signed or @has_away_signed { @differs_only_in_signatures(old self) }
  }

pub Match is store.Row

pub fn Match.new(terms: Terms) -> Match {
  claim succeeds == (terms.home != terms.away)
  claim if succeeds { result.is_new(terms) }

  if terms.home == terms.away { fail Refusal.same_captain }
  Match { terms }
}

pub spec fn Match.is_new(self, terms: Terms) -> Bool {
  @terms == terms
    and @places.size == 0
    and @placings.size == 0
    and @revision == 0
    and not @has_home_signed
    and not @has_away_signed
}

// Whether two matches differ in nothing but their signatures.
pub spec fn Match.differs_only_in_signatures(self, other: Match) -> Bool {
  @terms == other.terms
    and identical(@places, other.places)
    and @placings == other.placings
    and @revision == other.revision
}

pub fn Terms.has_place(self, place: Place) -> Bool {
  place.round <= @rounds
    and (place.captain == @home or place.captain == @away)
    and place.position <= @size
}

pub fn Terms.has_captains_of(self, lineup: Lineup) -> Bool {
  (lineup.home == @home and lineup.away == @away) or (lineup.home == @away and lineup.away == @home)
}

pub fn Entry.game(self) -> GameKey? {
  if self is :bowled(key, _) { key } else { none }
}

pub fn Match.entry(self, place: Place) -> Entry { @places.get(place) else :empty }

pub spec fn Match.game_at(self, place: Place) -> GameKey? {
  if @places.get(place) is some(:bowled(key, _)) { key } else { none }
}

pub fn Match.games(self) -> List<GameKey> {
  claim every key: GameKey {
    result.has(key) == any place: Place { @game_at(place) == key }
  }

  @places.filter_map((_, entry) => entry.game())
}

pub fn Match.is_locked(self) -> Bool { @has_home_signed and @has_away_signed }

// `rounds` is the match's own, as its games now stand.
pub fn Match.status(self, rounds: [Round]) -> Status {
  claim (result is :locked) == (@has_home_signed and @has_away_signed)
  claim if result is not :locked {
    (result is :finished)
      == every round in rounds { round.home.is_finished and round.away.is_finished }
  }

  if @is_locked() { :locked } else if standings.is_finished(rounds) { :finished } else { :playing }
}

// ## Placings

// Whether the entry's game may be placed is for the caller to check, since it has the games.
pub fn Match.place(edit self, number: Ordinal, placing: Placing) -> Outcome {
  // A placing that's sent again is confirmed again, and changes nothing. Nor does a refusal.
  claim (succeeds and result is :repeated) == ((old @placings).get(number - 1) == placing)
  claim if fails or result is :repeated { identical(self, old self) }

  claim (succeeds and result is :applied) == (old self).accepts_placing(number, placing)
  claim if succeeds and result is :applied { @is_placed(old self, placing) }

  if @placings.get(number - 1) is some(recorded) {
    if recorded != placing { fail Refusal.conflict }
    return :repeated
  }

  if @is_locked() { fail Refusal.locked }
  if number != @placings.size + 1 { fail Refusal.out_of_order }
  frees_game = placing.entry is :empty and @entry(placing.place) is :bowled(_, _)
  if @placings.size >= max_placings and not frees_game { fail Refusal.too_many_corrections }
  if not @terms.has_place(placing.place) { fail Refusal.no_such_place }

  @places[placing.place] = placing.entry
  @placings.push(placing)
  @revise()
  :applied
}

// Until the match is locked, it accepts the next placing for a place that it has. After 1,000, that
// has to be `none` for a place that holds a game.
pub spec fn Match.accepts_placing(self, number: Int, placing: Placing) -> Bool {
  Place { round, captain, position } = placing.place
  number == @placings.size + 1
    and (number <= 1_000 or (placing.entry is :empty and @game_at(placing.place) is not none))
    and not (@has_home_signed and @has_away_signed)
    and 1 <= round <= @terms.rounds
    and 1 <= position <= @terms.size
    and (captain == @terms.home or captain == @terms.away)
}

// Whether this is `was` with one place set, and no other.
pub spec fn Match.is_placed(self, was: Match, placing: Placing) -> Bool {
  @follows(was) and @placings == was.placings + [placing] and every place: Place {
    @places.get(place)
      == if place == placing.place { some(placing.entry) } else { was.places.get(place) }
  }
}

// Whether this is the revision after `was`, which nobody has signed yet.
pub spec fn Match.follows(self, was: Match) -> Bool {
  @terms == was.terms
    and @revision == was.revision + 1
    and not @has_home_signed
    and not @has_away_signed
}

// Counts a change to a place, or a new report in a game that the match holds.
pub fn Match.revise(edit self) {
  require not @is_locked()  // A locked match's games are locked too, so they take no reports.

  @revision += 1
  @has_home_signed = false
  @has_away_signed = false
}

// ## Signatures

// `rounds` is the match's own, as its games now stand. The caller signs those games.
pub fn Match.sign(edit self, captain: Name, revision: Int, rounds: [Round]) -> Outcome {
  claim succeeds
    == ((captain == @terms.home or captain == @terms.away)
      and revision == @revision
      and every round in rounds { round.home.is_finished and round.away.is_finished })
  claim if succeeds { @is_signed(old self, captain) }
  claim if succeeds {
    (result is :repeated) == (old self).has_signature_of(captain)
  }

  claim if fails or result is :repeated { identical(self, old self) }

  if captain != @terms.home and captain != @terms.away { fail Refusal.forbidden }
  if revision != @revision { fail Refusal.stale }
  if not standings.is_finished(rounds) { fail Refusal.unfinished }

  edit has_signed = if captain == @terms.home { @has_home_signed } else { @has_away_signed }
  if has_signed { return :repeated }
  has_signed = true
  :applied
}

pub spec fn Match.has_signature_of(self, name: Name) -> Bool {
  (@has_home_signed and name == @terms.home) or (@has_away_signed and name == @terms.away)
}

// Whether this is `was` with the captain's signature, for their own team only.
pub spec fn Match.is_signed(self, was: Match, captain: Name) -> Bool {
  @differs_only_in_signatures(was)
    and @has_home_signed == (was.has_home_signed or captain == @terms.home)
    and @has_away_signed == (was.has_away_signed or captain == @terms.away)
}

pub fn Match.signers(self) -> List<Name> {
  claim every name: Name { result.has(name) == @has_signature_of(name) }

  var signers = List<Name>()
  if @has_home_signed { signers.push(@terms.home) }
  if @has_away_signed { signers.push(@terms.away) }
  signers
}
