// One bowler's game. Other modules can change it only through its methods.
import server/store
import ./names { Name, Ordinal }
import ./refusal { Refusal }
import ./rulebook
import ./scoring { Pins }

// A game with this many reports takes no more corrections or renamings, so that a faulty terminal
// can't make it grow without end. It still takes rolls.
const max_reports = 1_000

// The bowler that a game was opened with, and the two teams' captains.
pub data Lineup { bowler: Name, home: Name, away: Name }

// A request that wasn't refused either took effect now, or repeats one that already had.
pub type Outcome = applied | repeated

// What a terminal says of a game. It numbers a game's reports from 1, and resends one with the same
// number.
pub type Report =
  | roll(Pins)
  // All of the game's rolls, as they should read. Changing a strike moves every later roll into
  // another frame, so the terminal has to say what it means the whole game to be.
  | correction(List<Pins>)
  // The bowler's name, as it should read.
  | renaming(Name)

pub type Status = playing | finished | locked

pub type Game {
  pub readonly lineup: Lineup,
  pub readonly rolls: List<Pins> = [],
  // Every report is kept, so that a resend can be told from a number that's used twice.
  pub readonly reports: List<Report> = [],
  pub readonly has_home_signed: Bool = false,
  pub readonly has_away_signed: Bool = false,
}
  claim @lineup.home != @lineup.away
  claim scoring.is_possible(@rolls)
  claim if @has_home_signed or @has_away_signed { scoring.is_finished(@rolls) }
  // A game keeps its captains, and the name that it was opened with.
  claim every method { @lineup == old @lineup }
  // Once both captains have signed, nothing changes.
  claim every method {
    if old @has_home_signed and old @has_away_signed { identical(self, old self) }
  }
  // No signature is carried over to rolls or a name that the captain didn't sign.
  claim every method {
    if @has_home_signed or @has_away_signed { @rolls == old @rolls and @reports == old @reports }
  }

// The saved data keeps the name that the field first had.
pub Game is store.Row { reports as "entries" }

pub fn Game.new(lineup: Lineup) -> Game {
  claim succeeds == (lineup.home != lineup.away)
  claim if succeeds { result.is_new(lineup) }

  if lineup.home == lineup.away { fail Refusal.same_captain }
  Game { lineup }
}

pub spec fn Game.is_new(self, lineup: Lineup) -> Bool {
  @lineup == lineup
    and @rolls.size == 0
    and @reports.size == 0
    and not @has_home_signed
    and not @has_away_signed
}

// The number of the latest report.
pub fn Game.revision(self) -> Size { @reports.size }

// The bowler's name as it now reads. The lineup keeps the first one, which a resent OPEN has.
pub fn Game.bowler(self) -> Name {
  claim if has_no_renaming(@reports) { result == @lineup.bowler }
  claim every at, report in @reports {
    if report is :renaming(name) and has_no_renaming(@reports[at + 1..]) { result == name }
  }

  latest = @reports.last_where(report => report is :renaming(_))
  if latest is some(:renaming(name)) { name } else { @lineup.bowler }
}

spec fn has_no_renaming(reports: [Report]) -> Bool {
  every report in reports { report is not :renaming(_) }
}

pub fn Game.is_locked(self) -> Bool { @has_home_signed and @has_away_signed }

pub fn Game.status(self) -> Status {
  claim (result is :locked) == (@has_home_signed and @has_away_signed)
  claim (result is :playing) == (@rolls.size < rulebook.rolls_needed(@rolls, 9))

  if @is_locked() { :locked } else if scoring.is_finished(@rolls) { :finished } else { :playing }
}

// ## Rolls, corrections and renamings

pub fn Game.record(edit self, number: Ordinal, report: Report) -> Outcome {
  // A report that's sent again is confirmed again, and changes nothing. Nor does a refusal.
  claim (succeeds and result is :repeated) == ((old @reports).get(number - 1) == report)
  claim if fails or result is :repeated { identical(self, old self) }

  claim (succeeds and result is :applied) == (old self).accepts_report(number, report)
  claim if succeeds and result is :applied {
    @reports == old @reports + [report] and @rolls == rolls_after(old @rolls, report)
  }

  // It voids any signature.
  claim if succeeds and result is :applied { not @has_home_signed and not @has_away_signed }

  // A renaming costs nobody a pin, and nothing but a new one changes the name.
  claim if report is :renaming(_) { @rolls == old @rolls }
  claim if succeeds and result is :applied and report is :renaming(name) {
    @bowler() == name
  } else {
    @bowler() == (old self).bowler()
  }

  if @reports.get(number - 1) is some(recorded) {
    if recorded != report { fail Refusal.conflict }
    return :repeated
  }

  if @is_locked() { fail Refusal.locked }
  if number != @revision() + 1 { fail Refusal.out_of_order }
  if report is not :roll(_) and @reports.size >= max_reports { fail Refusal.too_many_corrections }
  rolls = match report {
    :roll(pins) => {
      if scoring.is_finished(@rolls) { fail Refusal.game_over }
      @rolls + [pins]
    }
    :correction(corrected) => corrected
    :renaming(_) => copy @rolls
  }

  if not scoring.is_possible(rolls) { fail Refusal.impossible }
  @rolls = rolls
  @reports.push(report)
  @has_home_signed = false
  @has_away_signed = false
  :applied
}

// Until the game is locked, the next report is accepted exactly when it could have been bowled, and
// there's room for it.
pub spec fn Game.accepts_report(self, number: Int, report: Report) -> Bool {
  has_room = report is :roll(_) or @reports.size < max_reports
  number == @reports.size + 1
    and not (@has_home_signed and @has_away_signed)
    and has_room
    and rulebook.can_be_bowled(rolls_after(@rolls, report))
}

pub spec fn rolls_after(rolls: [Pins], report: Report) -> [Pins] {
  match report {
    :roll(pins) => rolls + [pins]
    :correction(corrected) => corrected
    :renaming(_) => rolls
  }
}

// ## Signatures

// `revision` is the one that the captain looked at. Without it, a correction that arrived just
// before the signature would be signed unseen.
pub fn Game.sign(edit self, captain: Name, revision: Int) -> Outcome {
  claim succeeds == (old self).accepts_signature(captain, revision)

  // A captain signs only for their own team.
  claim @has_home_signed == (old @has_home_signed or (succeeds and captain == @lineup.home))
  claim @has_away_signed == (old @has_away_signed or (succeeds and captain == @lineup.away))

  // It's a repeat exactly when it changes nothing. A refusal changes nothing either.
  claim (fails or result is :repeated) == (self == old self)

  if captain != @lineup.home and captain != @lineup.away { fail Refusal.forbidden }
  if revision != @revision() { fail Refusal.stale }
  if not scoring.is_finished(@rolls) { fail Refusal.unfinished }

  edit has_signed = if captain == @lineup.home { @has_home_signed } else { @has_away_signed }
  if has_signed { return :repeated }
  has_signed = true
  :applied
}

// The game's captains, and nobody else, can sign its latest revision once the last roll is in.
pub spec fn Game.accepts_signature(self, captain: Name, revision: Int) -> Bool {
  (captain == @lineup.home or captain == @lineup.away)
    and revision == @reports.size
    and @rolls.size >= rulebook.rolls_needed(@rolls, 9)
}

pub fn Game.signers(self) -> List<Name> {
  claim every name: Name {
    result.has(name)
      == ((@has_home_signed and name == @lineup.home)
        or (@has_away_signed and name == @lineup.away))
  }

  var signers = List<Name>()
  if @has_home_signed { signers.push(@lineup.home) }
  if @has_away_signed { signers.push(@lineup.away) }
  signers
}
