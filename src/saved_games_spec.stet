// What the claims in saved_games.stet expect of each command. `was` is the game as it's saved, or
// none if there's no such game.
part of state

// The lane's terminal opens, scores and renames its games, and captains sign them.
spec fn Command.is_permitted(self, caller: Caller, key: GameKey) -> Bool {
  if self is :sign(_) { caller is :captain(_) } else { caller == :terminal(key.lane) }
}

// Whether the game already holds just what the command asks for.
spec fn Command.is_repeat(self, was: Game?, caller: Caller) -> Bool {
  saved = was else return false
  match self {
    :open(lineup) => saved.lineup == lineup
    :record(number, report) => saved.reports.get(number - 1) == report
    :sign(revision) => revision == saved.reports.size
      and ((caller == :captain(saved.lineup.home) and saved.has_home_signed)
        or (caller == :captain(saved.lineup.away) and saved.has_away_signed))
  }
}

// Whether a command that isn't a repeat has to be carried out.
spec fn Command.is_acceptable(self, was: Game?, roster: Roster, caller: Caller) -> Bool {
  match self {
    :open(lineup) => was is none
      and lineup.home != lineup.away
      and roster.has_captain(lineup.home)
      and roster.has_captain(lineup.away)
    :record(number, report) => was is some(saved) and saved.accepts_report(number, report)
    :sign(revision) =>
      was is some(saved) and caller is :captain(name) and saved.accepts_signature(name, revision)
  }
}

// Whether `now` is the game once the command has been carried out.
spec fn Command.is_carried_out(self, was: Game?, now: Game, caller: Caller) -> Bool {
  match self {
    :open(lineup) => now.is_new(lineup)
    :record(_, report) => was is some(saved)
      and now.lineup == saved.lineup
      and now.reports == saved.reports + [report]
      and now.rolls == game.rolls_after(saved.rolls, report)
      and not now.has_home_signed
      and not now.has_away_signed
    :sign(_) => was is some(saved)
      and now.lineup == saved.lineup
      and now.reports == saved.reports
      and now.rolls == saved.rolls
      and now.has_home_signed == (saved.has_home_signed or caller == :captain(saved.lineup.home))
      and now.has_away_signed == (saved.has_away_signed or caller == :captain(saved.lineup.away))
  }
}
