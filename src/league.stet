// The saved matches, and the commands that change them.
part of state

pub type MatchCommand = open(Terms)

pub data MatchSheet { league_match: Match }

// ## Reading

pub fn State.league_match(self, key: MatchKey) -> Match {
  @matches.get(key)?.league_match else fail Refusal.no_such_match
}

// ## Changing

pub fn State.run_match(
  edit self,
  roster: Roster,
  caller: Caller,
  key: MatchKey,
  command: MatchCommand,
) -> Outcome {
  match (caller, command) {
    (:terminal(lane), :open(terms)) if lane == key.lane => @open_match(roster, key, terms)
    else => fail Refusal.forbidden
  }
}

fn State.open_match(edit self, roster: Roster, key: MatchKey, terms: Terms) -> Outcome {
  if @matches.get(key) is some(existing) {
    if existing.league_match.terms != terms { fail Refusal.id_in_use }
    return :repeated
  }

  roster.check_captain(terms.home)
  roster.check_captain(terms.away)
  @save_match(key, Match(terms))
  :applied
}

fn State.save_match(edit self, key: MatchKey, take league_match: Match) {
  @matches.put(key, MatchSheet { league_match })
}
