// Who a client is. Each lane's terminal and each captain proves that with a token of its own.
import net
import settings
import server/auth_throttle
import server/config
import ./names { Name }
import ./refusal { Refusal }

pub type Role = lane | captain

// A client that hasn't signed in, such as a scoreboard, is a visitor.
pub type Caller = visitor | terminal(Name) | captain(Name)

// The tokens are read once, so a change to them takes a restart, which ends every connection.
pub type Roster { lanes: config.Tokens, captains: config.Tokens }

pub fn load_roster() -> Roster {
  lanes = config.tokens_from_env("LANES")
  captains = config.tokens_from_env("CAPTAINS")
  check_names("LANES", lanes)
  check_names("CAPTAINS", captains)
  if lanes.overlaps(captains) {
    fail settings.invalid("CAPTAINS", "a token is also in LANES")
  }

  Roster { lanes, captains }
}

fn check_names(setting: Literal, tokens: config.Tokens) {
  if tokens.names().any(name => Name.of(name) is none) {
    fail settings.invalid(
      setting,
      "a name is up to 64 letters, digits, hyphens, underscores or dots",
    )
  }
}

pub fn Roster.identify(self, socket: net.Conn, role: Role, token: Str) -> Caller {
  // A caller is a terminal or a captain only by the library's word that its token is theirs.
  claim before auth_throttle.verify_token_text(_, given, tokens) {
    given == token and identical(tokens, if role is :lane { @lanes } else { @captains })
  }

  claim if succeeds {
    any auth_throttle.verify_token_text(_, _, _) returned answer {
      answer is :valid(owner) and match result {
        :terminal(lane) => role is :lane and lane == owner
        :captain(name) => role is :captain and name == owner
        :visitor => false
      }
    }
  }

  match role {
    :lane => :terminal(owner_of(socket, token, @lanes))
    :captain => :captain(owner_of(socket, token, @captains))
  }
}

fn owner_of(socket: net.Conn, token: Str, tokens: config.Tokens) -> Name {
  match auth_throttle.verify_token_text(socket, token, tokens) {
    :valid(name) => Name.of(name) else panic("load_roster checked every name")
    :invalid => fail Refusal.bad_token
    :try_later => fail Refusal.unavailable
  }
}

pub spec fn Roster.has_captain(self, name: Name) -> Bool { @captains.has(name) }

pub fn Roster.check_captain(self, name: Name) {
  if not @captains.has(name) { fail Refusal.no_such_captain }
}

pub fn Roster.check_lane(self, name: Name) {
  if not @lanes.has(name) { fail Refusal.no_such_lane }
}
