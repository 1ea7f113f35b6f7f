// Who a client is. Each lane's terminal and each captain proves that with a token of its own.
import json
import net
import settings
import server/auth_throttle
import server/config
import ./names { Name }
import ./refusal { Refusal }

const min_token_size = 16
const max_token_size = 1_000  // An AUTH line with one this long still fits in a request.

pub type Role = lane | captain

// A client that hasn't signed in, such as a scoreboard, is a visitor.
pub type Caller = visitor | terminal(Name) | captain(Name)

// The tokens are read once, so a change to them takes a restart, which ends every connection.
pub type Roster { lanes: config.Tokens, captains: config.Tokens }

pub fn load_roster() -> Roster {
  lanes = load_tokens("LANES")
  captains = load_tokens("CAPTAINS")
  if lanes.overlaps(captains) {
    fail settings.invalid("CAPTAINS", "a token is also in LANES")
  }

  Roster { lanes, captains }
}

fn load_tokens(setting: Literal) -> config.Tokens {
  check_pairs(setting)
  tokens = config.tokens_from_env(setting)
  check_names(setting, tokens)
  tokens
}

// The library accepts more than this server may, and keeps only the tokens' hashes, so this reads
// the setting for itself. A message shows no name, since that may be a token in the wrong place.
fn check_pairs(setting: Literal) {
  value = settings.secret(setting) else return  // The library refuses one that isn't set.
  pairs = pairs_in(value.expose().exact_bytes()) else fail unusable_token(setting)
  if not pairs.all(pair => is_usable(pair.token)) { fail unusable_token(setting) }
  if Set.of(pairs.map(pair => copy pair.name)).size < pairs.size {
    fail settings.invalid(setting, "a name may be listed only once, with one token")
  }
}

fn unusable_token(setting: Literal) -> settings.Invalid {
  settings.invalid(
    setting,
    "list name:token pairs separated by commas, or map tokens to names in JSON; a token has to be {min_token_size} to {max_token_size} bytes of UTF-8, with no spaces or control characters",
  )
}

data Pair { name: Text, token: Text }

// Reads either of the forms that config.tokens_from_env does. Returns none if it's in neither.
fn pairs_in(value: [u8]) -> List<Pair>? {
  text = try value.utf8()
  if text.trim_start().starts_with("\{") {
    return json.parse_with(text, json.Options { allow_duplicates: true })
        .root()
        .entries()
        .map(member => Pair { name: member.value.text(), token: member.name }) catch _ {
      none
    }
  }

  var pairs = List<Pair>()
  for pair in text.split(',') {
    (name, token) = pair.cut(':')
    pairs.push(Pair { name: name.trim(), token: try token })
  }

  pairs
}

// Whether a token is long enough, and can be sent as one word of an AUTH line.
fn is_usable(token: Str) -> Bool {
  min_token_size <= token.size <= max_token_size and token.bytes.all(b => b > ' ' and b != 0x7f)
}

fn check_names(setting: Literal, tokens: config.Tokens) {
  if tokens.names().any(name => Name.of(name) is none) {
    fail settings.invalid(
      setting,
      "a name is up to 64 letters, digits, hyphens, underscores or dots",
    )
  }
}

pub fn Roster.identify(self, socket: net.Conn, role: Role, token: Str) -> Caller {
  // A caller is a terminal or a captain only by the library's word that its token is theirs.
  claim before auth_throttle.verify_token_text(_, given, tokens) {
    given == token and identical(tokens, if role is :lane { @lanes } else { @captains })
  }

  claim if succeeds {
    any auth_throttle.verify_token_text(_, _, _) returned answer {
      answer is :valid(owner) and match result {
        :terminal(lane) => role is :lane and lane == owner
        :captain(name) => role is :captain and name == owner
        :visitor => false
      }
    }
  }

  match role {
    :lane => :terminal(owner_of(socket, token, @lanes))
    :captain => :captain(owner_of(socket, token, @captains))
  }
}

fn owner_of(socket: net.Conn, token: Str, tokens: config.Tokens) -> Name {
  match auth_throttle.verify_token_text(socket, token, tokens) {
    :valid(name) => Name.of(name) else panic("load_roster checked every name")
    :invalid => fail Refusal.bad_token
    :try_later => fail Refusal.unavailable
  }
}

pub spec fn Roster.has_captain(self, name: Name) -> Bool { @captains.has(name) }

pub fn Roster.check_captain(self, name: Name) {
  if not @captains.has(name) { fail Refusal.no_such_captain }
}

pub fn Roster.check_lane(self, name: Name) {
  if not @lanes.has(name) { fail Refusal.no_such_lane }
}
