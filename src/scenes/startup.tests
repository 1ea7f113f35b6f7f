// Which settings the server starts with, and which it refuses.
import json
import server/scenarios { checkpoint, send_sigterm, start }
import /src/main { with_server }
import ./helpers {
  connect_captain, finish_game, g1, reconnect_terminal, send, shown, strikes_then, token_of,
}

with scenarios

// Starts the server with this value for a setting, which it has to refuse before it listens. Its
// one message names the setting and the rule, and has none of `hidden`.
fn expect_failed_start(setting: Str, value: Str, hidden: [Text], rule: Str = "a token has to be") {
  send_sigterm()
  since = checkpoint()
  start(["{setting}={value}"])
  expect since.exit_codes() == [2] and since.output() == ""

  [message] = since.log_lines() else panic("there should be one message")
  expect message.contains("{setting}: ") and message.contains(rule)
  expect not hidden.any(text => message.contains(text))
}

test "the server won't start if a token is shared, or a lane or a captain couldn't be named" {
  with_server(() => {
    send_sigterm()
    since = checkpoint()
    setting = each(
      "CAPTAINS=ann:{token_of("7")}",
      "CAPTAINS=ann:{token_of("ann")},bo:{token_of("ann")}",
      "LANES=7:{token_of("7")},8:{token_of("7")}",
      "CAPTAINS=ann/lee:{token_of("ann")}",
      "LANES=7/8:{token_of("7")}",
    )
    start([setting])
    expect since.exit_codes() == [2]
  })
}

test "the server won't start with a token that can be guessed" {
  with_server(() => {
    match each("pin", "json", "swapped", "lane") {
      "pin" => expect_failed_start("CAPTAINS", "ann:4821,bo:{token_of("bo")}", ["4821", "ann"])
      "json" => expect_failed_start("CAPTAINS", `{"4821":"ann"}`, ["4821", "ann"])
      "swapped" => expect_failed_start("CAPTAINS", "{token_of("ann")}:ann", ["secret", "ann"])
      else => expect_failed_start("LANES", "7:{"x".repeat(15)}", ["xx", "7"])
    }
  })
}

test "the server won't start with a token that can never sign in" {
  token = each("two words that are long enough", "x".repeat(1_001), "x".repeat(1_012))
  hidden = token.words().map(word => copy word.first_bytes(8)) + ["ann"]
  with_server(() => expect_failed_start("CAPTAINS", "ann:{token}", hidden))
}

test "once its tokens are put right, the server starts with its games as they were" {
  token = each("4821", "two words that are long enough", "x".repeat(1_001))
  with_server(() => {
    finish_game()
    for name in ["ann", "bo"] { expect send(name, "SIGN 7 g1 1") == "OK" }
    expect_failed_start("CAPTAINS", "ann:{token}", [token])

    (shortest, longest) = ("x".repeat(16), "x".repeat(1_000))
    start(["LANES=7:{shortest}", "CAPTAINS=ann:{longest}"])
    expect send("owner", "AUTH lane {shortest}\nAUTH captain {longest}") == "OK\nOK"
    expect shown(g1, "status") == "locked" and shown(g1, "signed") == "ann,bo"
  })
}

const one_token_rule = "a name may be listed only once"

test "the server won't start with a name's old token left in beside its new one" {
  (former, other, new) = (token_of("leaver"), token_of("x"), token_of("successor"))
  (setting, value) = each(
    ("CAPTAINS", "ann:{former},bo:{other},ann:{new}"),
    ("CAPTAINS", "\{\"{former}\":\"ann\",\"{other}\":\"bo\",\"{new}\":\"ann\"}"),
    ("LANES", "7:{former},8:{other},7:{new}"),
  )
  with_server(
    () => expect_failed_start(setting, value, ["secret", "ann", "bo", "7", "8"], one_token_rule)
  )
}

test "names that differ in case are different, and a lane and a captain can share one" {
  with_server(() => {
    start(["CAPTAINS=ann:{token_of("ann")},Ann:{token_of("Ann")},7:{token_of("captain-7")}"])
    reconnect_terminal("7")
    expect send("7", "OPEN 7 g1 dee Ann 7\nCORRECT 7 g1 1 {strikes_then(10)}") == "OK\nOK"
    for (name, reply) in [("ann", "ERR forbidden"), ("Ann", "OK"), ("captain-7", "OK")] {
      connect_captain(name)
      expect send(name, "SIGN 7 g1 1") == reply
    }

    expect shown(g1, "signed") == "Ann,7"
  })
}

// ## Generated settings

table TestSetting | variable: Str | role: Str | owner: Str {
  lanes           | "LANES"       | "lane"    | "7"
  captains        | "CAPTAINS"    | "captain" | "ann"
}

type Spelling = pairs | plain_json | escaped_json
type Position = Int where 0 <= it <= 2

// Where a token stands among two good ones, and how they're all written.
data Listing { setting: TestSetting, spelling: Spelling, position: Position }

fn Listing.value(self, token: Str) -> Text {
  var pairs = ["other", "another"].map(name => (name, token_of("spare-{name}")))
  pairs.insert(@position, (@setting.owner, copy token))
  @spelling.write(pairs)
}

// Each pair is a name and its token. Only every other name is escaped, so a name that's listed
// twice may be written in two ways.
fn Spelling.write(self, pairs: [(Str, Text)]) -> Text {
  items = List.filled_by(pairs.size, at => {
    (name, token) = pairs[at]
    match self {
      :pairs => "{name}:{token}"
      :plain_json => "{json.quote(token)}:\"{name}\""
      :escaped_json =>
        "\n {escaped(token)}: {if at % 2 == 0 { escaped(name) } else { json.quote(name) }}"
    }
  })

  if self is :pairs { items.join(",") } else { " \{{items.join(",")}}" }
}

fn escaped(text: Str) -> Text {
  "\"{text.char_list().map(c => "\\u{Int(c).hex(4)}").join("")}\""
}

// The server has to start with a usable token, which then signs its owner in, and refuse any other.
fn try_token(listing: Listing, token: Str, is_usable: Bool) {
  setting = listing.setting
  with_server(() => {
    if not is_usable {
      return expect_failed_start(setting.variable, listing.value(token), [
        "zz",
        "secret",
        setting.owner,
      ])
    }

    finish_game()
    start(["{setting.variable}={listing.value(token)}"])
    request = if setting is :lanes { "ROLL 7 g1 2 0" } else { "SIGN 7 g1 1" }
    expect send("owner", "AUTH {setting.role} {token}\n{request}")
      == if setting is :lanes { "OK\nERR game_over" } else { "OK\nOK" }
  })
}

type ShortCount = Int where 0 <= it <= 18

test "however its tokens are written, the server starts only if each has 16 bytes" (
  listing: Listing,
  count: ShortCount,
) {
  token = each("z", "é", "z:").repeat(count)
  try_token(listing, token, token.size >= 16)
}

type LongSize = Int where 997 <= it <= 1_030

test "however its tokens are written, the server starts only if each has at most 1,000 bytes" (
  listing: Listing,
  size: LongSize,
) {
  ending = each("z", "é".repeat(400))
  try_token(listing, "z".repeat(size - ending.size) + ending, size <= 1_000)
}

// Whether a token can have this character. The library refuses every ASCII control character.
table Oddity | text: Str  | is_usable: Bool {
  space      | " "        | false
  tab        | "\t"       | false
  line_feed  | "\n"       | false
  carriage   | "\r"       | false
  form_feed  | "\u{c}"    | false
  escape     | "\u{1b}"   | false
  delete     | "\u{7f}"   | false
  colon      | ":"        | true
  accent     | "é"        | true
  no_break   | "\u{a0}"   | true
  next_line  | "\u{85}"   | true
  separator  | "\u{2028}" | true
}

test "however its tokens are written, the server starts only if each can sign its owner in" (
  listing: Listing,
  oddity: Oddity,
  position: Position,
) {
  token = "z".repeat(8 * position) + oddity.text + "z".repeat(16 - 8 * position)
  try_token(listing, token, oddity.is_usable)
}

table TestName | text: Str {
  short        | "ann"
  capital      | "Ann"
  longer       | "anne"
  number       | "7"
  padded       | "07"
}

type TestNames = List<TestName> where 1 <= it.size <= 4

test "however its names are written, the server starts only if each has exactly one token" (
  setting: TestSetting,
  spelling: Spelling,
  names: TestNames,
) {
  // A name that's listed again may have the same token, or another.
  has_new_token = each(true, false)
  pairs = List.filled_by(names.size, at => {
    (names[at].text, token_of(if has_new_token { "pair-{at}" } else { copy names[at].name }))
  })

  with_server(() => {
    if names.any(name => names.count(other => other == name) > 1) {
      hidden = names.map(name => copy name.text) + ["secret"]
      return expect_failed_start(setting.variable, spelling.write(pairs), hidden, one_token_rule)
    }

    start(["{setting.variable}={spelling.write(pairs)}"])
    for (_, token) in pairs { expect send("owner", "AUTH {setting.role} {token}") == "OK" }
  })
}
