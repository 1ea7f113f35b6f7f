// Who a connection acts as after an AUTH, and that no token gets out.
import server/scenarios { checkpoint, close, count_writes_containing, start, write_bytes }
import /src/main { with_server }
import ./helpers { expect_hang_up, expect_replies, finish_game, g1, m1, send, shown, token_of }

with scenarios

test "a connection that signs in again acts only as the new token's owner" {
  with_server(() => {
    finish_game()
    expect send("7", "AUTH captain {token_of("bo")}\nSIGN 7 g1 1") == "OK\nOK"
    expect send("7", "CORRECT 7 g1 2 none") == "ERR forbidden"
    expect shown(g1, "signed") == "bo"
  })
}

test "once a captain's name has a new token, only that token signs their games" {
  with_server(() => {
    finish_game()
    start(["CAPTAINS=ann:{token_of("successor")},bo:{token_of("bo")}"])
    expect send("leaver", "AUTH captain {token_of("ann")}\nSIGN 7 g1 1") == "ERR bad_token"
    expect send("successor", "AUTH captain {token_of("successor")}\nSIGN 7 g1 1") == "OK\nOK"
    expect shown(g1, "signed") == "ann"
  })
}

// ## Sign-ins that are refused

test "a wrong token, or one for another role, closes the connection" {
  with_server(() => {
    for token in ["guess", token_of("7")] {
      expect_hang_up(token, "AUTH captain {token}\nSHOW 7 g1\n", "ERR bad_token")
    }
  })
}

test "a mistyped sign-in closes a captain's connection, so nothing is signed under their name" {
  token = token_of("bo")
  line = each("AUTH captian {token}", "AUTH", "AUTH {token}", "AUTH captain bo {token}")
  with_server(() => {
    finish_game()
    expect_hang_up("ann", "{line}\nSIGN 7 g1 1\n", "ERR bad_arguments")
    expect shown(g1, "signed") == ""
  })
}

test "a mistyped sign-in closes a terminal's connection, and one that hadn't signed in" {
  with_server(() => {
    finish_game()
    expect_hang_up("7", "AUTH lane\nCORRECT 7 g1 2 none\n", "ERR bad_arguments")
    expect shown(g1, "revision") == "1" and shown(g1, "totals").ends_with(",300")
    expect_hang_up("new", "AUTH captain\n", "ERR bad_arguments")
  })
}

table AuthWord | sent: [u8] {
  captain      | "captain"
  lane         | "lane"
  typo         | "captian"
  owner        | "bo"
  token        | "the-secret-token-of-bo"
  guess        | "guess"
  not_text     | [0xff, 0]
  overlong     | [0x78; 1_024]
}

type AuthWords = List<AuthWord> where it.size <= 3

test "whatever follows AUTH, the connection is then its token's owner's, or else it's closed" (
  words: AuthWords,
  is_padded: Bool,
) {
  gap = if is_padded { " \t" } else { " " }
  var line = concat([if is_padded { gap } else { "" }, "AUTH"])
  for word in words { line += concat([gap, word.sent]) }
  client = each("ann", "7", "new")
  with_server(() => {
    finish_game()
    lines = concat([line, "\nSIGN 7 g1 1\nCORRECT 7 g1 2 none\n"])
    if words == [:captain, :token] {
      expect write_bytes(client, lines, 1s).bytes().utf8_lossy() == "OK\nOK\nERR forbidden\n"
      expect shown(g1, "signed") == "bo"
    } else {
      refusal = match words {
        _ if words.has(:overlong) => "too_long"
        [:captain | :lane, _] => "bad_token"
        else => "bad_arguments"
      }

      expect_hang_up(client, lines, "ERR {refusal}")
      expect shown(g1, "signed") == ""
    }

    expect shown(g1, "revision") == "1"
  })
}

test "bytes that aren't UTF-8 don't pass for a token's replacement characters" {
  token = "\u{fffd}".repeat(6)
  with_server(() => {
    finish_game()
    start(["CAPTAINS=ann:{token}"])
    lines = concat(["AUTH captain ", [0xff; 6], "\nSIGN 7 g1 1\n"])
    expect_hang_up("stranger", lines, "ERR bad_token")
    expect shown(g1, "signed") == ""
    expect send("owner", "AUTH captain {token}\nSIGN 7 g1 1") == "OK\nOK"
  })
}

test "any other malformed request leaves the connection signed in, and captains can share it" {
  with_server(() => {
    finish_game()
    expect send("ann", "SIGN 7 g1") == "ERR bad_arguments"
    for line in ["SIGN 7 g1 1", "AUTH captain {token_of("bo")}", "SIGN 7 g1 1"] {
      expect send("ann", line) == "OK"
    }

    expect shown(g1, "status") == "locked" and shown(g1, "signed") == "ann,bo"
  })
}

// ## Keeping tokens secret

// All that a client without a token can get the server to say, with each kind of request.
fn outsiders_view() -> List<Text> {
  requests = [
    "AUTH lane guess",
    "AUTH captain guess",
    "AUTH captain the-secret-token-of-an",
    "AUTH captain the-secret-token-of-anne",
    "AUTH manager guess",
    "OPEN 7 g2 dee ann bo",
    "OPEN 7 g2 dee ann guess",
    "ROLL 7 g1 2 4",
    "CORRECT 7 g1 2 none",
    "RENAME 7 g1 2 eli",
    "SIGN 7 g1 1",
    "SHOW 7 g1",
    "SHOW 7 g2",
    "FOLLOW 7",
    "FOLLOW 9",
    "OPENMATCH 7 m1 ann guess 1 1",
    "PLACE 7 m1 1 1 ann 1 none",
    "SIGNMATCH 7 m1 0",
    "SHOWMATCH 7 m1",
    "FOLLOWMATCH 7",
    "HELLO",
  ]
  requests.map(request => {
    reply = send("outsider", request)
    close("outsider")
    reply
  })
}

test "nothing that an outsider is sent depends on what the tokens are" {
  with_server(() => {
    finish_game()
    expect send("ann", "SIGN 7 g1 1") == "OK"
    seen = outsiders_view()

    other = "x".repeat(20)
    start(["LANES=7:{other}1,8:{other}22", "CAPTAINS=ann:{other}333,bo:{other}4,cy:{other}5"])
    expect outsiders_view() == seen
  })
}

test "a token is never sent back, logged, printed or saved, even from a line that's refused" {
  since = checkpoint()
  with_server(() => {
    finish_game()
    token = token_of("ann")
    expect_replies([
      ("ann", "SIGN 7 g1 1", "OK"),
      ("role", "AUTH lane {token}", "ERR bad_token"),
      ("extra", "AUTH captain ann {token}", "ERR bad_arguments"),
      ("typo", "auth captain {token}", "ERR unknown_command"),
    ])

    // Nor does the server name a token that it refuses to start with.
    start(["CAPTAINS=ann:{token},bo:{each(token, token_of("7"))}"])
    expect since.exit_codes() == [0, 2]

    secret = token_of("")  // Every token begins with this.
    expect since.places_reached(secret) == [] and not since.output().contains(secret)
    expect count_writes_containing(secret) == 0
  })
}
