// Opening a match, filling its places, and its scores.
import tasks
import server/scenarios { power_loss, start }
import /src/main { with_server }
import ./helpers {
  confirm_all, connect_captain, connect_everyone, connect_terminal, cut_power, expect_replies,
  field, g1, m1, nine_nines, reconnect_terminal, send, show, shown, strikes_then, token_of,
}

with scenarios

// ## Opening

test "a match is opened once, under an id of its own, and outlasts a power cut" {
  with_server(() => {
    expect_replies([
      ("7", "OPENMATCH 7 g1 ann ann 3 5", "ERR same_captain"),
      ("7", "OPENMATCH 7 g1 ann bob 3 5", "ERR no_such_captain"),
      ("7", "OPENMATCH 7 g1 anne bo 3 5", "ERR no_such_captain"),
      ("7", "OPENMATCH 8 g1 ann bo 3 5", "ERR forbidden"),
      ("7", "OPEN 7 g1 dee ann bo", "OK"),
      ("stranger", "SHOWMATCH 7 g1", "ERR no_such_match"),
      ("7", "OPENMATCH 7 g1 ann cy 3 5", "OK"),
    ])

    // It's a repeat even though cy has left the league.
    power_loss()
    start(["CAPTAINS=ann:{token_of("ann")},bo:{token_of("bo")}"])
    reconnect_terminal("7")
    expect send("7", "OPENMATCH 7 g1 ann cy 3 5") == "OK repeat"
    for terms in ["ann bo 3 5", "cy ann 3 5", "ann cy 2 5", "ann cy 3 4", "nobody nobody 3 5"] {
      expect send("7", "OPENMATCH 7 g1 {terms}") == "ERR id_in_use"
    }

    expect shown("MATCH 7 g1", "captains") == "ann,cy"
  })
}

// ## Placing

test "a game holds one place at a time, in any match, and can be placed again once it's replaced" {
  with_server(() => {
    connect_terminal("8")
    expect_replies([
      ("7", "OPEN 7 g1 dee bo ann", "OK"),
      ("7", "OPENMATCH 7 m1 ann bo 2 2", "OK"),
      ("8", "OPENMATCH 8 m1 ann bo 1 1", "OK"),
      ("7", "PLACE 7 m1 1 1 ann 1 7/g1+0", "OK"),
      ("7", "PLACE 7 m1 2 1 ann 1 7/g1+5", "OK"),
      ("7", "PLACE 7 m1 3 2 ann 1 7/g1+5", "ERR already_placed"),
      ("7", "PLACE 7 m1 3 1 bo 1 7/g1+5", "ERR already_placed"),
      ("7", "PLACE 7 m1 3 1 ann 2 7/g1+5", "ERR already_placed"),
      ("8", "PLACE 8 m1 1 1 ann 1 7/g1+5", "ERR already_placed"),
      ("7", "PLACE 7 m1 3 1 ann 1 {each("none", "absent+0")}", "OK"),
      ("8", "PLACE 8 m1 1 1 ann 1 7/g1+5", "OK"),
      // A resend neither takes the game back nor frees it.
      ("7", "PLACE 7 m1 2 1 ann 1 7/g1+5", "OK repeat"),
      ("7", "PLACE 7 m1 4 2 bo 1 7/g1+9", "ERR already_placed"),
      ("8", "PLACE 8 m1 2 1 ann 1 none", "OK"),
      ("7", "PLACE 7 m1 4 2 bo 1 7/g1+9", "OK"),
      ("7", "PLACE 7 m1 5 1 ann 1 absent+150", "OK"),
    ])
    expect shown(m1, "places") == "absent+150,none:none,none;none,none:7/g1+9,none"
  })
}

test "a locked game can be moved to another lane's match, and stays as it was" {
  with_server(() => {
    connect_everyone()
    expect_replies([
      ("7", "OPEN 7 g dee ann bo", "OK"),
      ("7", "CORRECT 7 g 1 {nine_nines},9,0", "OK"),
      ("ann", "SIGN 7 g 1", "OK"),
      ("bo", "SIGN 7 g 1", "OK"),
    ])
    locked = show("GAME 7 g")
    expect field(locked, "status") == "locked"

    expect_replies([
      ("7", "OPENMATCH 7 m ann bo 1 1", "OK"),
      ("7", "PLACE 7 m 1 1 ann 1 7/g+0", "OK"),
      ("7", "PLACE 7 m 2 1 ann 1 none", "OK"),
      ("8", "OPENMATCH 8 m bo ann 1 1", "OK"),
      ("8", "PLACE 8 m 1 1 ann 1 7/g+10", "OK"),
      ("8", "PLACE 8 m 2 1 bo 1 absent+100", "OK"),
    ])
    expect show("MATCH 8 m")
      == "OK MATCH 8 m captains=bo,ann placed=2 revision=2 status=finished signed= "
        + "scores=100-100 points=2-2 places=absent+100:7/g+10"
    expect show("GAME 7 g") == locked
  })
}

test "a lane and a captain that are dropped from the settings can still be named in a placing" {
  with_server(() => {
    connect_terminal("8")
    expect send("8", "OPEN 8 g1 dee ann bo") == "OK"
    expect send("7", "OPENMATCH 7 m1 ann bo 1 1") == "OK"

    start(["LANES=7:{token_of("7")}", "CAPTAINS=ann:{token_of("ann")}"])
    reconnect_terminal("7")
    expect send("7", "PLACE 7 m1 1 1 bo 1 8/g2+0") == "ERR no_such_game"
    expect send("7", "PLACE 7 m1 1 1 bo 1 8/g1+0") == "OK"
  })
}

test "when two lanes place a game at once, exactly one of them gets it" {
  with_server(() => {
    expect send("7", "OPEN 7 g1 dee ann bo") == "OK"
    for lane in ["7", "8"] {
      connect_terminal(lane)
      expect send(lane, "OPENMATCH {lane} m1 ann bo 1 1") == "OK"
    }

    replies = simulate(
      only: [],
      () => tasks.map(["7", "8"], lane => send(lane, "PLACE {lane} m1 1 1 ann 1 7/g1+0")),
    )
    expect replies.sorted() == ["ERR already_placed", "OK"]
  })
}

test "a PLACE that's wrong in several ways gets the first ERR in README.md's table" {
  with_server(() => {
    connect_captain("ann")
    expect_replies([
      ("7", "OPEN 7 g1 dee ann bo", "OK"),
      ("7", "OPEN 7 g2 eli ann cy", "OK"),
      ("7", "OPENMATCH 7 m1 ann bo 1 1", "OK"),
      ("7", "OPENMATCH 7 m2 ann cy 1 1", "OK"),
      ("7", "PLACE 7 m1 1 1 ann 1 7/g1+0", "OK"),
      ("7", "PLACE 7 m2 1 1 ann 1 7/g2+0", "OK"),
      ("stranger", "PLACE 7 m9 1 1 ann 1 7/g9+301", "ERR bad_arguments"),
      ("stranger", "PLACE 7 m9 1 1 ann 1 7/g9+0", "ERR forbidden"),
      ("ann", "PLACE 7 m1 1 1 ann 1 7/g1+0", "ERR forbidden"),
      ("7", "PLACE 7 m9 1 1 ann 1 7/g9+0", "ERR no_such_match"),
      ("7", "PLACE 7 m1 1 1 ann 1 7/g9+0", "ERR no_such_game"),
      ("7", "PLACE 7 m1 9 9 ann 1 9/g1+0", "ERR no_such_game"),
      ("7", "PLACE 7 m1 1 9 ann 1 7/g2+0", "ERR conflict"),
      ("7", "PLACE 7 m1 9 9 ann 1 7/g2+0", "ERR out_of_order"),
      ("7", "PLACE 7 m1 2 9 ann 1 7/g2+0", "ERR no_such_place"),
      ("7", "PLACE 7 m1 2 1 nobody 1 7/g2+0", "ERR no_such_place"),
      ("7", "PLACE 7 m1 2 1 bo 1 7/g2+0", "ERR wrong_captains"),
    ])
    expect shown(m1, "placed") == "1" and shown(m1, "revision") == "1"
  })
}

// ## The limit on placings

// Leaves lane 7's game h at 90 in lane 8's match x, which has 1,000 placings and ann's signature.
fn fill_wrong_match() {
  connect_everyone()
  expect_replies([
    ("7", "OPEN 7 h dee ann bo", "OK"),
    ("7", "CORRECT 7 h 1 {nine_nines},9,0", "OK"),
    ("8", "OPENMATCH 8 x ann bo 1 1", "OK"),
    ("8", "PLACE 8 x 1 1 ann 1 7/h+0", "OK"),
  ])
  placings = List.filled_by(999, at => "PLACE 8 x {at + 2} 1 bo 1 absent+1")
  confirm_all("8", placings)
  expect send("ann", "SIGNMATCH 8 x 1000") == "OK"
}

const refused_at_limit = ["1 bo 1 none", "2 ann 1 none", "1 ann 1 absent+5"]

test "a game can be taken out of a match that has 1,000 placings, and placed in the right one" {
  with_server(() => {
    fill_wrong_match()
    for placing in refused_at_limit {
      expect send("8", "PLACE 8 x 1001 {placing}") == "ERR too_many_corrections"
    }

    expect_replies([
      ("7", "PLACE 8 x 1001 1 ann 1 none", "ERR forbidden"),
      ("8", "PLACE 8 x 1002 1 ann 1 none", "ERR out_of_order"),
      ("8", "PLACE 8 x 1001 1 ann 1 none", "OK"),
    ])
    expect send("8", "SHOWMATCH 8 x")
      == "OK MATCH 8 x captains=ann,bo placed=1001 revision=1001 status=playing signed= "
        + "scores=0-1 points=0-0 places=none:absent+1"

    cut_power()
    expect_replies([
      ("8", "PLACE 8 x 1001 1 ann 1 none", "OK repeat"),
      ("8", "PLACE 8 x 1002 1 ann 1 none", "ERR too_many_corrections"),
      ("8", "PLACE 8 x 1002 1 ann 1 7/h+0", "ERR too_many_corrections"),
      ("7", "OPENMATCH 7 m ann bo 1 1", "OK"),
      ("7", "PLACE 7 m 1 1 ann 1 7/h+0", "OK"),
    ])
    expect shown("GAME 7 h", "signed") == "ann"
  })
}

test "a locked match that has 1,000 placings keeps its games" {
  with_server(() => {
    fill_wrong_match()
    expect send("bo", "SIGNMATCH 8 x 1000") == "OK"
    for placing in refused_at_limit[..] + ["1 ann 1 none"] {
      expect send("8", "PLACE 8 x 1001 {placing}") == "ERR locked"
    }
  })
}

// ## Scores and revisions

test "a match's scores and points follow its games and its places, and can be withdrawn" {
  with_server(() => {
    expect send("7", "OPEN 7 g1 dee bo ann\nOPENMATCH 7 m1 ann bo 2 1") == "OK\nOK"
    steps = [
      ("PLACE 7 m1 1 1 ann 1 7/g1+20", "playing 20-0,0-0 0-0"),
      ("PLACE 7 m1 2 1 bo 1 absent+300", "playing 20-300,0-0 0-0"),
      ("ROLL 7 g1 1 10", "playing 20-300,0-0 0-0"),
      ("CORRECT 7 g1 2 {"10,".repeat(10)}10", "playing 290-300,0-0 0-0"),
      ("ROLL 7 g1 3 10", "playing 320-300,0-0 2-0"),
      ("PLACE 7 m1 3 2 ann 1 absent+0", "playing 320-300,0-0 2-0"),
      ("PLACE 7 m1 4 2 bo 1 absent+20", "finished 320-300,0-20 3-3"),
      ("CORRECT 7 g1 4 {strikes_then(9)}", "finished 319-300,0-20 2-4"),
      ("PLACE 7 m1 5 1 ann 1 7/g1+1", "finished 300-300,0-20 1-5"),
      ("CORRECT 7 g1 5 4,5", "playing 10-300,0-20 0-2"),
      ("PLACE 7 m1 6 2 ann 1 none", "playing 10-300,0-20 0-0"),
    ]
    for (request, expected) in steps {
      expect send("7", request) == "OK"
      expect shown(m1, "status scores points") == expected
    }
  })
}

test "a match's revision counts its placings, and the new reports of the games that it then holds" {
  with_server(() => {
    connect_terminal("8")
    expect send("7", "OPENMATCH 7 m1 ann bo 1 1") == "OK"
    steps = [
      ("8", "OPEN 8 g1 dee ann bo", "OK", 0),
      ("8", "ROLL 8 g1 1 4", "OK", 0),
      ("7", "PLACE 7 m1 1 1 ann 1 8/g1+0", "OK", 1),
      ("8", "ROLL 8 g1 2 4", "OK", 2),
      ("8", "ROLL 8 g1 2 4", "OK repeat", 2),
      ("8", "CORRECT 8 g1 3 9,9", "ERR impossible", 2),
      ("8", "CORRECT 8 g1 3 4,4", "OK", 3),
      ("7", "PLACE 7 m1 2 1 ann 1 8/g1+0", "OK", 4),
      ("8", "ROLL 8 g1 4 4", "OK", 5),
      ("7", "PLACE 7 m1 3 1 ann 1 none", "OK", 6),
      ("8", "ROLL 8 g1 5 4", "OK", 6),
    ]
    for (client, request, reply, revision) in steps {
      expect send(client, request) == reply and shown(m1, "revision") == "{revision}"
    }
  })
}
