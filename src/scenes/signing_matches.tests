// Signing a match, which signs its games too.
import tasks
import server/scenarios { close, start }
import /src/main { with_server }
import ./helpers {
  connect_captain, connect_everyone, cut_power, expect_replies, finish_game, finish_match, g1, m1,
  nine_nines, receive, send, shown, signatures, strikes_then, subjects,
}

with scenarios

test "signing a match signs its games, and both signatures lock them all" {
  with_server(() => {
    finish_match()
    connect_captain("cy")
    for client in ["stranger", "7", "cy"] {
      expect send(client, "SIGNMATCH 7 m1 {each(1, 2)}") == "ERR forbidden"
    }

    expect send("cy", "SIGNMATCH 7 m9 2") == "ERR no_such_match"
    expect send("ann", "SIGNMATCH 7 m1 1\nSIGNMATCH 7 m1 3") == "ERR stale\nERR stale"
    expect signatures() == ["", "", ""]
    expect send("ann", "SIGNMATCH 7 m1 2\nSIGNMATCH 7 m1 2") == "OK\nOK repeat"
    expect signatures() == ["ann", "ann", "ann"]
    expect_replies([
      ("bo", "SIGNMATCH 7 m1 2", "OK"),
      ("bo", "SIGN 8 g1 1", "OK repeat"),
      ("ann", "SIGNMATCH 7 m1 2", "OK repeat"),
      ("8", "CORRECT 8 g1 2 none", "ERR locked"),
      ("7", "PLACE 7 m1 3 1 ann 1 none", "ERR locked"),
      ("7", "PLACE 7 m1 9 9 ann 1 none", "ERR locked"),
      ("7", "PLACE 7 m1 2 1 bo 1 none", "ERR conflict"),
      ("7", "PLACE 7 m1 2 1 bo 1 8/g1+0", "OK repeat"),
    ])
    expect signatures() == ["ann,bo", "ann,bo", "bo,ann"] and shown(m1, "status") == "locked"
  })
}

test "a match that isn't finished can't be signed, and none of its games is" {
  with_server(() => {
    finish_match()
    (client, request) = each(("8", "CORRECT 8 g1 2 10"), ("7", "PLACE 7 m1 3 1 bo 1 none"))
    expect send(client, request) == "OK"
    expect send("ann", "SIGNMATCH 7 m1 2\nSIGNMATCH 7 m1 3") == "ERR stale\nERR unfinished"
    expect signatures() == ["", "", ""]
  })
}

test "any change voids a match's signature, but only a game's own correction voids the game's" {
  (client, request, expected) = each(
    ("8", "CORRECT 8 g1 2 {strikes_then(9)}", ["", "bo", ""]),
    ("7", "PLACE 7 m1 3 1 bo 1 8/g1+0", ["", "bo", "bo"]),
    ("7", "PLACE 7 m1 3 1 bo 1 absent+0", ["", "bo", "bo"]),
  )
  with_server(() => {
    finish_match()
    expect send("bo", "SIGNMATCH 7 m1 2") == "OK"
    expect send(client, request) == "OK"
    expect send("bo", "SIGNMATCH 7 m1 2") == "ERR stale"
    expect signatures() == expected.map(names => copy names)
  })
}

test "signing its games singly never signs a match, which can still be signed once they're locked" {
  with_server(() => {
    finish_match()
    for name in ["ann", "bo"] { expect send(name, "SIGN 7 g1 1\nSIGN 8 g1 1") == "OK\nOK" }
    expect shown(m1, "signed") == "" and shown(m1, "status") == "finished"
    for name in ["ann", "bo"] { expect send(name, "SIGNMATCH 7 m1 2") == "OK" }
    expect shown(m1, "status") == "locked"
  })
}

test "a game that has been taken out of a match isn't signed with it, and can't void its signature" {
  with_server(() => {
    finish_match()
    expect send("7", "PLACE 7 m1 3 1 bo 1 absent+150") == "OK"
    expect send("ann", "SIGNMATCH 7 m1 3") == "OK"
    expect signatures() == ["ann", "ann", ""]
    expect send("8", "CORRECT 8 g1 2 none") == "OK"
    expect signatures() == ["ann", "ann", ""]
  })
}

// ## Races

test "when a change races a match's second signature, exactly one of them wins" {
  (client, request, voided) =
    each(("8", "CORRECT 8 g1 2 {strikes_then(8)}", ""), ("7", "PLACE 7 m1 3 1 bo 1 8/g1+50", "ann"))
  with_server(() => {
    finish_match()
    expect send("ann", "SIGNMATCH 7 m1 2") == "OK"
    replies = simulate(
      only: [],
      () => tasks.all(() => send(client, request), () => send("bo", "SIGNMATCH 7 m1 2")),
    )

    if replies.0 == "OK" {
      expect replies.1 == "ERR stale" and signatures() == ["", "ann", voided]
    } else {
      expect replies == ("ERR locked", "OK") and signatures() == ["ann,bo", "ann,bo", "bo,ann"]
      expect shown(m1, "scores") == "300-299"
    }
  })
}

test "captains who sign a match at once lock it and its games" {
  with_server(() => {
    finish_match()
    replies =
      simulate(only: [], () => tasks.map(["ann", "bo"], name => send(name, "SIGNMATCH 7 m1 2")))
    expect replies == ["OK", "OK"] and signatures() == ["ann,bo", "ann,bo", "bo,ann"]
  })
}

// ## A whole match

test "a league match is placed, bowled, corrected and signed" {
  with_server(() => {
    finish_game()
    for name in ["ann", "bo"] { expect send(name, "SIGN 7 g1 1") == "OK" }
    for name in ["7", "ann", "bo"] { close(name) }

    start([])
    connect_everyone()
    expect_replies([
      ("8", "OPEN 8 g2 eli bo ann", "OK"),
      ("8", "OPEN 8 g3 eli ann bo", "OK"),
      ("8", "OPEN 8 g4 fay ann cy", "OK"),
      ("8", "CORRECT 8 g2 1 {nine_nines},10,10,10", "OK"),
      ("7", "OPENMATCH 7 m1 ann bo 2 2", "OK"),
      ("7", "OPENMATCH 7 m1 ann bo 2 2", "OK repeat"),
      ("7", "OPENMATCH 7 m1 ann bo 3 2", "ERR id_in_use"),
      ("7", "OPENMATCH 7 m2 ann bo 7 2", "ERR bad_arguments"),
      ("7", "SHOWMATCH 7 g1", "ERR no_such_match"),
    ])
    expect send("match_board", "FOLLOWMATCH 7")
      == "OK\nMATCH 7 m1 captains=ann,bo placed=0 revision=0 status=playing signed= "
        + "scores=0-0,0-0 points=0-0 places=none,none:none,none;none,none:none,none"

    first_round = "OK MATCH 7 m1 captains=ann,bo placed=4 revision=4 status=playing signed= "
      + "scores=450-320,0-0 points=2-0 "
      + "places=7/g1+0,absent+150:8/g2+20,absent+189;none,none:none,none"
    expect_replies([
      ("7", "PLACE 7 m1 1 1 ann 1 7/g1+0", "OK"),
      ("7", "PLACE 7 m1 2 1 ann 2 absent+150", "OK"),
      ("7", "PLACE 7 m1 3 1 bo 1 8/g2+20", "OK"),
      ("7", "PLACE 7 m1 4 1 bo 2 absent+189", "OK"),
      ("7", "SHOWMATCH 7 m1", first_round),
      ("7", "PLACE 7 m1 3 1 bo 1 8/g2+20", "OK repeat"),
      ("7", "PLACE 7 m1 3 1 bo 1 8/g2+21", "ERR conflict"),
      ("7", "PLACE 7 m1 5 3 bo 1 8/g3+0", "ERR no_such_place"),
      ("7", "PLACE 7 m1 5 2 bo 1 8/g9+0", "ERR no_such_game"),
      ("7", "PLACE 7 m1 5 2 bo 1 8/g4+0", "ERR wrong_captains"),
      ("7", "PLACE 7 m1 5 2 bo 1 8/g2+20", "ERR already_placed"),
      ("7", "PLACE 7 m1 5 2 bo 1 8/g3+301", "ERR bad_arguments"),
      ("8", "PLACE 7 m1 5 2 bo 1 8/g3+20", "ERR forbidden"),
      ("7", "SHOWMATCH 7 m1", first_round),
      ("7", "PLACE 7 m1 5 2 bo 1 8/g3+20", "OK"),
      ("7", "PLACE 7 m1 6 2 bo 2 absent+100", "OK"),
      ("7", "PLACE 7 m1 7 2 ann 1 absent+110", "OK"),
      ("7", "PLACE 7 m1 8 2 ann 2 absent+100", "OK"),
    ])

    _ = receive("match_board")
    expect send("8", "ROLL 8 g3 1 10") == "OK"
    [pushed] = receive("match_board") else panic("there should be one line")
    expect pushed.contains(" revision=9 ")
      and pushed.contains(" scores=450-320,210-120 points=2-0 ")
    expect send("ann", "SIGNMATCH 7 m1 9") == "ERR unfinished"
    expect send("8", "CORRECT 8 g3 2 {nine_nines},9,0") == "OK"
    expect shown(m1, "revision status scores points") == "10 finished 450-320,210-210 5-1"
    expect shown(m1, "signed") == ""

    _ = receive("board")
    expect send("cy", "SIGNMATCH 7 m1 10") == "ERR forbidden"
    for reply in ["OK", "OK repeat"] { expect send("ann", "SIGNMATCH 7 m1 10") == reply }
    expect shown(m1, "signed") == "ann"
    for game in ["GAME 8 g2", "GAME 8 g3"] { expect shown(game, "signed") == "ann" }
    expect subjects(receive("board")) == ["GAME 8 g2", "GAME 8 g3", "MATCH 7 m1"]

    expect send("8", "CORRECT 8 g3 3 {nine_nines}") == "OK"
    expect shown(m1, "revision status scores points") == "11 playing 450-320,210-201 2-0"
    expect shown(m1, "signed") == ""
    expect shown("GAME 8 g3", "signed") == ""
    expect shown("GAME 8 g2", "signed") == "ann"

    expect send("8", "ROLL 8 g3 4 9\nROLL 8 g3 5 0") == "OK\nOK"
    expect send("bo", "SIGNMATCH 7 m1 10\nSIGNMATCH 7 m1 13") == "ERR stale\nOK"
    expect shown("GAME 8 g2", "status") == "locked"
    expect shown("GAME 8 g3", "status signed") == "finished bo"
    expect shown(m1, "status signed") == "finished bo"

    expect send("7", "PLACE 7 m1 9 1 bo 1 8/g2+151") == "OK"
    expect shown(m1, "placed revision status scores points") == "9 14 finished 450-451,210-210 1-5"
    expect shown(m1, "signed") == ""
    expect send("ann", "SIGNMATCH 7 m1 14") == "OK"
    expect shown("GAME 8 g3", "status") == "locked"
    expect shown(m1, "status signed") == "finished ann"
    expect send("bo", "SIGNMATCH 7 m1 14") == "OK"
    expect shown(m1, "status signed") == "locked ann,bo"

    cut_power()
    expect_replies([
      ("7", "PLACE 7 m1 10 1 ann 2 none", "ERR locked"),
      ("8", "CORRECT 8 g3 6 none", "ERR locked"),
      ("7", "PLACE 7 m1 3 1 bo 1 8/g2+20", "OK repeat"),
    ])
    expect send("7", "SHOWMATCH 7 m1")
      == "OK MATCH 7 m1 captains=ann,bo placed=9 revision=14 status=locked signed=ann,bo "
        + "scores=450-451,210-210 points=1-5 "
        + "places=7/g1+0,absent+150:8/g2+151,absent+189;absent+110,absent+100:8/g3+20,absent+100"
  })
}
