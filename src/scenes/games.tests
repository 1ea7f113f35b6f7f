// Opening a game, bowling and correcting it, and signing it.
import tasks
import server/scenarios { power_loss, start, write_bytes }
import /src/main { with_server }
import ./helpers {
  connect_as_lane, connect_captain, connect_terminal, expect_replies, finish_game, g1,
  reconnect_terminal, send, show, shown, strikes_then, token_of,
}

with scenarios

// ## Opening

test "a game is opened once, and outlasts a power cut" {
  with_server(() => {
    expect send("7", "OPEN 7 g1 dee ann ann") == "ERR same_captain"
    for captains in ["ann bob", "anne bo", "7 bo"] {
      expect send("7", "OPEN 7 g1 dee {captains}") == "ERR no_such_captain"
    }

    expect send("7", "OPEN 7 g1 dee ann bo") == "OK"

    power_loss()
    start([])
    reconnect_terminal("7")
    expect send("7", "OPEN 7 g1 dee ann bo") == "OK repeat"
    for lineup in ["eli ann bo", "dee cy bo", "dee ann cy", "dee bo ann"] {
      expect send("7", "OPEN 7 g1 {lineup}") == "ERR id_in_use"
    }
  })
}

test "an OPEN that has counted is still a repeat once one of its captains has left the league" {
  with_server(() => {
    expect send("7", "OPEN 7 g1 dee ann cy") == "OK"

    start(["CAPTAINS=ann:{token_of("ann")},bo:{token_of("bo")}"])
    reconnect_terminal("7")
    expect send("7", "OPEN 7 g1 dee ann cy") == "OK repeat"
    expect send("7", "OPEN 7 g2 dee ann cy") == "ERR no_such_captain"
  })
}

test "an OPEN that's sent again leaves the game's rolls and its signature as they were" {
  with_server(() => {
    finish_game()
    expect send("ann", "SIGN 7 g1 1") == "OK"
    expect send("7", "OPEN 7 g1 dee ann bo") == "OK repeat"
    expect shown(g1, "rolls") == strikes_then(10) and shown(g1, "signed") == "ann"
  })
}

// ## Rolls and corrections

test "a strike's total is shown once its two bonus rolls are in" {
  with_server(() => {
    expect send("7", "ROLL 7 g1 1 10") == "ERR no_such_game"
    expect show(g1) == "ERR no_such_game"
    expect send("7", "OPEN 7 g1 dee ann bo\nROLL 7 g1 1 10\nROLL 7 g1 2 7") == "OK\nOK\nOK"
    expect shown(g1, "totals") == ""
    expect send("7", "ROLL 7 g1 3 3") == "OK"
    expect shown(g1, "totals") == "20"
  })
}

test "a correction updates the totals before and after it, and withdraws any that it unsettles" {
  with_server(() => {
    expect send("7", "OPEN 7 g1 dee ann bo\nCORRECT 7 g1 1 10,10,4,2,3,3") == "OK\nOK"
    expect shown(g1, "totals") == "24,40,46,52"
    expect send("7", "CORRECT 7 g1 2 10,10,5,2,3,3") == "OK"
    expect shown(g1, "totals") == "25,42,49,55"
    expect send("7", "CORRECT 7 g1 3 10,10,5,2,3,7") == "OK"
    expect shown(g1, "totals") == "25,42,49"
    expect send("7", "CORRECT 7 g1 4 none") == "OK"
    expect shown(g1, "totals") == ""
  })
}

test "a roll that's resent after a dropped connection counts once" {
  with_server(() => {
    expect send("7", "OPEN 7 g1 dee ann bo") == "OK"

    // The line may have arrived whole, or been cut where it looks like a roll of one pin.
    sent = each("ROLL 7 g1 1 10\n", "ROLL 7 g1 1 1")
    _ = write_bytes("7", sent, 1ms)
    reconnect_terminal("7")
    expect send("7", "ROLL 7 g1 1 10") == if sent.ends_with("\n") { "OK repeat" } else { "OK" }
    expect shown(g1, "rolls") == "10"
  })
}

test "a roll that arrives on two connections at once counts once" {
  with_server(() => {
    expect send("7", "OPEN 7 g1 dee ann bo") == "OK"
    connect_as_lane("second", "7")
    replies =
      simulate(only: [], () => tasks.map(["7", "second"], name => send(name, "ROLL 7 g1 1 4")))
    expect replies.sorted() == ["OK", "OK repeat"]
    expect shown(g1, "rolls") == "4"
  })
}

// ## Signing

test "a correction voids a signature, and two signatures lock the game" {
  with_server(() => {
    finish_game()
    expect send("ann", "SIGN 7 g1 1") == "OK"
    expect shown(g1, "signed") == "ann" and shown(g1, "status") == "finished"
    expect send("7", "CORRECT 7 g1 2 {strikes_then(9)}") == "OK"
    expect send("ann", "SIGN 7 g1 1") == "ERR stale"
    expect shown(g1, "signed") == ""

    expect_replies([
      ("bo", "SIGN 7 g1 2", "OK"),
      ("ann", "SIGN 7 g1 2", "OK"),
      ("7", "CORRECT 7 g1 3 {strikes_then(10)}", "ERR locked"),
      ("7", "CORRECT 7 g1 2 {strikes_then(9)}", "OK repeat"),
      ("7", "OPEN 7 g1 dee ann bo", "OK repeat"),
    ])
    expect show(g1)
      == "OK GAME 7 g1 bowler=dee captains=ann,bo revision=2 status=locked signed=ann,bo "
        + "rolls={strikes_then(9)} totals=30,60,90,120,150,180,210,240,270,299"
  })
}

test "when a correction races the second signature, exactly one of them wins" {
  with_server(() => {
    finish_game()
    expect send("ann", "SIGN 7 g1 1") == "OK"
    replies = simulate(
      only: [],
      () => tasks.all(
        () => send("7", "CORRECT 7 g1 2 {strikes_then(9)}"),
        () => send("bo", "SIGN 7 g1 1"),
      ),
    )

    ending = (replies.0, replies.1, shown(g1, "signed"), shown(g1, "rolls"))
    expect ending == ("OK", "ERR stale", "", strikes_then(9))
      or ending == ("ERR locked", "OK", "ann,bo", strikes_then(10))
  })
}

test "captains who sign at once lock the game" {
  with_server(() => {
    finish_game()
    replies = simulate(only: [], () => tasks.map(["ann", "bo"], name => send(name, "SIGN 7 g1 1")))
    expect replies == ["OK", "OK"] and shown(g1, "status") == "locked"
  })
}

test "only the game's own captains can sign it" {
  with_server(() => {
    finish_game()
    connect_captain("cy")
    for client in ["stranger", "7", "cy"] { expect send(client, "SIGN 7 g1 1") == "ERR forbidden" }

    expect shown(g1, "signed") == ""
  })
}

// ## Refusals

test "only a lane's own terminal can score its games" {
  with_server(() => {
    expect send("7", "OPEN 7 g1 dee ann bo") == "OK"
    connect_terminal("8")
    connect_captain("ann")
    for client in ["stranger", "8", "ann"] {
      for line in ["OPEN 7 g2 dee ann bo", "ROLL 7 g1 1 0", "CORRECT 7 g1 1 0"] {
        expect send(client, line) == "ERR forbidden"
      }
    }
  })
}

test "only a lane's own terminal can learn from OPEN whether a captain exists" {
  with_server(() => {
    connect_terminal("8")
    connect_captain("ann")
    for client in ["stranger", "8", "ann"] {
      for captain in ["cy", "nobody"] {
        expect send(client, "OPEN 7 g1 dee ann {captain}") == "ERR forbidden"
      }
    }
  })
}

test "a request that's wrong in several ways gets the first ERR in README.md's table" {
  with_server(() => {
    finish_game()
    connect_captain("cy")
    expect_replies([
      ("stranger", "ROLL 7 g1 2 11", "ERR bad_arguments"),
      ("stranger", "ROLL 7 g2 1 4", "ERR forbidden"),
      ("cy", "SIGN 7 g1 9", "ERR forbidden"),
      ("7", "OPEN 7 g1 dee nobody nobody", "ERR id_in_use"),
      ("7", "OPEN 7 g2 dee nobody nobody", "ERR no_such_captain"),
      ("7", "CORRECT 7 g1 1 9,9", "ERR conflict"),
      ("7", "ROLL 7 g1 9 4", "ERR out_of_order"),
      ("7", "CORRECT 7 g1 9 9,9", "ERR out_of_order"),
      ("7", "ROLL 7 g1 2 4", "ERR game_over"),
      ("ann", "SIGN 7 g1 1", "OK"),
      ("bo", "SIGN 7 g1 1", "OK"),
      ("7", "ROLL 7 g1 1 4", "ERR conflict"),
      ("7", "ROLL 7 g1 9 4", "ERR locked"),
      ("7", "ROLL 7 g1 2 4", "ERR locked"),
      ("7", "CORRECT 7 g1 2 9,9", "ERR locked"),
      ("7", "OPEN 7 g2 dee ann bo", "OK"),
      ("ann", "SIGN 7 g2 9", "ERR stale"),
    ])
  })
}
