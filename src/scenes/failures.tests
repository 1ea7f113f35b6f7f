// Crashes, power cuts, disk faults and backups.
import tasks
import server/scenarios {
  main_host, power_loss, send_sigterm, set_disk_fault, start, wait, write_bytes,
}
import /src/main { with_server }
import ./helpers {
  connect_as_lane, expect_hang_up, field, finish_game, finish_match, g1, m1, nine_nines, receive,
  reconnect_terminal, send, shown, signatures, strikes_then, token_of,
}

with scenarios

// ## A fault at each write

// Each of these runs many times, with a crash, a power cut or a disk fault at each write in turn.
test "whatever fails, a roll that was confirmed or shown is kept, and a resent one counts once" {
  with_server(() => {
    expect send("7", "OPEN 7 g1 dee ann bo") == "OK"
    _ = send("board", "FOLLOW 7")
    (reply, pushed) =
      simulate(() => tasks.all(() => send("7", "ROLL 7 g1 1 4"), () => receive("board")))

    reconnect_terminal("7")
    second_reply = send("7", "ROLL 7 g1 1 4")
    was_known = reply == "OK" or pushed.any(line => line.contains("rolls=4"))
    expect second_reply == "OK repeat" or (second_reply == "OK" and not was_known)

    power_loss()
    start([])
    expect shown(g1, "rolls") == "4"
  })
}

test "whatever fails, a correction and the voiding of a signature are saved together" {
  with_server(() => {
    finish_game()
    expect send("ann", "SIGN 7 g1 1") == "OK"
    reply = simulate(() => send("7", "CORRECT 7 g1 2 {strikes_then(9)}"))

    ending = (shown(g1, "rolls"), shown(g1, "signed"))
    expect ending == (strikes_then(9), "")
      or (ending == (strikes_then(10), "ann") and reply != "OK")
  })
}

test "whatever fails, an OPEN that was confirmed is kept, and a resent one counts once" {
  with_server(() => {
    reply = simulate(() => send("7", "OPEN 7 g1 dee ann bo"))

    power_loss()
    start([])
    reconnect_terminal("7")
    second_reply = send("7", "OPEN 7 g1 dee ann bo")
    expect second_reply == "OK repeat" or (second_reply == "OK" and reply != "OK")
    expect send("board", "FOLLOW 7").lines()[1..].map(line => field(line, "bowler")) == ["dee"]
  })
}

test "whatever fails, a game whose second signature was confirmed or shown stays locked" {
  with_server(() => {
    finish_game()
    expect send("ann", "SIGN 7 g1 1") == "OK"
    _ = send("board", "FOLLOW 7")
    (reply, pushed) =
      simulate(() => tasks.all(() => send("bo", "SIGN 7 g1 1"), () => receive("board")))
    was_known = reply == "OK" or pushed.any(line => line.contains("status=locked"))

    power_loss()
    start([])
    reconnect_terminal("7")
    ending = (shown(g1, "signed"), send("7", "CORRECT 7 g1 2 none"))
    expect ending == ("ann,bo", "ERR locked") or (ending == ("ann", "OK") and not was_known)
  })
}

test "whatever fails, a renaming that was confirmed or shown is kept, with all that it voided" {
  with_server(() => {
    finish_match()
    expect send("ann", "SIGNMATCH 7 m1 2") == "OK"
    _ = send("board", "FOLLOW 7")
    (reply, pushed) =
      simulate(() => tasks.all(() => send("7", "RENAME 7 g1 2 fay"), () => receive("board")))
    was_known = reply == "OK" or pushed.any(line => line.contains("bowler=fay"))

    power_loss()
    start([])
    reconnect_terminal("7")
    ending = [shown(g1, "bowler")] + signatures() + [send("7", "RENAME 7 g1 2 fay")]
    expect ending == ["fay", "", "", "ann", "OK repeat"]
      or (ending == ["dee", "ann", "ann", "ann", "OK"] and not was_known)
  })
}

test "whatever fails, signing a match signs all of its games or none" {
  with_server(() => {
    finish_match()
    _ = send("board", "FOLLOWMATCH 7\nFOLLOW 8")
    (reply, pushed) =
      simulate(() => tasks.all(() => send("ann", "SIGNMATCH 7 m1 2"), () => receive("board")))
    was_known = reply == "OK" or pushed.any(line => line.contains("signed=ann"))

    power_loss()
    start([])
    expect signatures() == ["ann", "ann", "ann"] or (signatures() == ["", "", ""] and not was_known)
  })
}

test "whatever fails, a correction and the voiding of its match's signature are saved together" {
  with_server(() => {
    finish_match()
    expect send("ann", "SIGNMATCH 7 m1 2") == "OK"
    reply = simulate(() => send("8", "CORRECT 8 g1 2 {strikes_then(8)}"))

    power_loss()
    start([])
    ending = ([shown(m1, "revision scores")] + signatures()).join(" ")
    expect ending == "3 300-298  ann " or (ending == "2 300-299 ann ann ann" and reply != "OK")
  })
}

test "whatever fails, a placing is saved together with the freeing of the game that it replaces" {
  with_server(() => {
    finish_match()
    expect send("8", "OPENMATCH 8 m1 ann bo 1 1") == "OK"
    reply = simulate(() => send("7", "PLACE 7 m1 3 1 bo 1 none"))

    power_loss()
    start([])
    reconnect_terminal("8")
    ending = (shown(m1, "places"), send("8", "PLACE 8 m1 1 1 bo 1 8/g1+0"))
    expect ending == ("7/g1+0:none", "OK")
      or (ending == ("7/g1+0:8/g1+0", "ERR already_placed") and reply != "OK")
  })
}

// ## A slow or full disk

test "SHOW doesn't tell of a roll until it's on disk" {
  with_server(() => {
    expect send("7", "OPEN 7 g1 dee ann bo") == "OK"
    set_disk_fault(:slow(3s))
    expect write_bytes("7", "ROLL 7 g1 1 4\n", 200ms).bytes() == ""
    expect shown(g1, "rolls") == ""

    wait(20s)
    expect receive("7") == ["OK"] and shown(g1, "rolls") == "4"
  })
}

test "neither a resend nor a scoreboard hears of a roll until it's on disk" {
  with_server(() => {
    expect send("7", "OPEN 7 g1 dee ann bo") == "OK"
    _ = send("board", "FOLLOW 7")
    connect_as_lane("second", "7")

    set_disk_fault(:slow(3s))
    for name in ["7", "second"] {
      expect write_bytes(name, "ROLL 7 g1 1 4\n", 200ms).bytes() == ""
    }

    expect receive("board") == []

    wait(20s)
    expect receive("7") == ["OK"] and receive("second") == ["OK repeat"]
    expect receive("board").size == 1
  })
}

test "a roll that can't be saved isn't confirmed or shown" {
  with_server(() => {
    expect send("7", "OPEN 7 g1 dee ann bo") == "OK"
    set_disk_fault(:full)
    expect send("7", "ROLL 7 g1 1 4") == "ERR unavailable"
    expect shown(g1, "rolls") == ""
  })
}

// ## Backups

test "once a backup is restored with new tokens, a resent signature doesn't land on other rolls" {
  with_server(() => {
    expect send("7", "OPEN 7 g1 dee ann bo") == "OK"
    send_sigterm()
    backup = main_host().edit_disk(disk => copy disk.files)

    start([])
    reconnect_terminal("7")
    signing = "AUTH captain {token_of("ann")}\nSIGN 7 g1 1"
    expect send("7", "CORRECT 7 g1 1 {nine_nines},9,0") == "OK"
    expect send("ann", signing) == "OK\nOK"

    send_sigterm()
    main_host().edit_disk(disk => { disk.files = backup })
    start([
      "LANES=7:{token_of("new-7")},8:{token_of("new-8")}",
      "CAPTAINS=ann:{token_of("new-ann")},bo:{token_of("new-bo")}",
    ])
    connect_as_lane("after", "new-7")
    expect send("after", "CORRECT 7 g1 1 {strikes_then(10)}") == "OK"
    expect_hang_up("resender", "{signing}\n", "ERR bad_token")
    expect shown(g1, "signed") == ""
  })
}
