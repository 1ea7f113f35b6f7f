// Putting a bowler's name right.
import tasks
import server/scenarios
import /src/main { with_server }
import ./helpers {
  connect_as_lane, connect_everyone, cut_power, expect_replies, finish_game, finish_match, g1, m1,
  nine_nines, receive, send, shown, signatures,
}

with scenarios

test "a bowler's name is put right, during the game and after it" {
  with_server(() => {
    connect_everyone()
    expect send("8", "OPEN 8 g4 fay ann cy\nROLL 8 g4 1 10\nROLL 8 g4 2 7") == "OK\nOK\nOK"
    _ = send("game_board", "FOLLOW 8")
    expect send("8", "RENAME 8 g4 3 gus") == "OK"
    expect receive("game_board") == [
      "GAME 8 g4 bowler=gus captains=ann,cy revision=3 status=playing signed= rolls=10,7 totals=",
    ]

    expect_replies([
      ("8", "RENAME 8 g4 3 gus", "OK repeat"),
      ("8", "RENAME 8 g4 3 hal", "ERR conflict"),
      ("8", "ROLL 8 g4 3 2", "ERR conflict"),
      ("8", "RENAME 8 g4 2 gus", "ERR conflict"),
      ("8", "RENAME 8 g4 5 hal", "ERR out_of_order"),
    ])
    expect receive("game_board") == []

    playing = "GAME 8 g4 bowler=gus captains=ann,cy revision=4 status=playing signed= "
      + "rolls=10,7,2 totals=19,28"
    expect send("8", "ROLL 8 g4 4 2") == "OK"
    expect receive("game_board") == [playing]

    expect_replies([
      ("7", "RENAME 8 g4 5 hal", "ERR forbidden"),
      ("ann", "RENAME 8 g4 5 hal", "ERR forbidden"),
      ("game_board", "RENAME 8 g4 5 hal", "ERR forbidden"),
      ("8", "RENAME 8 g9 1 hal", "ERR no_such_game"),
      ("8", "RENAME 8 g4 5", "ERR bad_arguments"),
      ("8", "RENAME 8 g4 0 hal", "ERR bad_arguments"),
      ("8", "RENAME 8 g4 5 hal,ida", "ERR bad_arguments"),
      ("8", "SHOW 8 g4", "OK {playing}"),
      ("8", "OPEN 8 g4 fay ann cy", "OK repeat"),
      ("8", "OPEN 8 g4 gus ann cy", "ERR id_in_use"),
      ("8", "SHOW 8 g4", "OK {playing}"),
      ("8", "CORRECT 8 g4 5 {nine_nines},9,0", "OK"),
    ])
    expect shown("GAME 8 g4", "bowler captains revision status") == "gus ann,cy 5 finished"

    finished = "OK GAME 8 g4 bowler=hal captains=ann,cy revision=7 status=finished signed= "
      + "rolls={nine_nines},9,0 totals=9,18,27,36,45,54,63,72,81,90"
    expect send("8", "RENAME 8 g4 6 hal\nRENAME 8 g4 7 hal") == "OK\nOK"
    expect send("8", "SHOW 8 g4") == finished

    cut_power()
    expect send("8", "RENAME 8 g4 3 gus\nOPEN 8 g4 fay ann cy") == "OK repeat\nOK repeat"
    expect send("8", "SHOW 8 g4") == finished
  })
}

test "a renaming voids a signature, even with the same name, and a locked game keeps its name" {
  name = each("eli", "dee")
  with_server(() => {
    finish_game()
    expect_replies([
      ("ann", "SIGN 7 g1 1", "OK"),
      ("7", "RENAME 7 g1 2 {name}", "OK"),
      ("bo", "SIGN 7 g1 1", "ERR stale"),
    ])
    expect shown(g1, "signed") == ""

    expect_replies([
      ("ann", "SIGN 7 g1 2", "OK"),
      ("7", "RENAME 7 g1 2 {name}", "OK repeat"),
      ("bo", "SIGN 7 g1 2", "OK"),
      ("7", "RENAME 7 g1 3 fay", "ERR locked"),
      ("7", "RENAME 7 g1 9 fay", "ERR locked"),
      ("7", "RENAME 7 g1 2 fay", "ERR conflict"),
      ("7", "RENAME 7 g1 2 {name}", "OK repeat"),
    ])
    expect shown(g1, "bowler captains revision status") == "{name} ann,bo 2 locked"
  })
}

test "a renamed game keeps its place and its match the points, but the captains look again" {
  with_server(() => {
    finish_match()
    expect send("ann", "SIGNMATCH 7 m1 2") == "OK"
    _ = send("board", "FOLLOWMATCH 7")
    expect send("8", "RENAME 8 g1 2 fay\nRENAME 8 g1 2 fay") == "OK\nOK repeat"
    expect receive("board") == [
      "MATCH 7 m1 captains=ann,bo placed=2 revision=3 status=finished signed= "
        + "scores=300-299 points=4-0 places=7/g1+0:8/g1+0",
    ]
    expect signatures() == ["", "ann", ""]

    expect_replies([
      ("7", "PLACE 7 m1 3 1 ann 1 8/g1+0", "ERR already_placed"),
      ("bo", "SIGNMATCH 7 m1 2", "ERR stale"),
      ("bo", "SIGNMATCH 7 m1 3", "OK"),
      ("ann", "SIGNMATCH 7 m1 3", "OK"),
      ("8", "RENAME 8 g1 3 gus", "ERR locked"),
    ])
    expect shown("GAME 8 g1", "bowler captains revision status") == "fay bo,ann 2 locked"
    expect shown(m1, "revision status") == "3 locked"
  })
}

test "when two renamings take one number at once, the game has the name that was confirmed" {
  with_server(() => {
    finish_game()
    names = ["eli", "fay"]
    for name in names { connect_as_lane(name, "7") }
    replies = simulate(only: [], () => tasks.map(names, name => send(name, "RENAME 7 g1 2 {name}")))
    ending = replies + [shown(g1, "bowler")]
    expect ending == ["OK", "ERR conflict", "eli"] or ending == ["ERR conflict", "OK", "fay"]
  })
}

test "when a renaming races the second signature, exactly one of them wins" {
  signing = each("SIGN 7 g1 1", "SIGNMATCH 7 m1 2")
  with_server(() => {
    finish_match()
    expect send("ann", signing) == "OK"
    replies = simulate(
      only: [],
      () => tasks.all(() => send("7", "RENAME 7 g1 2 fay"), () => send("bo", signing)),
    )

    ending = (replies.0, replies.1, shown(g1, "signed"), shown(g1, "bowler"))
    expect ending == ("OK", "ERR stale", "", "fay")
      or ending == ("ERR locked", "OK", "ann,bo", "dee")
  })
}
