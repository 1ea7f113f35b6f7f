# Notes

## Rules that must always hold
1. A frame's total is never shown until every roll that it depends on is in, and is shown as soon as they are.
2. Every total that's shown is right for the rolls as they now stand, corrections included.
3. A roll, a correction, a renaming or a placing that's sent again counts only once.
4. Once both captains have signed, the game never changes.
5. A captain's signature stands only on the finished game that they signed. A correction or a renaming voids it.
6. Nobody signs for a captain, and only a lane's own terminal scores and renames its games and fills its matches' places.
7. What the server has confirmed is never lost, even in a power cut.
8. After an `AUTH` line, a connection never acts as anyone but the owner of the token on that line.
9. If the server starts, each lane and captain has exactly one token, which has at least 16 bytes and can sign its owner in.
10. No token is ever printed, logged, saved or sent back.
11. A match's scores and points are right for its places and games as they now stand, and an unfinished round gives no points.
12. A signature on a match stands only on what that captain signed. A placing voids it, and so does a roll, a correction or a renaming in a game that the match holds.
13. Once both captains have signed a match, nothing in it changes, and nor do its games.
14. Signing a match signs all of its games or none, even in a power cut.
15. A game holds at most one place, in one match, and that match has the game's two captains.
16. A renaming never changes a game's rolls or totals.
17. A game shows the name from its latest renaming. An earlier request that's sent again never brings an old name back.
18. Nobody stays signed in on more than 8 connections, and nobody's sign-in closes another owner's.
19. A game can always be taken out of an unlocked match.

Restoring a backup is the one exception to rule 7. Rules 3, 5 and 12 then hold only if README.md's steps are followed.

## Other rules
- Nobody can unlock or remove a game or a match, or change its lane or its captains, or a match's rounds or size. For a mistake in those, open another, and set a wrong match's places to `none` to free its games.
- A correction, a renaming or a placing raises the revision and voids signatures even if it leaves everything as it was.
- A resend of an earlier roll, correction, renaming or placing gets `OK repeat` and changes nothing, even once it has been overtaken or the game or match is locked.
- A correction can make a finished game unfinished, and withdraws any total that it unsettles.
- In a `PLACE`, a round or a position of 0 gets `bad_arguments`, and not `no_such_place`. A captain who isn't one of the match's gets `no_such_place`, and a game that was never opened gets `no_such_game`, even if the server doesn't know that captain or lane.
- A game that's taken out of a match keeps the signatures that it got there.
- When a captain leaves, the center gives that name a new token, and whoever takes over signs under it.
- A lane or a captain that's dropped from the settings can still be named in a placing, through its saved games and matches.
- A placing sends scoreboards no `GAME` line, and signing a game singly sends no `MATCH` line. Signing a match sends just the games that gained a signature.
- A scoreboard that falls behind skips to each game's or match's latest state, and misses none that changed, even if it follows the lane again. Its requests wait while it catches up. It's disconnected if the server can't send it anything for a minute.
- Clients that haven't signed in get at most three quarters of the connections, so that terminals and captains can still get in. One more gets `ERR unavailable`, unless it begins with `AUTH`. A burst of new connections can still turn anyone away, and a crowd can delay a sign-in, with no set limit.
- A connection that a ninth sign-in displaces runs no later line, even one that has arrived in whole or in part. A `FOLLOW` or a `FOLLOWMATCH` is under way until its 50 lines have been sent.
- A connection that hasn't signed in or followed a lane is closed after a minute of silence. Any connection is closed if it takes over 30 seconds to finish a line, and that line isn't run.
