# Notes

## Rules that must always hold
1. A frame's total is never shown until every roll that it depends on is in, and is shown as soon as they are.
2. Every total that's shown is right for the rolls as they now stand, corrections included.
3. A roll, a correction, a renaming or a placing that's sent again counts only once.
4. Once both captains have signed, the game never changes.
5. A captain's signature stands only on the finished game that they signed. A correction or a renaming voids it.
6. Nobody signs for a captain, and only a lane's own terminal scores and renames its games and fills its matches' places.
7. What the server has confirmed is never lost, even in a power cut.
8. After an `AUTH` line, a connection never acts as anyone but the owner of the token on that line.
9. If the server starts, each lane and captain has exactly one token, which has at least 16 bytes and can sign its owner in.
10. No token is ever printed, logged, saved or sent back.
11. A match's scores and points are right for its places and games as they now stand, and an unfinished round gives no points.
12. A signature on a match stands only on what that captain signed. A placing voids it, and so does a roll, a correction or a renaming in a game that the match holds.
13. Once both captains have signed a match, nothing in it changes, and nor do its games.
14. Signing a match signs all of its games or none, even in a power cut.
15. A game holds at most one place, in one match, and that match has the game's two captains.
16. A renaming never changes a game's rolls or totals.
17. A game shows the name from its latest renaming. An earlier request that's sent again never brings an old name back.
18. Nobody stays signed in on more than 8 connections, and nobody's sign-in closes another owner's.
19. A game can always be taken out of an unlocked match.

## Other rules
- Restoring a backup loses what was confirmed since. Rules 3, 5 and 12 then hold only if README.md's steps are followed.
- A game is one bowler's, and its totals are running totals.
- The terminal names a game's two captains, which can be any two that the server knows. The game stays with the lane that opened it.
- The center's network is trusted, and anyone on it may read scores.
- When a captain leaves, the center replaces that name's token with a new one, for whoever takes over.
- Corrections and renamings stop at revision 1,000.
- A correction voids a signature even if it leaves the rolls as they were, and a renaming even if it leaves the name as it was.
- A resend of an earlier roll, correction or renaming gets `OK repeat` even once the game is locked, and voids nothing.
- A correction can make a finished game unfinished, and withdraws any total that it unsettles.
- Nobody can unlock or remove a game, or change its captains. For a wrong captain, open another game.
- A renaming voids signatures, and a locked game keeps its name, even a wrong one.
- A renamed game keeps its place in a match. That match keeps its scores and points, but its revision rises, so its scoreboards are sent it.
- An `OPEN` is compared with the game as it was opened, whatever its bowler is called now.
- Placings stop at number 1,000, whatever the match's revision, except that a place which holds a game can still be set to `none`.
- A placing raises the match's revision and voids its signatures even if it leaves the place as it was.
- A resend of an earlier placing gets `OK repeat` even once that place has been set again or the match is locked, and changes nothing.
- In a `PLACE`, a round or a position of 0 gets `bad_arguments`. One that's too high gets `no_such_place`, and so does a captain who isn't one of the match's. A game that was never opened gets `no_such_game`, whatever its lane.
- A lane or a captain that's dropped from the settings can still be named in a placing, through its saved games and matches.
- A game that's taken out of a match keeps the signatures that it got there. Only the match's lane can take it out.
- Nobody can unlock or remove a match, or change its captains, rounds or size. To use its games in another match, first set their places to `none`.
- A placing sends scoreboards no `GAME` line, and signing a game singly sends no `MATCH` line. Signing a match sends just the games that gained a signature.
- A scoreboard that falls behind skips to each game's or match's latest state, and misses none that changed, even if it follows the lane again. Its requests wait while it catches up. It's disconnected if the server can't send it anything for a minute.
- Clients that haven't signed in get at most three quarters of the connections, so that terminals and captains can still get in. One more gets `ERR unavailable`, unless it begins with `AUTH`. A burst of new connections can still turn anyone away, and a crowd can delay a sign-in, with no set limit. That took 14 seconds while 40 scoreboards caught up on 48 lanes.
- A connection that a ninth sign-in displaces runs no later line, even one that has arrived in whole or in part. A `FOLLOW` or a `FOLLOWMATCH` is under way until its 50 lines have been sent.
- A connection that hasn't signed in or followed a lane is closed after a minute of silence.
- Any connection is closed if it takes over 30 seconds to finish a line, and that line isn't run.
- The server won't start if two lanes or captains share a token.
