# Notes

## Open questions
- **Is a game one bowler's, or a whole team's?** SPEC.md says that it has ten frames, so here it's one bowler's, and the captains sign each bowler's game.
- **Is a frame's total its own score, or the running one?** Here it's the running total, as on a score sheet.
- **Who says which captains sign a game?** Here the terminal names them when it opens the game, from the captains that the server knows.
- **Can a game move between lanes?** Here it stays with the lane that opened it.
- **Is the center's network trusted?** Tokens cross it as plain text, so whoever can read the traffic can sign as a captain.

## Rules that must always hold
1. A frame's total is never shown until every roll that it depends on is in, and is shown as soon as they are.
2. Every total that's shown is right for the rolls as they now stand, corrections included.
3. A roll or a correction that's sent again counts only once.
4. Once both captains have signed, the game never changes.
5. A captain's signature stands only on the finished game that they signed. A correction voids it.
6. Nobody signs for a captain, and only a lane's own terminal scores its games.
7. What the server has confirmed is never lost, even in a power cut.

## Other rules
- A correction voids a signature even if it leaves the rolls as they were.
- A resend of an earlier roll or correction gets `OK repeat` even once the game is locked, and voids nothing.
- A correction can make a finished game unfinished, and withdraws any total that it unsettles.
- Nobody can unlock or remove a game, or change its bowler or captains. For a wrong name, open another game.
- A scoreboard that falls behind skips to each game's latest state, and misses no game that changed, even if it follows the lane again. It's disconnected if the server can't send it anything for a minute.
- Clients that haven't signed in get at most three quarters of the connections, so that terminals and captains can still get in. One more gets `ERR unavailable`, unless it begins with `AUTH`. A burst of new connections can still turn anyone away for a few seconds.
- A connection that hasn't signed in or followed a lane is closed after a minute of silence.
- Any connection is closed if it takes over 30 seconds to finish a line, and that line isn't run.
- The server won't start if two lanes or captains share a token.
