# Reviews

## 2027-01-06, of e272acb
**No bug found.** This was tried on the built server:
- 90,000 random requests for games, renamings and matches, with kills in between. Every reply, `SHOW` and scoreboard agreed with a separately written model.
- Odd bytes and spacing, huge numbers, the longest names and lines, and 24 ways of writing `CAPTAINS`.
- The timeouts of 30 seconds and a minute, and 450 strangers for 150 connections. A terminal still got in.
- Kills and shutdowns while 16 connections wrote, a second server through a link, a disk that takes no writes, and a data folder that's replaced while in use. Nothing confirmed was lost.
- Each data file cut short or removed. The server lost nothing or refused to start, but for a journal cut in half. It then started without the lost changes, and logged that it had found a torn end.
- A match of 1,000 placings and 72 games of 1,021 entries, with 60 scoreboards. Both captains signed it at once, in 0.4 s.
- A night of 720 games on 48 lanes, with 40 scoreboards following every lane. It took 8 s, and no reply took over 0.1 s. A flood of 72,000 corrections and renamings took 36 s with no scoreboards. With 60 it was stopped unfinished after five minutes, which may have been the test client's doing.

Real power cuts, and data from an earlier build, weren't tried.

### For the owner to decide
Each of these was seen. None breaks a written rule, but each could hurt a user.

1. **Should a signed game's name be mendable?** This is the open question in NOTES.md. After ann's `SIGNMATCH`, a `RENAME` takes her signature off that game and off the match. Once a game has both signatures, `RENAME` gets `ERR locked`, so the wrong name stays for good. That can happen before the match locks: if ann signs the match, a placing voids that, and bo then signs it, the games that it held throughout are locked.
2. **Should a lane be able to get its game back from another lane's match?** If lane 8 sends `PLACE 8 x 1 1 ann 1 7/h+0` by mistake, lane 7 gets `ERR already_placed` for its own game. The reply doesn't say which match has it, and only lane 8 can free it. If that match reaches 1,000 placings, nobody can, since setting the place to `none` gets `ERR too_many_corrections`.
3. **Should a game that's taken out of a match keep the signatures that it got there?** If the wrong game is placed, ann signs the match, and the place is then set to `none`, the game still has `signed=ann`.
4. **Should the server refuse a name that's listed twice?** With `CAPTAINS=ann:OLD,bo:…,ann:NEW` it starts with no warning of that, and both tokens sign in as ann. So if a new token is added and the old one is left in, a captain who has left can still sign.
