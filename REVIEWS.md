# Reviews
The owner has settled questions 1 to 9 below. README.md and NOTES.md have the rules as they now stand.

## 2027-01-06, of e272acb
**No bug found.** This was tried on the built server:
- 90,000 random requests for games, renamings and matches, with kills in between. Every reply, `SHOW` and scoreboard agreed with a separately written model.
- Odd bytes and spacing, huge numbers, the longest names and lines, and 24 ways of writing `CAPTAINS`.
- The timeouts of 30 seconds and a minute, and 450 strangers for 150 connections. A terminal still got in.
- Kills and shutdowns while 16 connections wrote, a second server through a link, a disk that takes no writes, and a data folder that's replaced while in use. Nothing confirmed was lost.
- Each data file cut short or removed. The server lost nothing or refused to start, but for a journal cut in half. It then started without the lost changes, and logged that it had found a torn end.
- A match of 1,000 placings and 72 games of 1,021 entries, with 60 scoreboards. Both captains signed it at once, in 0.4 s.
- A night of 720 games on 48 lanes, with 40 scoreboards following every lane. It took 8 s, and no reply took over 0.1 s. A flood of 72,000 corrections and renamings took 36 s with no scoreboards. With 60 it was stopped unfinished after five minutes, which may have been the test client's doing.

Real power cuts, and data from an earlier build, weren't tried.

### For the owner to decide
Each of these was seen. None breaks a written rule, but each could hurt a user.

1. **Should a signed game's name be mendable?** This is the open question in NOTES.md. After ann's `SIGNMATCH`, a `RENAME` takes her signature off that game and off the match. Once a game has both signatures, `RENAME` gets `ERR locked`, so the wrong name stays for good. That can happen before the match locks: if ann signs the match, a placing voids that, and bo then signs it, the games that it held throughout are locked.
2. **Should a lane be able to get its game back from another lane's match?** If lane 8 sends `PLACE 8 x 1 1 ann 1 7/h+0` by mistake, lane 7 gets `ERR already_placed` for its own game. The reply doesn't say which match has it, and only lane 8 can free it. If that match reaches 1,000 placings, nobody can, since setting the place to `none` gets `ERR too_many_corrections`.
3. **Should a game that's taken out of a match keep the signatures that it got there?** If the wrong game is placed, ann signs the match, and the place is then set to `none`, the game still has `signed=ann`.
4. **Should the server refuse a name that's listed twice?** With `CAPTAINS=ann:OLD,bo:…,ann:NEW` it starts with no warning of that, and both tokens sign in as ann. So if a new token is added and the old one is left in, a captain who has left can still sign.

## 2027-01-06, of 7756e53
**No bug found.** This looked where the review above didn't, on the built server:
- Data from the builds before matches and before renamings, after a kill and after a shutdown. Every game, match and resend was as before, and old games could be placed and renamed. The old builds then refused the folder, and did it no harm.
- 115,200 games in 3,840 locked matches on 48 lanes. It stayed under 60 MB and barely slowed. After a kill it started in 0.04 s, with every game.
- One bit changed in a data file, in over 200 tries, and the larger store's table files cut short or removed. It gave the right answer or `ERR unavailable`, or refused to start. It never gave a wrong answer.
- A disk that stops taking writes and then takes them again, and 40 copies of the folder made during writes. Nothing confirmed was lost.
- The flood that was left unfinished above, with scoreboards that only read. It was the server that was slow. It took 4,400 changes a second with no scoreboards, 570 with 10 and 150 with 60, each following all 48 lanes' games and matches. That's still far more than 48 lanes can bowl. No reply took over 0.6 s, and the scoreboard that was checked ended up right.
- 20,000 scoreboards that hung up in different ways, which left no seat taken. A scoreboard's unfinished line is still cut off at 30 seconds while it's being sent games.
- 12 connections renaming at once, each checked by a `SHOW` on another connection. It always had the confirmed name.

Real power cuts, and a real network that drops, still weren't tried.

### For the owner to decide
Each of these was seen. They go on from the four above, which are still open.

5. **Should terminals get in ahead of scoreboards that are catching up?** The server was restarted on those 115,200 games, and 40 scoreboards each sent `FOLLOW` and `FOLLOWMATCH` for all 48 lanes. Terminals that connected just then waited up to 15 s to sign in and open a game, and up to 41 s with 100 scoreboards. With 48 scoreboards on two lanes each, it was under a second. A deliberate flood from 1,500 strangers caused a wait of a minute. No terminal was refused. This is how the server library holds off new callers, but NOTES.md leads one to expect "a few seconds".
6. **Should one lane be able to take every connection?** With a limit of 1,024 open files, lane 7 signed in 448 times and closed none, as a faulty terminal might. 100 seconds later, lane 8's and ann's `AUTH` each got `ERR unavailable`. A connection that has signed in is never closed for silence.
7. **Should a resent signature count after a backup is restored?** Take a backup after `OPEN 7 g dee ann bo`. `CORRECT 7 g 1` makes it 90, and ann sends `SIGN 7 g 1`. Restore the backup, and have `CORRECT 7 g 1` make it 300. Her line, sent again, gets `OK`, so she has signed a score that she never saw. README.md advises backups and resends, and doesn't warn of this.
8. **Should a scoreboard that reconnects be told that it has missed games?** While it was away, one of a lane's 72 games was corrected from 90 to 300, and ann signed the match that holds them all. Its `FOLLOW` then got 50 games, as documented, but not the corrected one. It would go on showing 90 unless it asked for each game with `SHOW`.
9. **What should happen to a lane or a captain that's dropped from the settings?** After a restart without lane 8 and bo, `FOLLOW 8` gets `ERR no_such_lane`, but `SHOW 8 g` still works. In an ann and bo match from before, `PLACE 7 m 1 1 ann 1 8/g+0` and `PLACE 7 m 2 1 bo 1 absent+1` each get `OK`. That fits README.md's rule for placings, and keeps old games usable. But NOTES.md says that a lane or a captain that the server doesn't know gets `no_such_game` or `no_such_place`, so one of the two needs rewording.
