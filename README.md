# Lane frame score server
This server keeps the scores on league night at a bowling center. It publishes each frame's total once its bonuses are settled, and locks a game when both teams' captains have signed it. It also scores league matches, which the captains sign once for all of their games.

Three kinds of client connect to it over TCP, and send it one line of text for each request:
- The **terminal** at each lane opens games and matches, sends the rolls and corrects mistakes.
- Each team's **captain** looks at a finished game or match, and signs it.
- A **scoreboard** follows one or more lanes, and is sent their scores as they change.

Terminals and captains sign in with a secret token. Anyone who can connect may read the scores.

## A first game
Run these commands from the project's folder, all in one shell, which has to be bash 4.1 or later. The comments show what they print.

First build the server, make a random token for each lane and captain, and start it with an empty folder for its data. It logs a few lines of its own as it starts.

```bash
stet build
token() { od -An -N16 -tx1 /dev/urandom | tr -d ' '; }
token_7=$(token) token_8=$(token) token_ann=$(token) token_bo=$(token)
export LANES="7:$token_7,8:$token_8" CAPTAINS="ann:$token_ann,bo:$token_bo"
DATA=$(mktemp -d) tmp/main --listen 127.0.0.1:9000 &
sleep 2  # listening on 127.0.0.1:9000
```

Any TCP client will do, such as `nc 127.0.0.1 9000`, but bash can open connections by itself. Here `hear` prints a connection's next line, and `say` sends a request and prints the reply.

```bash
server=/dev/tcp/127.0.0.1/9000
hear() { read -r line <&"$1" && echo "$line"; }
say() { echo "$2" >&"$1" && hear "$1"; }
```

Lane 7's terminal signs in, and opens a game called g1 for the bowler dee, with ann and bo as its captains. It sends a strike as roll 1, and seven pins as roll 2.

```bash
exec {lane}<>$server
say $lane "AUTH lane $token_7"    # OK
say $lane "OPEN 7 g1 dee ann bo"  # OK
say $lane "ROLL 7 g1 1 10"        # OK
say $lane "ROLL 7 g1 2 7"         # OK
```

A scoreboard follows the lane. The strike has no total until its second bonus roll is in, and a roll that's sent twice counts once.

```bash
exec {board}<>$server
say $board "FOLLOW 7"      # OK
hear $board
# GAME 7 g1 bowler=dee captains=ann,bo revision=2 status=playing signed= rolls=10,7 totals=
say $lane "ROLL 7 g1 3 2"  # OK
say $lane "ROLL 7 g1 3 2"  # OK repeat
hear $board
# GAME 7 g1 bowler=dee captains=ann,bo revision=3 status=playing signed= rolls=10,7,2 totals=19,28
```

A correction replaces all of the game's rolls, and this one finishes the game too. Each captain then signs the revision that they have looked at, and the second signature locks it.

```bash
say $lane "CORRECT 7 g1 4 10,7,3,9,0,10,0,8,8,2,0,6,10,10,10,8,1"  # OK
exec {ann}<>$server {bo}<>$server
say $ann "AUTH captain $token_ann"  # OK
say $bo "AUTH captain $token_bo"    # OK
say $ann "SHOW 7 g1"
# OK GAME 7 g1 bowler=dee captains=ann,bo revision=4 status=finished signed= rolls=10,7,3,9,0,10,0,8,8,2,0,6,10,10,10,8,1 totals=20,39,48,66,74,84,90,120,148,167
say $ann "SIGN 7 g1 4"           # OK
say $bo "SIGN 7 g1 4"            # OK
say $lane "CORRECT 7 g1 5 none"  # ERR locked
```

## A first match
Carry on in the same shell. This match has one round, and two bowlers in a team. Ann's team has dee's game of 167 and an absent bowler. Bo's has a game of 90 that eli bowls on lane 8, with a handicap of 20, and another absent bowler.

```bash
exec {lane_8}<>$server
say $lane_8 "AUTH lane $token_8"    # OK
say $lane_8 "OPEN 8 g2 eli ann bo"  # OK
say $lane_8 "CORRECT 8 g2 1 9,0,9,0,9,0,9,0,9,0,9,0,9,0,9,0,9,0,9,0"  # OK
say $lane "OPENMATCH 7 m1 ann bo 1 2"        # OK
say $lane "PLACE 7 m1 1 1 ann 1 7/g1+0"      # OK
say $lane "PLACE 7 m1 2 1 ann 2 absent+150"  # OK
say $lane "PLACE 7 m1 3 1 bo 1 8/g2+20"      # OK
say $lane "PLACE 7 m1 4 1 bo 2 absent+189"   # OK
say $ann "SHOWMATCH 7 m1"
# OK MATCH 7 m1 captains=ann,bo placed=4 revision=4 status=finished signed= scores=317-299 points=4-0 places=7/g1+0,absent+150:8/g2+20,absent+189
say $ann "SIGNMATCH 7 m1 4"        # OK
say $bo "SIGNMATCH 7 m1 4"         # OK
say $lane_8 "CORRECT 8 g2 2 none"  # ERR locked
kill $!
```

Signing the match signed eli's game too, so that's locked as well. The last command stops the server.

### How a match is scored and signed
A team's score in a round is the sum of its entries' pins and its games' latest settled totals. A round is finished when none of its places is empty and none of its games needs a roll. It then gives 2 points to the higher score, or 1 each for a tie. Once every round is finished, so is the match, and the teams' sums over all rounds give 2 more points in the same way. Corrections and placings can withdraw points.

A match's `revision` rises with each placing, and with each roll, correction or renaming in a game that it holds. Each rise voids any signature on the match, but a game keeps its own until that game is corrected or renamed. Signing games singly never signs the match, which locks when both captains' signatures stand on it.

## Settings
| Setting | What it is |
|-|-|
| `--listen HOST:PORT` | This flag gives the address that clients connect to. |
| `LANES`, `CAPTAINS` | These variables list `name:token` pairs, separated by commas. |
| `DATA` | This variable names the folder where games and matches are saved, which is otherwise ./data. |

A token has to be 16 to 1,000 bytes of UTF-8, with no spaces or ASCII control characters, or the server exits with code 2. It does the same if two lanes or captains share a token, or if either setting lists a name twice, so take an old token out when you add a new one. Case matters in a name, and a lane and a captain may share one.

Tokens are read at startup, so keep them for the next one. They aren't encrypted on the wire, so run the server on a network that you trust.

## Messages
A request is a line of up to 1,024 bytes that ends in LF or CR LF. Each gets one reply, in order, which begins with `OK` or `ERR`. A name or an id is 1 to 64 ASCII letters, digits, `-`, `_` or `.`, and case matters.

| Request | From | What it does |
|-|-|-|
| `AUTH lane token`, `AUTH captain token` | anyone | Signs the connection in as the token's owner. Any `ERR` closes the connection, and its later lines aren't run. To sign out, close it. |
| `OPEN lane id bowler captain captain` | the lane's terminal | Begins one bowler's game. A lane can have many going at once. An id is taken for good, so put the date in it. |
| `ROLL lane id number pins` | the lane's terminal | Adds a roll of 0 to 10 pins. |
| `CORRECT lane id number rolls` | the lane's terminal | Replaces all of the game's rolls with a list such as `10,7,3`, or with `none`, and voids any signature. |
| `RENAME lane id number bowler` | the lane's terminal | Gives the game that bowler, at any time until it's locked, and voids any signature. It keeps its rolls, its totals and any place in a match. An `OPEN` that's sent again still needs the first name. |
| `SIGN lane id revision` | one of the game's captains | Signs the finished game, as it stands at that revision. |
| `SHOW lane id` | anyone | Replies with `OK` and the game's `GAME` line. |
| `FOLLOW lane` | anyone | Sends a `GAME` line for the 50 games that changed last, before the next request is read, and then whenever a game changes. Repeat it for more lanes. |
| `OPENMATCH lane id captain captain rounds size` | the lane's terminal | Begins a match of 1 to 6 rounds, with 1 to 6 bowlers in a team, and every place empty. Match ids are separate from game ids. |
| `PLACE lane id number round captain position entry` | the lane's terminal | Sets one place in that captain's team, and voids any signature on the match. Rounds and positions count from 1. The entry is a game on any lane with its handicap, such as `8/g2+20`, an absent bowler's pins, such as `absent+150`, or `none`. Pins are 0 to 300. |
| `SIGNMATCH lane id revision` | one of the match's captains | Signs the finished match and every game in it, as they stand at that revision. |
| `SHOWMATCH lane id` | anyone | Replies with `OK` and the match's `MATCH` line. |
| `FOLLOWMATCH lane` | anyone | Does what `FOLLOW` does, with `MATCH` lines for the matches that the lane opened. A connection can follow both. |

A terminal numbers each game's rolls, corrections and renamings together, from 1, and the latest number is the game's `revision`. `totals` has the running total of each frame that's settled, and `status` is `playing`, `finished` or `locked`. A `GAME` line replaces all that was said of that game before.

A terminal numbers each match's placings from 1 too, and the latest number is `placed`. `scores` and `places` have the rounds in order, and the first captain's team comes first in those and in `points`. A `MATCH` line can be about 10 KB long.

### Reconnecting
`OK` means that a change is on disk. **If no reply comes, reconnect, sign in and send the same line again.** The reply is `OK repeat` if it had already counted, though a signature that has since been voided gets `ERR stale`. A terminal that has lost count can get the latest number from `SHOW` or `SHOWMATCH`. But never resend a line from before a backup was restored.

A scoreboard that reconnects is sent only a lane's 50 games or matches that changed last, and isn't told if it missed others. Signing one match can change 72 games, so it could go on showing an old score. **After following again, ask by `SHOW` or `SHOWMATCH` for everything that's still on display.**

Each lane and each captain keeps at most 8 signed-in connections, and a connection counts from its latest `AUTH` until it closes. A ninth gets `OK`. The one that signed in earliest then finishes any request under way, is sent `ERR unavailable` and is closed. If it still has lines that can't be delivered 5 seconds later, it's closed without them. Silence alone never closes a connection that has signed in.

### Errors
A request that's wrong in several ways gets the first of these that applies, down to `already_placed`.

| `ERR` | Why |
|-|-|
| `bad_arguments` | An argument is missing, extra, malformed or out of range. The connection is closed only if the line's first word is `AUTH`. |
| `forbidden` | The connection isn't signed in as the lane's terminal, or as one of the game's or the match's captains. |
| `id_in_use` | The id belongs to a game that was opened with another bowler or other captains, or to a match with other captains, rounds or size. |
| `no_such_lane`, `no_such_captain`, `no_such_match`, `no_such_game` | The server doesn't know that name or id. |
| `same_captain` | A game or a match needs two different captains. |
| `conflict` | The number was used for a different roll, correction, renaming or placing. |
| `locked` | Both captains have signed. |
| `out_of_order` | An earlier number hasn't arrived. |
| `game_over` | The game has all of its rolls. |
| `too_many_corrections` | The game has reached revision 1,000, or the match has 1,000 placings or more. A place that holds a game can still be set to `none`. |
| `impossible` | The rolls couldn't have been bowled. |
| `stale` | That isn't the game's or the match's latest revision. Look again before you sign. |
| `unfinished` | The game still needs a roll, or the match has an unfinished round, so it can't be signed. |
| `no_such_place` | The match has no such round, captain or position. |
| `wrong_captains` | The game's captains aren't the match's two, in either order. |
| `already_placed` | The game holds another place, in any match. |
| `unknown_command`, `too_long`, `bad_token` | The line isn't a request, or the token is wrong. The connection is closed. |
| `unavailable` | The server is overloaded or can't use its disk, or a ninth sign-in has displaced this one. The connection is closed. Treat it as no reply. |

## Backups
To take a backup, stop the server and copy its folder. Take one before you upgrade, since a build from before matches or renamings may refuse the folder afterwards.

Restoring a backup loses every change since, and revisions and numbers are then used again for other changes. The server can't tell those apart, so **a `SIGN` or a `SIGNMATCH` from before the restore could sign a score that the captain never saw.** To restore:

1. Stop the server, and put the backup in place of its folder.
2. Give every lane and captain a new token, and only then start the server.
3. Resend nothing from before the restore, even a line that got no reply.
4. Have scoreboards start afresh, forgetting all that they showed.
5. Have captains look again, by `SHOW` or `SHOWMATCH`, before signing.

## What's proved
`stet prove` shows that these hold for every input.

**Scores**
- A frame has a total exactly when every roll that it depends on is in. That total is right, and no later roll changes it.
- Rolls are accepted only if they could have been bowled, and a game can always be bowled to its end.
- A match's scores and points are as described above, for its games as they now stand.

**Requests for a change**
- Only a lane's terminal can open, score, correct or rename its games, or open its matches and fill their places. Only the two captains of a game or a match can sign it, each under their own name.
- From the right sender, a request is accepted exactly when it's a repeat or the rules above allow it. It then does what it says, and changes no unrelated game or match.
- A repeat or a refusal changes nothing, and the reply is `OK` only once the store has taken the change.
- A game's bowler is the one in its latest renaming, if it has had one, and a renaming never changes its rolls.
- A game holds at most one place, in a match with the same captains. That match's lane can always take it out until the match is locked.
- No game or match is ever removed, loses a numbered request or changes what it was opened with.

**Signatures**
- A captain can sign only the latest revision of a finished game or match. Signing a match signs all of its games, and no others.
- A correction or a renaming voids the signatures on its game and on the match that holds it. A placing voids those on its match. Nothing else takes a signature away.
- A game or a match is `locked` exactly when both captains have signed it. It then never changes, and nor do a locked match's games.

**Signing in**
- A connection makes a change only if the token on its latest `AUTH` line was accepted, and only as that token's owner. The code that serves it can't read the environment, which holds the tokens.
- The list of who's signed in never has more than 8 connections for one lane or captain. A sign-in leaves its owner the latest 8, and takes none from anyone else.

### Where the proofs stop
- They assume that Stet's store and its check of a token work as documented. Those about matches also assume that the data began with no matches, and that only this server has changed it.
- They start once a request has been read and parsed, and end before its reply is sent. For an `AUTH`, they also show that the token that's checked is the one on the line.
- They say when a request is refused, but not with which `ERR`.
- They take the limit on corrections and renamings from the code, whatever it is.
- Only the scoring of a game is proved never to panic. Elsewhere, a request that the rules accept could still be cut short by a bug.

## What's only tested
`stet test --scripts` runs the server on a simulated network and disk, compares it with a plain model, and plays a league night on the real build. Only those tests check that:
- Requests are read correctly, including the `lane` or `captain` of an `AUTH`, and each refusal gets the right `ERR`.
- A `GAME` or `MATCH` line shows the right game or match, with the values that are proved above.
- Corrections and renamings stop at revision 1,000.
- Scoreboards are sent the changes, even when they fall behind.
- What's confirmed or shown survives crashes, power cuts and disk faults, and a match and its games are then signed together or not at all.
- Requests that race each other end well.
- A second check, which is made as each change is saved, would stop a bug from altering what's locked, losing a numbered request or keeping a voided signature.
- The server starts only with usable settings, a right token is accepted, and a refused `AUTH` closes the connection.
- A connection is on the list of who's signed in from its latest `AUTH` until it ends. One that's displaced finishes its request, runs no later line and is closed.
- Silent connections are closed, and room is kept for terminals and captains.
- No token reaches the log or the disk, and an outsider is sent the same lines whatever the tokens are. How long a reply takes isn't checked.
