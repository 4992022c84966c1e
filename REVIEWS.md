# Reviews

## 2027-01-08, of commit 8516601

**No bug found.**

### What was tried, all against the built server
- 14,700 random games of three to six players, with passes, wrong guesses, both kinds of computer
  player, watchers, people leaving and coming back, and names such as Red, And and 007. A separate
  model agreed with each bell, turn, hand, refused pass, score and total, and with each walkthrough
  step's heading, counts, reasons, thoughts and full list.
- Lines on each side of 256 bytes and up to 5 MB, CRLF, bad UTF-8, extreme numbers, an HTTP request,
  commands that resemble one, and odd values of `--move-time`.
- Nine clients racing to join, start and move, 200 times, and floods of `bot`, `dismiss` and
  `walkthrough`. Players who kept reading stayed connected, and another room wasn't held up.
- In real time: the five minutes for a move, the ten before joining, and the minute of not reading.
- 20,000 games on one connection (6 MB), 1,000 rooms at once with five sharp players each (103 MB),
  and 1,070 games dragged out by passes and weak cards (at most 78 rounds and a 29 KB walkthrough).
- Shutting down in mid-game. Everyone who is reading hears the goodbye, though 3.4 seconds late if
  some other client has stopped reading.
- Whether a sharp player's choice of card rules out a color that the history leaves open to you. It
  never did, in 1,500 three-player games. How much it shifts the odds wasn't measured.

### Known gaps that could hurt a player, for the owner to decide
Each is as NOTES.md describes it, and each was seen.
1. **A dropped connection is final.** Bo loses his connection in a game and types `join bo` at once.
   He can only watch, though the bell still says he's in the dark. By the notes, his total goes too.
   While the server still holds the old connection, the name is refused as taken.
2. **The prompt offers a pass that's then refused.** Ann, Bo and Cy each open with `pass`. Ann is told
   "Type `play NUMBER`, or `pass`.", and her `pass` gets "Another pass would tell nobody anything."
   The ticket sets no limit. This is the open question in NOTES.md.
3. **A late move can spend the next turn.** With two computer players, Ann's time runs out and the
   turn comes straight back to her. The `pass` that she meant for round 1 is taken as round 3. The
   owner has accepted this for `play`, but the ticket doesn't say so for `pass`.
4. **One person can read their own mark.** After `join ann` and `join ann2`, the second is told "You
   see: Ann is blue". The owner has accepted this.

## 2027-01-08, a second review, of commit e76338b

**No bug found.**

### What was tried, against the built server, where the first review didn't look
- Moves that race the timer: 1,600 games in 400 rooms at once with `--move-time 1s`, each move sent
  near its deadline and some sent twice. With 5,400 timeouts among them, each room's players heard
  the same history, and a model agreed with each turn, bell, score and total. In 40 turns that were
  timed apart, time never ran out early, and was under a second late.
- Lines that arrive in pieces while the room is talking, and a move left half typed for 11 minutes,
  even on a full server. The player kept their seat, and the move then counted.
- Clients that send a whole game at once and close their sending side, read 1,500 replies late, or
  send the server's words back to it. No reply was lost. A last line with no newline is ignored, and
  one that begins with a byte order mark or telnet's option bytes has to be typed again.
- A full server, IPv6, a port in use, and a restart straight after a kill. Pausing the server past a
  deadline, after which all 20 moves that had been sent in time still counted.
- Every player's connection reset while someone watches, and a computer player that takes the name
  of someone who has left the game.
- The draw, over 54,000 three-player games. The 27 arrangements were even, and independent of the
  game before. With the first turn going around, the seats were called for the same points within 1%.
- The two gaps in secrecy that README.md names. A sharp player's opening card let a player who was
  still in the dark guess their color 59% of the time, against 54% from the history alone, in about
  6,000 three-player games. An easy one's gave nothing, and a guess can't score without a call. In
  1,500 games, the time that `start` and `look` took showed no link to the player's own color.

### More known gaps that could hurt a player, for the owner to decide
Each follows from the rules as they're written, and each was seen. The four above still stand.

5. **One player's `start` takes the walkthrough away from all.** A game ends, and Bo types `start`
   while Ann is reading. Her `walkthrough 2` gets "The walkthrough comes when a game is over." She
   still has the summary that was sent, but that game's full lists can never be had again.
6. **Nobody can remove a player who has walked away.** Cy stays connected and types nothing. He's
   dealt in, and `dismiss cy` is refused. In 60 such games, Ann and Bo waited out one to three
   timeouts in each, which is 5 to 15 minutes at the default. To play without him they have to
   reconnect to another room, which loses their totals.
7. **A passer-by can wipe a computer player's total.** Ann is between games with five computer
   players, and Oz has 2 points. Bo joins and quits, so Oz has made way, and comes back with 0.
   A newcomer may also `dismiss` the leader, or `start` a game and quit. `join NAME` alone puts
   everyone in the same room, so the first of these can happen by accident.
