# Reviews

## 2027-01-08, of commit 8516601

**No bug found.**

### What was tried, all against the built server
- 14,700 random games of three to six players, with passes, wrong guesses, both kinds of computer
  player, watchers, people leaving and coming back, and names such as Red, And and 007. A separate
  model agreed with each bell, turn, hand, refused pass, score and total, and with each walkthrough
  step's heading, counts, reasons, thoughts and full list.
- Lines on each side of 256 bytes and up to 5 MB, CRLF, bad UTF-8, extreme numbers, an HTTP request,
  commands that resemble one, and odd values of `--move-time`.
- Nine clients racing to join, start and move, 200 times, and floods of `bot`, `dismiss` and
  `walkthrough`. Players who kept reading stayed connected, and another room wasn't held up.
- In real time: the five minutes for a move, the ten before joining, and the minute of not reading.
- 20,000 games on one connection (6 MB), 1,000 rooms at once with five sharp players each (103 MB),
  and 1,070 games dragged out by passes and weak cards (at most 78 rounds and a 29 KB walkthrough).
- Shutting down in mid-game. Everyone who is reading hears the goodbye, though 3.4 seconds late if
  some other client has stopped reading.
- Whether a sharp player's choice of card rules out a color that the history leaves open to you. It
  never did, in 1,500 three-player games. How much it shifts the odds wasn't measured.

### Known gaps that could hurt a player, for the owner to decide
Each is as NOTES.md describes it, and each was seen.
1. **A dropped connection is final.** Bo loses his connection in a game and types `join bo` at once.
   He can only watch, though the bell still says he's in the dark. By the notes, his total goes too.
   While the server still holds the old connection, the name is refused as taken.
2. **The prompt offers a pass that's then refused.** Ann, Bo and Cy each open with `pass`. Ann is told
   "Type `play NUMBER`, or `pass`.", and her `pass` gets "Another pass would tell nobody anything."
   The ticket sets no limit. This is the open question in NOTES.md.
3. **A late move can spend the next turn.** With two computer players, Ann's time runs out and the
   turn comes straight back to her. The `pass` that she meant for round 1 is taken as round 3. The
   owner has accepted this for `play`, but the ticket doesn't say so for `pass`.
4. **One person can read their own mark.** After `join ann` and `join ann2`, the second is told "You
   see: Ann is blue". The owner has accepted this.
