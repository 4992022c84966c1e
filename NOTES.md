# Notes

## Open questions
None.

## Rules that must always hold
1. I'm called certain exactly when every arrangement that fits what I see and what everyone has
   heard gives me the same color.
2. The true arrangement is never ruled out, so nothing that I'm told is false.
3. We're all judged at the same moment, just before a turn's one bell. If hearing it makes me
   certain, I'm only called at the next.
4. Nothing that I'm sent gives my color away, beyond what I see and what everyone has heard.
   That holds with computer players in the game too, and of a walkthrough that I ask for during it.
5. I score only by naming my true color when I've just been called certain, and only once in a game.
6. Nobody can stall a game by leaving, keeping quiet or not reading, and every game ends.
7. The walkthrough accounts for every arrangement that was ruled out, at the step that ruled it out.
8. A computer player never peeks. Its moves depend only on the marks that it sees, its own hand and
   what everyone has heard.
9. No game ever waits for a computer player, whoever acts, leaves or runs out of time.
10. While the room remembers my name, my total is exactly the points scored there under it, each
    counted once, however often I leave and return.
11. A prompt offers `pass` exactly when it would be accepted.

## Other rules

### Cards and turns
- A hand never holds a card whose true side is already public, even after a pass. Such a card is
  replaced, and a hand is short if too few cards are left. Once a single arrangement remains, any
  card may be dealt.
- A game's first turn goes to the person or computer player who has waited longest since they joined
  or last had it.
- A called player's mark is shown once their try is over, whether or not they were right. They take
  no more turns, and the next turn waits until everyone who was called has had their try.
- A person's time starts at their own prompt, and runs on if a move is refused. When it runs out, the
  speaker's first card is played, or those who were called score nothing.
- A late `play` or `pass` counts if it's that player's turn again, and `play` goes by their new hand.

### Rooms
- Leaving or losing the connection gives up the seat. The mark stays in the game, and the bell still
  judges its wearer as if they were listening.
- Once no person has a move left, the computer players finish the game straight away. But if the
  room's last person leaves, they end with the room, and the game isn't played out.
- Absent names are forgotten in the order that they last left. A name that comes back to a full room
  is no longer absent by the time that a computer player makes way for it.
- A dismissal frees the name and the place at once, even if the connection has stopped reading. The
  person is still sent what was waiting for them, and then the goodbye. The others hear "Cy leaves."
- Each "In room" list gives a computer player's level, as "Kai (sharp)". Elsewhere it's just "Kai",
  and no "Waiting for" line names it.

### The walkthrough
- A pass and its bell are one step, whose heading begins "Bo passed."
- An abandoned game counts as finished. Until a room has finished a game, `walkthrough` is refused.
  A refusal has no "From game" line.

### Refusals and limits
- Only the one who typed a command hears that it's refused.
- A name or a room is 1 to 16 ASCII letters or digits, in every command. Case doesn't matter in
  anything that's typed.
- `join` and `bot` are refused for a full room, and for a name that's taken there, even by the
  computer player that would have made way.
- `dismiss NAME` is refused for a name that isn't in the room, then for your own, and then during a
  game, even for someone who is only waiting for the next.
- Before joining, between games, while watching or out of turn, `pass` is refused in the words of
  `play`. At the limit on passes, it gets "Another pass would tell nobody anything. Type
  `play NUMBER`."
- A line over 256 bytes is ignored. A client is disconnected if it's quiet for 10 minutes before
  joining, if it reads nothing of what's waiting for a minute, or if 64 KB piles up for it.
