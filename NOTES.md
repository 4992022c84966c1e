# Notes

## Open questions
- **How can a player choose a true statement without knowing their own color?** A hand of
  statements that the server knows to be true would tell its holder about their own mark in private,
  and then "their view and the public history" wouldn't be all that they know. So a card has two
  sides, a statement and its opposite, and the side that's true is read out. Where the marks that
  the holder sees settle which side that is, the hand shows just that side.
- **Is there one announcement for each statement, or are they repeated until nobody learns more?**
  One, as the spec words it. Someone who becomes certain by hearing an announcement is named in the
  next one, after the next statement.
- **Is the server only for people who trust each other?** It takes that for granted. One person can
  take two seats and read their own mark. Someone who has joined is never dropped for keeping quiet,
  so they're dealt into every game, and idle connections can keep a room or the whole server full.
- **Should a `play` that comes just too late be refused?** It's refused if the turn has passed on.
  But the last player in the dark gets the next turn at once, so it plays the card that has that
  number in their new hand. To tell the two apart, `play` would have to give the round.

## Rules that must always hold
1. I'm called certain exactly when every arrangement that fits what I see and what everyone has
   heard gives me the same color.
2. The true arrangement is never ruled out, so nothing that I'm told is false.
3. We're all judged at the same moment. Nobody is certain because of the announcement that names them.
4. Nothing that I'm sent gives my color away, beyond what I see and what everyone has heard.
5. I score only by naming my true color when I've just been called certain, and only once in a game.
6. Nobody can stall a game by leaving, keeping quiet or not reading, and every game ends.
7. The walkthrough accounts for every arrangement that was ruled out, at the step that ruled it out.

## Other rules
- A name or a room is 1 to 16 ASCII letters or digits. Case doesn't matter in anything that's typed.
- A hand never holds a card whose true side is already public. Such a card is replaced, and a hand
  is short if too few cards are left. Once a single arrangement remains, any card may be dealt.
- A called player's mark is shown once their try is over, whether or not they were right. They take
  no more turns, and the next turn waits until everyone who was called has had their try.
- A game's first turn goes to whoever has waited longest since they joined or last had it.
- When time runs out, the speaker's first card is played, or those who were called score nothing.
- Leaving or losing the connection gives up the seat and the running total. The mark stays in the
  game, and the bell still judges its wearer as if they were listening.
- Someone who joins during a game hears what's public, sees no marks, and plays in the next game.
  That goes for a player who comes back too.
- A room and its totals last until the last member leaves.
- A line over 256 bytes is ignored. A client is disconnected if it's quiet for 10 minutes before
  joining, if it reads nothing of what's waiting for a minute, or if 64 KB piles up for it.
