# Notes

## Open questions
None.

## Rules that must always hold
1. I'm called certain exactly when every arrangement that fits what I see and what everyone has
   heard gives me the same color.
2. The true arrangement is never ruled out, so nothing that I'm told is false.
3. We're all judged at the same moment. Nobody is certain because of the announcement that names them.
4. Nothing that I'm sent gives my color away, beyond what I see and what everyone has heard.
   That holds with computer players in the game too, and of a walkthrough that I ask for during it.
5. I score only by naming my true color when I've just been called certain, and only once in a game.
6. Nobody can stall a game by leaving, keeping quiet or not reading, and every game ends.
7. The walkthrough accounts for every arrangement that was ruled out, at the step that ruled it out.
8. A computer player never peeks. Its moves depend only on the marks that it sees, its own hand and
   what everyone has heard.
9. No game ever waits for a computer player, whoever acts, leaves or runs out of time.
10. While the room remembers my name, my total is exactly the points scored there under it, each
    counted once, however often I leave and return.
11. A prompt offers `pass` exactly when it would be accepted.

## Other rules
- A card has two sides, a statement and its opposite, and the true one is read out. So holding a
  card tells nobody anything about their own mark.
- There's one bell for each turn. Someone who becomes certain by hearing it is named at the next one.
- The bell goes by what was heard. It takes no evidence from why a card was chosen, whether a person
  or a computer player chose it, or from someone's choosing to pass.
- A late `play` or `pass` counts if it's that player's turn again, and `play` goes by their new hand.
- The server is for people who trust each other, and its instructions say so. One person can take
  two seats and read their own mark, and a member who keeps quiet is never dropped.
- A name or a room is 1 to 16 ASCII letters or digits. Case doesn't matter in anything that's typed.
- A hand never holds a card whose true side is already public. Such a card is replaced, and a hand
  is short if too few cards are left. Once a single arrangement remains, any card may be dealt.
- A called player's mark is shown once their try is over, whether or not they were right. They take
  no more turns, and the next turn waits until everyone who was called has had their try.
- A game's first turn goes to whoever has waited longest since they joined or last had it.
- When time runs out, the speaker's first card is played, or those who were called score nothing.
- Leaving or losing the connection gives up the seat. The mark stays in the game, and the bell still
  judges its wearer as if they were listening.
- Absent names are forgotten in the order that they last left. A name that comes back to a full room
  is no longer absent by the time that a computer player makes way for it.
- Someone who joins during a game hears what's public, sees no marks, and plays in the next game.
  That goes for a player who comes back too.
- `dismiss NAME` is refused for a name that isn't in the room, then for your own, and then during a
  game, even for someone who is only waiting for the next. Only the one who typed it hears that. A
  word that can't be a name is refused as it is by `join`.
- A dismissal frees the name and the place at once, even if the connection has stopped reading. The
  person is still sent what was waiting for them, and then the goodbye. The others hear "Cy leaves."
- During a game, `walkthrough` gives the game before it, even if that one was abandoned. A refusal
  has no "From game" line. Until a room has finished a game, the walkthrough is refused.
- A room and its totals last until the last person leaves. Its computer players end with it, and
  its game isn't played out.
- A line over 256 bytes is ignored. A client is disconnected if it's quiet for 10 minutes before
  joining, if it reads nothing of what's waiting for a minute, or if 64 KB piles up for it.

### Passing
- `pass` takes a turn and counts as a round. Nothing is read out, and the bell rings as it does after
  a card. The player keeps their cards, apart from any whose true side has become public.
- Before joining, between games, while watching or out of turn, it's refused in the words of `play`.
- A pass is idle if its bell rules nothing out and calls nobody. After as many idle passes in a row
  as the game has seats, everyone who has turns has made one, and no further pass could change
  anything. Until a card is played, `pass` then gets "Another pass would tell nobody anything. Type
  `play NUMBER`." Nobody else hears that, and the player's time runs on.
- In the walkthrough, a pass and its bell are one step, whose heading begins "Bo passed."

### Computer players
- Anyone in a room may add one with `bot NAME LEVEL`. It joins as a person does, with the same rules
  for names and full rooms, and has a mark, a hand, turns, a total and a share of first turns.
- Each "In room" list gives its level, as "Kai (sharp)". Elsewhere it's just "Kai".
- When a person joins a full room between games, the computer player that was added last leaves to
  make way. A refused join removes nobody, and the name of the one who would leave counts as taken.
- It moves at once, and no "Waiting for" line names it. Those who are called name their true colors
  in seat order, before any person is prompted. A person's time starts at their own prompt.
- Once no person has a move left, the computer players finish the game straight away.
- It never passes.
- `easy` plays its first card.
- `sharp` plays the card that's worth most. For each color that it can't yet rule out for itself, it
  works out the side that would be read out and the bell that would follow, and a card's worth is the
  sum of the points that those bells would call it for. A tie goes to the card that newly calls the
  fewest rivals, summed over the same colors and counting those who have left, and then to the
  lowest number.
