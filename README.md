# What the Islanders Know

A deduction game for three to six players, served over TCP. You see everyone's color except your
own, and each round of silence is evidence. Computer players can make up the numbers, so one or two
people can play.

## Running it

    stet build
    tmp/main --listen 127.0.0.1:9000

Each player connects with a plain line-by-line client, such as `nc 127.0.0.1 9000`. Add
`--move-time 90s` to change the five minutes that a player has for each move. Nothing is saved.

**The server is for people who trust each other.** There are no accounts or encryption, so anyone
who can reach the port can play. Nothing stops someone from joining twice to read their own mark, from
dismissing a player who is still there, or from taking an absent player's name and total.

| Type | To |
|-|-|
| `join ann`, or `join ann reef` | Enter the default room, or one of your own. A server runs many rooms at once |
| `bot kai easy`, or `bot kai sharp` | Add a computer player to the room |
| `dismiss kai` | Send a person or a computer player away, between games |
| `start` | Begin a game with everyone in the room |
| `play 2` | Play a card on your turn |
| `pass` | Play no card on your turn, and just let the bell ring |
| `name red` | Name your color, once you've been called |
| `look` | See the other marks, the history and your hand |
| `walkthrough`, or `walkthrough 3` | Go through the last finished game again, or list all that one step ruled out |
| `help`, `quit` | Read the rules, or leave |

## The game

Everyone wears a red, green or blue mark, each chosen at random. On your turn you play one of three
cards. A card has a statement on one side and the opposite on the other, and the true side is read
out. Your hand shows just that side if you can already see which it is.

Then the bell rings, and everyone hears who could now be certain. Those players have one try at
naming their color, for 1 point plus 1 for each rival who is still in the dark. The others play on,
until all have been called. So you want a card that tells you a lot and your rivals little. Your
choice may hint at the marks that you see, but the bell takes no evidence from why anyone chose a move.

    Round 1. Ann says: "At least one of Ann and Bo is blue."
    The bell rings. Ann could now be certain. Still in the dark: Bo and Cy.

If every card would help a rival more than you, `pass` and keep your cards. Nothing is read out, but
the bell still rings, and is evidence as any bell is. So the old puzzle can happen: one statement,
and then nothing but bells until the islanders know. So that every game ends, a card has to be played
once as many passes in a row as the game has seats have ruled nothing out and called nobody. The
prompt then offers only `play`.

The closing walkthrough explains each step. In the round above, the marks were blue, green and blue:

    2. The bell: only Ann could be certain.
       Arrangements: 15 -> 6.
       Ann wouldn't have been certain in RBR RBG RBB GBR and 5 more.
       > Bo thinks: "Am I blue? Ann wouldn't have been certain. So no."
       > Bo now knows: "I'm red or green."

During the next game, anyone in the room can still have that walkthrough, after a line such as "From
game 1:".

A game takes about three to five rounds. The room keeps running totals, and the first turn goes
around, so play as many games as there are players for a fair match.

## Coming and going

However you leave, the room remembers your total, with any points from the game under way. Whoever
next enters that room under your name, person or computer player, goes on from it. A room remembers
the last 100 absent names that have points, and it ends, totals and all, when its last person leaves.

"Running totals" lists only those who are present. If you join or come back during a game, you hear
what's public, see no marks, and play in the next.

Nobody in a room is dropped merely for keeping quiet. But between games, anyone in a room may
`dismiss` anyone else in it, such as a player who has walked away, or a dead connection that's holding
a name. A person who is dismissed is told by whom and disconnected, and nothing more that they've
typed is carried out. They may rejoin at once.

## Computer players

A computer player sees what a person in its seat would, moves at once, and always names the right
color. An `easy` one plays its first card. A `sharp` one tries each card in each color that it might
be wearing, and plays the one that would score it the most in all at the next bell. Neither kind
ever passes.

Between games, the one that was added last gives up its place in a full room to a person.

## What's proved

The proofs are about the game and its room. It's only tested that what you type becomes your move in
your room, that the server's words say what happened, and that they reach the right connection. The
proofs don't rule out an internal error (a panic), which undoes the command and disconnects whoever
typed it.

Below, an arrangement is one way that all the marks might be colored, and the history is all that
everyone has heard in the game.

**Certainty** (src/knowledge.stet, src/island.stet)
- The arrangements that the server counts as possible are exactly those that fit the history,
  including every bell, silent or not.
- The bell finds a player certain exactly when all the arrangements that fit their view and the
  history give them one color. All are judged by the history as it was before that bell.
- The true arrangement is never ruled out, so sound reasoning never rules out your true color.
- The side of a card that's read out is the true one. What each card means is only tested.

**The draw** (src/marks.stet, src/room.stet)
- Each mark comes from a three-way roll of its own, so any arrangement may be drawn. The cards' seed
  is drawn apart from the marks. This trusts the system's random numbers.

**A turn** (src/game.stet, src/narration.stet)
- On your turn you can play any card in your hand, and nobody else can play. That makes exactly one
  statement and then one bell.
- Playing card N reads out the true side of the card that's numbered N in your hand, and that side
  is one of those that your hand lists for it.
- On your turn you can pass, up to the limit on passes in a row, and nobody else can. That makes one
  round and one bell, as a card does. The pass is no evidence: its bell goes by the history before
  it.
- The prompt for your turn ends by offering `pass` exactly when a pass would be accepted. That no
  other prompt offers one, and that `look` agrees, is only tested.
- The limit on passes only stops a pass whose bell would call nobody and rule nothing out, in every
  arrangement that's still possible.
- The bell calls exactly those who are certain and hadn't been called, and leaves exactly those who
  aren't certain in the dark. A call is worth 1 point plus 1 for each who is in the dark. Anyone it
  calls who has left scores nothing, and isn't waited for.
- The game's record of what was heard matches the history that everyone is judged by, item for item.
  That each item is sent to the whole room is only tested.

**Scores** (src/game.stet, src/room.stet)
- You can name a color exactly when you've been called and haven't had your try. That wins the
  call's points only for your true color, and changes nobody else's call or score. Nobody has two
  tries, nothing else wins points, and a score never changes.
- The winners are exactly those who scored and whom nobody beat, and the running totals are ranked
  from the highest down. That a total counts each score once is only tested.
- Nobody's coming or going adds to or takes from the points that a room holds under any name, but
  for the longest absent of 100, which may be forgotten. Whoever enters starts from the total that
  was kept under their name. That names are kept in the order that they left is only tested.

**Dismissal** (src/room.stet)
- A `dismiss` that's refused changes nothing in the room. None is accepted during a game, or removes
  anyone but the player that it names. That it works between games, and disconnects a person, is
  only tested.

**Your color is secret** (src/secrecy/)
- Take two games that differ only in marks that you can't see, and in which people do the same
  things. For as long as both sets of marks fit the history, the room sends you exactly the same
  words in both: the opening, your hand, every prompt, `look`, the last game's walkthrough and every
  refusal, whoever joins, leaves, acts or runs out of time. That holds for someone who is watching
  too, who sees no marks. It stops when the game is over, as its walkthrough then shows every mark.
- That holds with computer players too, for as long as the sharp ones play the same cards in both
  games. A sharp player sees your mark, as a person does, so the moves of either may hint at it.
- Nobody gets a seat or changes theirs during a game, so the marks that you can't see stay the same.
  No step of a game's walkthrough can be had until that game is over.
- Nothing checks whether the time that a reply takes gives a mark away, or stops one person from
  joining twice.

**Every game ends** (src/ending.stet)
- Everyone always has a card, and each card rules something out until one arrangement is left. Only
  so many cards, passes and timeouts can come before a game is over. That the timer goes off is only
  tested.

**Computer players** (src/computer.stet, src/autoplay.stet, src/secrecy/computers.stet)
- They never peek. Given the same marks in view, the same hand and the same history, one plays the
  same card or names the same color, whatever its own mark and the other hands are.
- Before a room sends anything, its computer players make all the moves that are due from them, and
  that run of moves always ends. That this happens after every change is only tested.
- Each of their moves is one that a person could have made, and none is a pass. Those who are called
  go in seat order, name their true colors and score. Their moves never win points for a person, or
  end the try of a person who has yet to answer.
- An easy one plays its first card. A sharp one picks the card that it rates highest, with ties going
  to the fewest rivals called and then the lowest number. It judges each bell that it imagines as
  the real one is judged. That it rates the cards that it really holds, and adds up their points and
  rivals correctly, is only tested.
- A join or a `bot` that's refused changes nothing in the room. One that's accepted never removes a
  person, and removes nobody during a game. Which computer player makes way is only tested.

**The walkthrough** (src/walkthrough.stet)
- For each step, it finds exactly the arrangements that fitted before that step and not after.
- Each statement, each bell and each showing of a mark that ruled something out has a numbered
  paragraph, once and in order. A pass shares the paragraph of its bell. So every arrangement that
  was ruled out belongs to one of them.
- What you read is only tested: each paragraph's heading, counts and reasons, joining the paragraphs
  up, and the full list that `walkthrough N` prints.

## What's only tested

- All the wording, including that a card's words mean what the server takes them to mean, and the
  walkthrough's reasons and counts. In test/logicians.py, bots play the built server from its words
  alone, with and without passes and computer players, and check each hand, bell, refused
  pass, score, winner and ranking against their own reasoning.
- That the whole server keeps your color secret, by playing games that differ in one mark side by
  side (src/main.tests, and with generated moves, src/room.tests).
- That a room hears each event once, and that each total is all that was heard to be scored under its
  name, as people and computer players come and go (src/room.tests).
- That `walkthrough` gives the last finished game, under its own number (src/room.tests).
- That the walkthrough retells each statement, pass and silence as it was heard
  (src/walkthrough.tests).
- That a player who passes keeps each card whose true side isn't yet public (src/game.tests).
- Who speaks first, the order of turns, and that a player who leaves, keeps quiet or stops reading
  holds nobody up for longer than the time for a move.
- A sharp player's choice, against a model that really plays each card (src/game.tests), and that
  five of them reply within half a second (test/logicians.py). By hand, they took 3 ms at most.
- `bot`, `dismiss`, and that a room ends with its last person (src/main.tests). That a person who is
  dismissed can do nothing more on that connection (src/state.tests).
- On the built server, a room that more than 100 names have left, and that someone who is dismissed
  while typing still gets the goodbye (test/evening.py).
- Rooms, players who act at the same time, and shutting down (src/main.tests).

## What's checked at run time

- The form of a name or a room, and the limits on players, seats and absent names.
- That the game which is kept for its walkthrough is over.
- That the walkthrough's opening line, which gives every mark, is only made for a game that's over.
