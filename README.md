# What the Islanders Know

A deduction game for three to six players, served over TCP. You see everyone's color except your
own, and each round of silence is evidence.

## Running it

    stet build
    tmp/main --listen 127.0.0.1:9000

Each player connects with a plain line-by-line client, such as `nc 127.0.0.1 9000`. Add
`--move-time 90s` to change the five minutes that a player has for each move. Nothing is saved, and
there are no accounts or encryption, so anyone who can reach the port can play.

| Type | To |
|-|-|
| `join ann`, or `join ann reef` | Enter the default room, or one of your own. A server runs many rooms at once |
| `start` | Begin a game with everyone in the room |
| `play 2` | Play a card on your turn |
| `name red` | Name your color, once you've been called |
| `look` | See the other marks, the history and your hand |
| `walkthrough`, or `walkthrough 3` | Go through the finished game again, or list all that one step ruled out |
| `help`, `quit` | Read the rules, or leave |

## The game

Everyone wears a red, green or blue mark, each chosen at random. On your turn you play one of three
cards. A card has a statement on one side and the opposite on the other, and the true side is read
out. Your hand shows just that side if you can already see which it is.

Then the bell rings, and everyone hears who could now be certain. Those players have one try at
naming their color, for 1 point plus 1 for each rival who is still in the dark. The others play on,
until all have been called. So you want a card that tells you a lot and your rivals little.

    Round 1. Ann says: "At least one of Ann and Bo is blue."
    The bell rings. Ann could now be certain. Still in the dark: Bo and Cy.

The closing walkthrough explains each step. Here the marks were blue, green and blue:

    2. The bell: only Ann could be certain.
       Arrangements: 15 -> 6.
       Ann wouldn't have been certain in RBR RBG RBB GBR and 5 more.
       > Bo thinks: "Am I blue? Ann wouldn't have been certain. So no."
       > Bo now knows: "I'm red or green."

A game takes about three to five rounds. The room keeps running totals, and the first turn goes
around, so play as many games as there are players for a fair match.

## What's proved

- The arrangements that the server counts as possible are exactly those that fit the public history,
  including every announcement and silence (src/knowledge.stet).
- The bell finds a player certain exactly when all the arrangements that fit their view and the
  history give them one color. All are judged by the history as it was before that bell
  (src/island.stet). Of those still playing, exactly these are called (src/game.stet).
- The true arrangement is never eliminated, the side of a card that's read out is the true one, and
  a player's true color is always among those left open to them (src/island.stet).
- Naming a color is accepted exactly when the player is called. It ends their try, wins the stake
  only for their true color, and changes nobody else's standing (src/game.stet).
- The replay behind the walkthrough finds, for each step, exactly the arrangements that fitted before
  it and not after (src/walkthrough.stet).

## What's only tested

- All the wording, including that a card's words mean what the server takes them to mean, and the
  walkthrough's reasons. In test/logicians.py, bots play the built server from its words alone, and
  check each announcement against their own reasoning.
- That neither your hand nor anything else you're sent gives away your color.
- The size of the stake, the totals, the order of turns, and that a score stands.
- That every game ends, even if players leave, keep quiet or stop reading.
- Rooms, players who act at the same time, and shutting down (src/main.tests).
