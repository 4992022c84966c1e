# What the Islanders Know

This is a server for a deduction game that three to six players reach over TCP. You see everyone's
color except your own, and each round of silence is evidence. Computer players can make up the
numbers, so one or two people can play.

## Running it

With `stet` installed, build and start the server from this folder:

    stet build
    tmp/main --listen 127.0.0.1:9000

It prints `listening on 127.0.0.1:9000`, and runs until you press Ctrl-C. It saves nothing. You can
add `--move-time 90s` to change the five minutes that a player has for each move.

**The server is for people who trust each other.** It has no accounts or encryption, so anyone who
can reach the port can play. Nothing stops someone from joining twice to read their own mark, from
dismissing a player who is still there, or from taking an absent player's name and total.

## Your first move

In another terminal, connect with any plain line-by-line client, such as netcat:

    nc 127.0.0.1 9000

Then type the five lines that are marked with `>`, leaving that mark out.

    Welcome to What the Islanders Know.
    Type `join NAME` to play, or `help` for the rules.
    > join ann
    Ann joins. In room lagoon: Ann.
    > bot kai easy
    Kai joins. In room lagoon: Ann, Kai (easy).
    > bot lea sharp
    Lea joins. In room lagoon: Ann, Kai (easy), Lea (sharp).
    Once you're all here, anyone may type `start`.
    > start

    === Game 1 ===
    Each of you now wears a red, green or blue mark. You have 300s for each move.
    You see: Kai is blue, Lea is red.
    Your turn. You see: Kai is blue, Lea is red.
    Your cards (where there are two sides, your own mark decides which is read out):
      1. At least one of us is green.
         or: None of us is green.
      2. The number of green marks is not 2.
      3. There are more red marks than green.
         or: There are at least as many green marks as red.
    Type `play NUMBER`, or `pass`.
    > play 1

    Round 1. Ann says: "At least one of us is green."
    The bell rings. Ann could now be certain. Still in the dark: Kai and Lea.
    You're called! You see: Kai is blue, Lea is red.
    Type `name COLOR` for 3 points.

The colors after "You see", the three cards and everything after "Ann says" vary with the draw. The
rest is always the same. Here Ann sees no green mark, so it must be hers, and `name green` would
score. In your game the computer players may move next, but the last line will say what to type.

| Type | To |
|-|-|
| `join ann`, or `join ann reef` | Enter the default room, or one of your own. A server runs many rooms at once. |
| `bot kai easy`, or `bot kai sharp` | Add a computer player to the room. |
| `dismiss kai` | Send a person or a computer player away, between games. |
| `start` | Begin a game with everyone in the room. |
| `play 2` | Play a card on your turn. |
| `pass` | Play no card on your turn, and just let the bell ring. |
| `name red` | Name your color, once you've been called. |
| `look` | See the other marks, your hand and the history, which is all that everyone has heard. |
| `walkthrough`, or `walkthrough 3` | Go through the last finished game again, or list all that one step ruled out. |
| `help` | Read the rules, and whom the server is for. |
| `quit` | Leave. |

## The game

Everyone wears a red, green or blue mark, each chosen at random. On your turn you play one of three
cards. A card has a statement on one side and the opposite on the other, and the true side is read
out. Your hand shows just that side if you can already see which it is, so holding a card tells you
nothing about your own mark.

Then the bell rings, and calls those who could now be certain of their color. They have one try at
naming it, for 1 point plus 1 for each rival who is still in the dark. The others play on, until all
have been called. So you want a card that tells you a lot and your rivals little. Your choice may
hint at the marks that you see, but the bell takes no evidence from why anyone chose a move.

    Round 1. Ann says: "At least one of Ann and Bo is blue."
    The bell rings. Ann could now be certain. Still in the dark: Bo and Cy.

If every card would help a rival more than you, `pass` and keep your cards. Nothing is read out in
that round, but the bell still rings, and is evidence as any bell is. So that every game ends, a card
has to be played once as many passes in a row as the game has seats have ruled nothing out and called
nobody.

A game takes about three to five rounds, and closes with a walkthrough. That shows which
arrangements, or ways of coloring all the marks, each step ruled out. In the round above, the marks
were blue, green and blue:

    2. The bell: only Ann could be certain.
       Arrangements: 15 -> 6.
       Ann wouldn't have been certain in RBR RBG RBB GBR and 5 more.
       > Bo thinks: "Am I blue? Ann wouldn't have been certain. So no."
       > Bo now knows: "I'm red or green."

During the next game, anyone in the room can still have that walkthrough, after a line such as "From
game 1:". The room keeps running totals, and the first turn goes around, so play as many games as
there are players for a fair match.

## Coming and going

However you leave, the room remembers your total, with any points from the game under way. Whoever
next enters that room under your name, person or computer player, goes on from it. A room remembers
the last 100 absent names that have points, and it ends, totals and all, when its last person leaves.

"Running totals" lists only those who are present. If you join or come back during a game, you hear
what's public, see no marks, and play in the next.

Nobody in a room is dropped merely for keeping quiet. But between games, anyone in a room may
`dismiss` anyone else in it, such as a player who has walked away, or a dead connection that's holding
a name. A person who is dismissed is told by whom and disconnected, and nothing more that they've
typed is carried out. They may rejoin at once.

## Computer players

Anyone in a room may add a computer player, which joins, plays and scores as a person does. It sees
what a person in its seat would, moves at once and never passes. Those who are called name their true
colors in seat order, before any person is prompted.

An `easy` one plays its first card. A `sharp` one tries each card in each color that it might be
wearing, and plays the one that would score it the most in all at the next bell. A tie goes to the
card that would newly call the fewest rivals in all, counting those who have left, and then to the
lowest number.

Between games, the one that was added last gives up its place in a full room to a person.

## What's proved

`stet prove` proves these rules of every game and room.

- **Certainty is exact.** The server counts just the arrangements that fit the history, and never
  rules out the true one. A bell finds you certain exactly when all those that fit your view, and the
  history before that bell, give you one color. What's heard in the game matches that history.
- **Any arrangement may be drawn.** Each mark has a three-way roll of its own, and the cards' seed is
  drawn apart from the marks.
- **Only the player whose turn it is can play or pass.** Card N reads out its true side, which their
  hand listed under that number. One bell follows, and calls just those who are newly certain. Any of
  them who has left scores nothing, and isn't waited for.
- **A pass is no evidence.** Your turn's prompt offers one exactly when it would be accepted, and the
  limit only stops a pass whose bell could call nobody and rule nothing out.
- **You score only by naming your true color when called.** You get exactly one try, for the points
  given above, and a score never changes. The winners are those who scored and whom nobody beat.
- **Coming and going moves no points,** except that the longest absent of 100 names may be forgotten.
  You enter with the total that was kept under your name, and totals are ranked highest first.
- **Nobody is removed by mistake.** A `dismiss` removes only the one it names, a `join` or a `bot`
  never removes a person, and none of them removes anyone during a game or changes a room if refused.
- **Your color is secret until the game is over.** Take two games that differ only in marks that you
  can't see, in which people do the same things and sharp players play the same cards. While both
  sets of marks fit the history, the room sends you the same words in both, whether you play or
  watch. Nobody gets or changes a seat during a game, or has any of its walkthrough.
- **Every game ends.** Everyone always has a card, and only so many turns and timeouts can come first.
- **Computer players never peek, and are never waited for.** Their moves depend only on their view,
  their hand and the history, and are all made before the room sends anything. They move as a person
  could, never pass, name their true colors in seat order, and never score for a person or end a
  waiting person's try. An easy one plays its first card, and a sharp one the card it rates highest,
  with ties broken as above.
- **The walkthrough leaves nothing out.** Each statement, each bell and each shown mark that ruled
  something out has one numbered step, in order, which finds exactly the arrangements it ruled out.

The proofs trust the system's random numbers. They don't rule out an internal error (a panic), which
undoes the command and disconnects whoever typed it. Nothing checks whether the time that a reply
takes gives a mark away.

A few rules are checked as the server runs instead. They are the form of a name, the limits on
players, seats and absent names, and that a game is over when it's kept for its walkthrough or all
its marks are revealed.

## What's only tested

`stet test --scripts` tests the rest, partly by having bots play the built server from its words alone.

- **Words and connections.** What you type becomes your move in your room, even when players act at
  once. The server's words say what happened and reach the right people, once each. A card's words
  mean what the server takes them to mean. The whole server keeps your color secret, as its rooms do,
  and says goodbye when it shuts down.
- **Turns.** Games are opened and turns are taken in the right order. The timer goes off, so nobody
  holds the others up for longer than one move. A player who passes keeps their unspent cards. No
  other prompt offers a pass, and `look` agrees with the prompt.
- **Rooms.** A total counts each score once, and names are forgotten in the order that they left.
  `bot` adds a player, and the right one makes way. `dismiss` works between games, and a dismissed
  person is disconnected and can do nothing more on that connection. A room ends with its last person.
- **Computer players.** They get to move after every change, and five sharp ones reply within half a
  second. A sharp one rates the cards that it really holds, and adds up points and rivals correctly.
- **The walkthrough.** It's of the last finished game, under that game's number. Its headings, counts,
  reasons and full lists are right as printed, and retell what was heard.
