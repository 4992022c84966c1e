# Notes

## Open questions
- **How can a player choose a true statement without knowing their own color?** A hand of
  statements that the server knows to be true would tell its holder about their own mark in private,
  and then "their view and the public history" wouldn't be all that they know. So a card has two
  sides, a statement and its opposite, and the side that's true is read out. Where the marks that
  the holder sees settle which side that is, the hand shows just that side.
- **Is there one announcement for each statement, or are they repeated until nobody learns more?**
  One, as the spec words it. Someone who becomes certain by hearing an announcement is named in the
  next one, after the next statement.

## Rules that must always hold
1. I'm called certain exactly when every arrangement that fits what I see and what everyone has
   heard gives me the same color.
2. The true arrangement is never ruled out, so nothing that I'm told is false.
3. We're all judged at the same moment. Nobody is certain because of the announcement that names them.
4. Nothing that I'm sent gives my color away, beyond what I see and what everyone has heard.
5. I score only by naming my true color when I've just been called certain, and only once in a game.
6. Nobody can stall a game by leaving, keeping quiet or not reading, and every game ends.
7. The walkthrough accounts for every arrangement that was ruled out, at the step that ruled it out.
